// The pane beside the rows. Its verdict stays in sight, to show what a moved threshold does.
import widgets/tabs
import ../session
import ./event_table { EventTable }
import ./spell_list { SpellList, Verdict }
import ./threshold_form { ThresholdForm }

table Topic  | label: Str {
  spells     | "Warm spells"
  events     | "Events"
  thresholds | "Thresholds"
}

var topic = Topic.spells

pub view Findings() {
  <section class="findings" aria-label="Findings">
    <Verdict/>
    <tabs.Tabs
      id="topics"
      class="topics"
      aria-label="Topics"
      items={Topic.all}
      selected={@topic}
      on.select={@topic = value}
    >
      view label(item) {
        {item.label}
        if item == :thresholds and session.dials_moved > 0 {
          <span class="badge primary">"{session.dials_moved} changed"</span>
        }
      }
    </tabs.Tabs>
    <tabs.Panel id="topics" class="findings-body" key={@topic}>
      match @topic {
        :spells => <SpellList/>
        :events => <EventTable/>
        :thresholds => <ThresholdForm/>
      }
    </tabs.Panel>
  </section>
}
