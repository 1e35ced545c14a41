// The whole log in one strip. Pressing or dragging on it moves the rows.
import ../cursor
import ../rules/activity { Kind }
import ../session
import ../showing/story { Tone }
import ../showing/summary { coverage, tallies }
import ../showing/timeline { Timeline, width }
import ../showing/words
import ../source

live strip = Timeline(session.log)

pub view Overview() {
  var is_dragging = false

  <section class="overview" aria-label="The whole log">
    <header>
      if source.sample is some(sample) {
        <p class="complaint"><span class="badge">"Made-up log"</span>"“{sample.complaint}”"</p>
      }
      <p class="coverage">{coverage(session.log)}</p>
    </header>
    <div
      class="lanes"
      role="img"
      aria-label="Temperature, power and door over the whole log"
      on.pointerdown={
        @is_dragging = event.button == 0
        if @is_dragging { follow_pointer(event) }
      }
      on.pointermove={if @is_dragging { follow_pointer(event) }}
      on.pointerup={@is_dragging = false}
      on.pointercancel={@is_dragging = false}
    >
      <Backdrop/>
      <TemperatureLane/>
      <MachineLanes/>
      <Days/>
    </div>
    <ul class="tallies">
      for (kind, text) in tallies(session.log, session.limits, session.activity) key kind.name {
        <li data-kind={kind.name}>{text}</li>
      }
    </ul>
  </section>
}

fn follow_pointer(event: PointerEvent) {
  cursor.go_to_reading(@strip.reading_at(width * event.x / event.width))
}

view Drawing(children: view()) {
  <svg viewBox="0 0 {width} 100" preserveAspectRatio="none">children()</svg>
}

view Backdrop() {
  <Drawing>
    <pattern id="hatching" width="4" height="4" patternUnits="userSpaceOnUse">
      <path d="M0 4L4 0"/>
    </pattern>
    for tone in Tone.all {
      spans = session.stories.filter(story => story.tone == tone).map(story => story.span)
      <path class="spells" data-tone={tone.name} d={@strip.blocks(spans)}/>
    }
    <path class="gaps" d={@strip.unknown_blocks(session.activity)}/>
    if cursor.in_view is some(span) { <path class="in-view" d={@strip.block(span)}/> }
  </Drawing>
}

view TemperatureLane() {
  live limit = 100.0 - session.axes.percent_warm(session.limits.warm)

  <div class="lane temperature">
    <span style.top="{@limit}%">{words.degrees(session.limits.warm, session.limits.scale)}</span>
    <Drawing>
      <path class="limit" d="M0 {@limit.to_fixed(1)}H{width}"/>
      <path class="curve" d={@strip.curve(session.log, session.limits, session.axes)}/>
    </Drawing>
  </div>
}

view MachineLanes() {
  <div class="lane power">
    <span>"Power"</span>
    <Drawing>
      for kind in [Kind.run, :defrost, :unclear, :failed_start] {
        <path data-kind={kind.name} d={power_blocks(kind)}/>
      }
      // A cut has no draw to give it a height, so it fills the lane.
      <path data-kind="power_cut" d={@strip.blocks(session.activity.power_cuts)}/>
    </Drawing>
  </div>
  <div class="lane door">
    <span>"Door"</span>
    <Drawing><path data-kind="door" d={@strip.blocks(session.activity.openings)}/></Drawing>
  </div>
}

fn power_blocks(kind: Kind) -> Text {
  session.activity.spans(kind)
    .map(span => @strip.block(span, session.axes.percent_power(span.mean_watts(session.log))))
    .join("")
}

view Days() {
  <div class="days">
    for at in @strip.day_starts(session.log) {
      <span style.left="{100.0 * @strip.positions[at] / width}%">
        {words.day_of(session.log, at)}
      </span>
    }
  </div>
}
