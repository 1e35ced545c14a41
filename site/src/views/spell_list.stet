// The warm spells: first those that need explaining, with their evidence, and then the rest.
import icons { Icon }
import ../cursor
import ../rules/spans { LineRange }
import ../session
import ../showing/cautions { cautions }
import ../showing/leads { leads_proviso, what_to_check }
import ../showing/rhythm_list { list_rhythm }
import ../showing/story { Remark, Story }
import ../showing/summary { headline, is_all_clear, other_findings, unknown_in_all }
import ../showing/words
import ../source

const links_at_first = 8

pub view Verdict() {
  live count = session.open_stories.size

  <header
    class="verdict"
    class.clear={is_all_clear(session.log, session.activity, session.stories)}
  >
    <h2 aria-live="polite">{headline(session.log, session.activity, session.stories)}</h2>
    if @count > 0 {
      <div class="stepper">
        <button class="small" aria-keyshortcuts="p" on.click={cursor.go_to_previous()}>
          <Icon name={icons.arrow_up}/>"Previous"
        </button>
        <button class="small" aria-keyshortcuts="n" on.click={cursor.go_to_next()}>
          <Icon name={icons.arrow_down}/>"Next"
        </button>
        if cursor.position is some(at) { <span class="position">"{at + 1} of {@count}"</span> }
        <small class="muted end wide-only">"or press " <kbd>"P"</kbd> " " <kbd>"N"</kbd></small>
      </div>
    } else if not session.activity.unknown_stretches.is_empty() {
      <small class="proviso muted">
        "Unknown time ({unknown_in_all(session.log, session.activity)}) couldn't be checked."
      </small>
    }
    for caution in cautions(session.log, session.limits, session.activity, source.chosen_scale) {
      <p class="alert warning caution">{caution}</p>
    }
  </header>
}

pub view SpellList() {
  live faded = session.stories.filter(story => story.tone == :faded)
  live leads = what_to_check(session.log, session.stories)
  live others = other_findings(session.log, session.activity)
  live rhythm = list_rhythm(session.log, session.limits, session.activity)

  <div class="spells">
    if not @leads.is_empty() {
      <section class="leads" id="what-to-check">
        <h3>"What to check"</h3>
        <p class="muted">{leads_proviso}</p>
        <Remarks remarks={@leads}/>
      </section>
    }
    for story in session.open_stories key story.span.first { <SpellCard story={story}/> }
    if not @others.is_empty() {
      <h3>"In the whole log"</h3>
      <div class="others"><Remarks remarks={@others}/></div>
    }
    if not @rhythm.is_empty() {
      <h3>"Rhythm"</h3>
      <ul class="rhythm">
        for at, remark in @rhythm key at {
          <li>"{remark.text} " <span>"(" <RowsButton lines={remark.rows[0]}/> ")"</span></li>
        }
      </ul>
    }
    if not @faded.is_empty() {
      <h3>"Accounted for ({@faded.size})"</h3>
      for story in @faded key story.span.first { <SpellCard story={story}/> }
    }
  </div>
}

view SpellCard(story: Story) {
  live is_current = cursor.spell == story.span

  <article
    class="spell"
    id="spell-{story.span.first}"
    data-tone={story.tone.name}
    aria-current={@is_current}
  >
    <button class="plain" on.click={cursor.go_to_spell(story.span)}>
      <strong>{story.title}</strong>
      <small>"{story.start} · {story.extent}"</small>
    </button>
    if story.tone != :faded or @is_current {
      <Remarks remarks={[Remark.about(session.log, [story.span], "Warm in")] + story.remarks}/>
    }
    if story.tone != :faded { <p class="suspicion">{story.suspicion()}</p> }
  </article>
}

view Remarks(remarks: [Remark]) {
  <ul>
    for at, remark in remarks key at { <RemarkItem remark={remark}/> }
  </ul>
}

view RemarkItem(remark: Remark) {
  var shows_all = false
  live shown = if @shows_all { remark.rows.size } else { min(remark.rows.size, links_at_first) }

  <li>
    {remark.text}
    for lines in remark.rows[..@shown] key lines.first {
      " "
      <RowsButton lines={lines}/>
    }
    if @shown < remark.rows.size {
      " "
      <button class="link" on.click={@shows_all = true}>"{remark.rows.size - @shown} more"</button>
    }
  </li>
}

view RowsButton(lines: LineRange) {
  <button
    class="plain rows"
    class.pointed={cursor.pointed == lines}
    on.click={cursor.point_at(lines)}
  >
    {words.rows(lines)}
  </button>
}
