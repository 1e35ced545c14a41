// The pasted lines, exactly as they came, with the findings in their margins.
import ../cursor
import ../reading/lines { Line }
import ../session
import ../showing/margin { bracket_on, gap_notice, place_among, reading_on }

pub view Sheet() {
  <section class="sheet" aria-label="The log">
    <div class="line heading" aria-hidden="true">
      <span>"Row"</span>
      <span>"Machine"</span>
      <span>"As pasted"</span>
      <span>"Warm spells"</span>
    </div>
    <div id="rows" tabindex="0" role="group" aria-label="Rows">
      for index, line in session.log.lines key index row_height 18 {
        <Row index={index} line={line}/>
      }
    </div>
  </section>
}

view Row(index: Int, line: Line) {
  live reading = reading_on(session.log, index)
  live spell = place_among(session.log, session.spell_spans, index)
  live story = @spell.map(((at, _)) => session.stories[at])

  <div>
    if @reading is some(at) and gap_notice(session.log, session.activity, at) is some(notice) {
      <p class="gap"><span>{notice}</span></p>
    }
    <div
      class="line"
      data-row={index + 1}
      data-tone={@story?.tone.name}
      class.pointed={@reading is some(at) and cursor.pointed is some(span) and span.has(at)}
      class.note={line.content is :note}
      class.unreadable={line.content is :unreadable(_)}
    >
      <span class="row-number">{index + 1}</span>
      <Machine index={index}/>
      <span class="pasted">{line.text}</span>
      <span class="remark" data-place={@spell.map(((_, place)) => place.name)}>
        if line.content is :unreadable(problem) {
          "Unreadable: {problem.label}"
        } else if @spell is some((_, :top | :only)) and @story is some(story) {
          {story.title}
        }
      </span>
    </div>
  </div>
}

view Machine(index: Int) {
  if bracket_on(session.log, session.activity, index) is some(bracket) {
    <span class="bracket" data-kind={bracket.kind.name} data-place={bracket.place.name}>
      if bracket.place is :top | :only { <b>{bracket.label(session.log, session.limits)}</b> }
    </span>
  } else {
    <span></span>
  }
}
