// The pasted lines, exactly as they came, with the findings in their margins.
import ../cursor
import ../reading/lines { Line }
import ../rules/activity { Kind }
import ../session
import ../showing/margin {
  Bracket, annotate, bracket_on, end_notice, gap_notice, is_row_of, place_among, reading_on,
  room_for,
}
import ../showing/trace
import ../showing/words

live annotations = annotate(session.log, session.stories)
live limit_position = session.axes.percent_warm(session.limits.warm)

// The text's column is as wide as the widest row. A tab takes up to four places.
live text_width = session.log.lines.map(row_width).max() else 0

fn row_width(line: Line) -> Int {
  if line.content is :row(_) { line.text.size + 3 * line.text.count("\t") } else { 0 }
}

pub view Sheet() {
  <section class="sheet" aria-label="The log" style.--text-width="{max(@text_width + 1, 24)}ch">
    <div class="line heading" aria-hidden="true">
      <span>"Row"</span>
      <span>"Machine"</span>
      <span>"As pasted"</span>
      <span class="axis">
        <span class="axis-name">"Temperature"</span>
        <small>"limit {words.degrees(session.limits.warm, session.limits.scale)}"</small>
      </span>
      <span class="power">"Power"</span>
      <span class="door">"Door"</span>
      <span class="spell-heading">"Warm spells"</span>
    </div>
    <div
      id="rows"
      tabindex="0"
      role="group"
      aria-label="Rows"
      on.scroll={cursor.note_top_line(event.top_row_key.to_int() else return)}
    >
      for index, line in session.log.lines key index row_height 18 {
        <Row index={index} line={line}/>
      }
    </div>
  </section>
}

view Row(index: Int, line: Line) {
  live reading = reading_on(session.log, index)
  live bracket = bracket_on(session.log, session.activity, index)
  live spell = place_among(session.log, session.spell_spans, index)
  live story = @spell.map(((at, _)) => session.stories[at])
  live notice = match @reading {
    some(at) => gap_notice(session.log, session.activity, at)
    none => end_notice(session.activity, index)
  }

  <div>
    if @notice is some(notice) {
      <p class="gap"><span>{notice}</span></p>
    }
    <div
      class="line"
      data-row={index + 1}
      data-tone={@story?.tone.name}
      class.pointed={cursor.pointed is some(finding) and is_row_of(session.log, finding, index)}
      class.note={line.content is :note}
      class.unreadable={line.content is :unreadable(_)}
    >
      <span class="row-number">{index + 1}</span>
      <Machine found={@bracket} index={index}/>
      <span class="pasted"><samp>{line.text}</samp></span>
      if @reading is some(at) { <Trace at={at} kind={@bracket?.kind else :rest}/> }
      <span class="remark" data-place={@spell.map(((_, place)) => place.name)}>
        if line.content is :unreadable(problem) {
          "Unreadable: {problem.label}"
        } else if @reading is some(at) and @annotations.get(at) is some(note) {
          <span
            data-tone={note.tone.name}
            class.title={note.is_title}
            title={note.text}
            style.--room="{room_for(@annotations, at)}"
          >
            {note.text}
          </span>
        }
      </span>
    </div>
  </div>
}

view Trace(at: Size, kind: Kind) {
  reading = session.log.readings[at]

  <svg viewBox="0 0 100 2" preserveAspectRatio="none" aria-hidden="true">
    <path class="limit" d="M{@limit_position.to_fixed(1)} 0v2"/>
    <path class="curve" d={trace.slice(session.log, session.limits, session.axes, at)}/>
  </svg>
  <svg
    class="power"
    data-kind={kind.name}
    viewBox="0 0 100 2"
    preserveAspectRatio="none"
    aria-hidden="true"
  >
    <rect class="draw" width={session.axes.percent_power(reading.watts)} height="2"/>
  </svg>
  <span class="door" class.open={reading.is_door_open}></span>
}

view Machine(found: Bracket?, index: Int) {
  if found is some(bracket) {
    <span class="bracket" data-kind={bracket.kind.name} data-place={bracket.place.name}>
      if bracket.is_labeled_on(session.log, index) {
        <b>
          {bracket.kind.label}
          if bracket.length(session.log, session.limits) is some(length) {
            <span class="length">" {length}"</span>
          }
        </b>
      }
    </span>
  } else {
    <span></span>
  }
}
