// Where the technician is in the log: the spell that he's on, and the rows that are pointed out.
import page
import ./rules/spans { LineRange, Span }
import ./session
import ./showing/margin { readings_between }
import ./source

// This matches the line height in sheet.css.
const row_pixels = 18

// The place is kept as readings, since the spells are renumbered whenever a threshold moves.
var place: Span? = none

pub var pointed: LineRange? = none

var lines_in_view = (0, 0)
pub live in_view = readings_between(session.log, @lines_in_view.0, @lines_in_view.1)

pub live spell =
  @place.map(here => session.spell_spans.first_where(span => span.overlaps(here))) else none

// Which of the spells that need explaining he's on.
pub live position = session.open_stories.find_where(story => story.span == @spell)

task start_at_first_spell {
  restart on source.text

  @place = none
  @pointed = none
  await next_draw()
  Window.scroll("rows", 0, 0)
  note_top_line(0)
  go_to_next()

  // In a low pane, the first spell would push this out of sight before he's seen it.
  Window.scroll_into_view("what-to-check")
}

// The rows were pointed out for a finding that may no longer be there.
task forget_pointed_rows {
  restart on session.limits

  @pointed = none
}

pub fn go_to_spell(span: Span) {
  @place = span
  @pointed = none
  scroll_to(session.log.readings[span.first].line)
  Window.scroll_into_view("spell-{span.first}")
}

pub fn go_to_reading(at: Size) {
  @place = Span.only(at)
  @pointed = none
  scroll_to(session.log.readings[at].line)
}

pub fn go_to_next() {
  open = session.open_stories.map(story => story.span)
  here = @spell else @place
  later = open.first_where(span => here is some(from) and span.first > from.first)
  go_to_spell(later else open.first() else return)
}

pub fn go_to_previous() {
  open = session.open_stories.map(story => story.span)
  here = @spell else @place
  earlier = open.last_where(span => here is some(from) and span.first < from.first)
  go_to_spell(earlier else open.last() else return)
}

pub fn point_at(lines: LineRange) {
  @pointed = lines
  scroll_to(lines.first)
}

// The row goes a little below the middle, since what led up to it often matters most.
fn scroll_to(line: Size) {
  above = F64(lines_that_fit() * 3 / 5 * row_pixels)
  Window.scroll_to_row("rows", "{line}", -above)
}

pub fn note_top_line(line: Int) { @lines_in_view = (line, line + lines_that_fit()) }

fn lines_that_fit() -> Int {
  (page.rect("#rows")?.height else 0.0).to_int_clamped(0, 100_000) / row_pixels
}
