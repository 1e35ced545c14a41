// Where the technician is in the log: the spell that he's on, and the rows that are pointed out.
import page
import ./rules/spans { Span }
import ./session
import ./source

// The place is kept as readings, since the spells are renumbered whenever a threshold moves.
var place: Span? = none

pub var pointed: Span? = none

pub live spell =
  @place.map(here => session.spell_spans.first_where(span => span.overlaps(here))) else none

// Which of the spells that need explaining he's on.
pub live position = session.open_stories.find_where(story => story.span == @spell)

task start_at_first_spell {
  restart on source.text

  @place = none
  @pointed = none
  await next_draw()
  Window.scroll("rows", 0, 0)
  go_to_next()
}

// The rows were pointed out for a finding that may no longer be there.
task forget_pointed_rows {
  restart on session.limits

  @pointed = none
}

pub fn go_to_spell(span: Span) {
  @place = span
  @pointed = none
  scroll_to(span.first)
  Window.scroll_into_view("spell-{span.first}")
}

pub fn go_to_next() {
  open = session.open_stories.map(story => story.span)
  here = @spell else @place
  later = open.first_where(span => here is some(from) and span.first > from.first)
  go_to_spell(later else open.first() else return)
}

pub fn go_to_previous() {
  open = session.open_stories.map(story => story.span)
  here = @spell else @place
  earlier = open.last_where(span => here is some(from) and span.first < from.first)
  go_to_spell(earlier else open.last() else return)
}

pub fn point_at(span: Span) {
  @pointed = span
  scroll_to(span.first)
}

// The row goes just above the middle, since what led up to it matters as much as what follows.
pub fn scroll_to(reading: Size) {
  height = page.rect("#rows")?.height else 0.0
  Window.scroll_to_row("rows", "{session.log.readings[reading].line}", -0.45 * height)
}
