// Works out what goes beside one line of the log.
import ../reading/log { Log }
import ../rules/activity { Activity, Kind, is_cut_off }
import ../rules/limits { Limits }
import ../rules/spans { LineRange, Span }
import ./story { Story, Tone, unknown_length }
import ./words

const rows_between_labels = 24
const most_annotation_lines = 3

// Which piece of a bracket is on a line.
pub type Place = only | top | middle | bottom

pub data Bracket { kind: Kind, span: Span, place: Place }

pub fn reading_on(log: Log, line: Int) -> Size? {
  at = log.readings.partition_point(reading => reading.line < line)
  if (try log.readings.get(at)).line == line { at } else { none }
}

pub fn readings_between(log: Log, first_line: Int, last_line: Int) -> Span? {
  first = log.readings.partition_point(reading => reading.line < first_line)
  end = log.readings.partition_point(reading => reading.line <= last_line)
  if first < end { Span { first, last: end - 1 } } else { none }
}

// A blank line or a comment in the middle of a span is inside its bracket too.
pub fn place_among(log: Log, spans: [Span], line: Int) -> (Size, Place)? {
  index = spans.partition_point(earlier => log.readings[earlier.last].line < line)
  span = try spans.get(index)
  (first, last) = (log.readings[span.first].line, log.readings[span.last].line)
  if line < first { none } else { (index, place_of(line == first, line == last)) }
}

table place_of(is_first: Bool, is_last: Bool) -> Place {
  true  | true  => :only
  true  | false => :top
  false | false => :middle
  false | true  => :bottom
}

pub fn bracket_on(log: Log, activity: Activity, line: Int) -> Bracket? {
  for kind in [Kind.run, :defrost, :failed_start, :unclear, :power_cut] {
    spans = activity.spans(kind)
    if place_among(log, spans, line) is some((index, place)) {
      return Bracket { kind, span: spans[index], place }
    }
  }

  none
}

// A long bracket's label is repeated, so that one is in sight wherever the rows are scrolled to.
pub fn Bracket.is_labeled_on(self, log: Log, line: Int) -> Bool {
  (line - log.readings[@span.first].line) % rows_between_labels == 0
}

// A spike is usually shorter than the logger's step, so it's given no length. A power cut's
// wouldn't fit beside its name.
pub fn Bracket.length(self, log: Log, limits: Limits) -> Text? {
  if @kind is not :run | :defrost { return none }
  words.length(@span.known_seconds(log, limits.longest_step), is_cut_off(log, limits, @span))
}

// Missing rows have no line of their own, so a notice goes above the reading that follows them.
pub fn gap_notice(log: Log, activity: Activity, at: Size) -> Text? {
  gap = try activity.gaps.get(activity.gaps.partition_point(earlier => earlier.last < at))
  if gap.last == at { "Unknown time: {unknown_length(log, [gap])}" } else { none }
}

// An unreadable end has its notice above its first line.
pub fn end_notice(activity: Activity, line: Int) -> Text? {
  stretch = try activity.unreadable_ends.first_where(found => found.lines.first == line)
  "Unknown time: {words.unreadable_rows(stretch)}"
}

// A finding's rows are its readings, or if it has none, its unreadable lines.
pub fn is_row_of(log: Log, finding: LineRange, line: Int) -> Bool {
  if not finding.has(line) { return false }
  match log.lines[line].content {
    :row(_) => true
    :unreadable(_) => readings_between(log, finding.first, finding.last) is none
    :note => false
  }
}

pub data Annotation { text: Text, tone: Tone, is_title: Bool }

// Each spell is named at its first reading. One that needs explaining also has its evidence written
// where that begins, if nothing else is there.
pub fn annotate(log: Log, stories: [Story]) -> Map<Size, Annotation> {
  var notes = Map<Size, Annotation>()
  for story in stories {
    notes[story.span.first] = Annotation { text: story.title, tone: story.tone, is_title: true }
    if story.tone == :faded { continue }
    for remark in story.remarks {
      at = reading_on(log, remark.rows[0].first) else continue
      note = Annotation { text: remark.text, tone: story.tone, is_title: false }
      _ = notes.get_or_insert(at, note)
    }
  }

  notes
}

// An annotation may run on beside the next rows, as far as the next annotation.
pub fn room_for(notes: Map<Size, Annotation>, at: Size) -> Int {
  for room in 1..most_annotation_lines {
    if notes.has(at + room) { return room }
  }

  most_annotation_lines
}
