// Says which line is a log's heading, and whether each later heading keeps to its order.
import ./comments { find_heading_comments }
import ./names { Measurement, columns_for, may_be_heading }
import ./places { Places }
import ./rows { Problem, RowFormat, has_a_time, usual_columns }
import ./splitting { Separator, is_comment, split, uncommented }

// A heading below some rows has to come within this many lines.
const lines_to_search = 120

pub data Heading { line: Size, names: List<Text>, places: Places }

// Any heading may give units, but only a full one gives the order of the columns.
fn Heading.is_full(self) -> Bool { @places.order() is not none }

// What a heading means for the rows below it, as far as the next heading.
pub type Ruling = followed | refused(Problem)

pub type Headings {
  separator: Separator,
  // The lines of the comments that are headings.
  comments: Set<Size>,
  // Those that the whole log is read by, with the one whose units count most first. Only the last
  // can be full.
  chosen: List<Heading> = [],
}

// None is chosen yet.
pub fn Headings.new(lines: [Str], separator: Separator) -> Headings {
  Headings { separator, comments: find_heading_comments(lines, separator) }
}

// The log's headings for each separator that it may have.
pub fn choose_headings(lines: [Str]) -> List<Headings> {
  top = top_of(lines)
  Separator.all.map(separator => {
    var headings = Headings(lines, separator)
    first_row = headings.choose_above_rows(top)
    if headings.full() is none { headings.choose_among_rows(top, first_row) }
    headings
  })
}

// The lines that a log's first heading may be among. Neither comments nor titles can use them up.
pub fn top_of(lines: [Str]) -> [Str] {
  first_timed = lines.find_where(
    line => not is_comment(line)
      and Separator.all.any(
        separator => split(line, separator) is some(cells) and has_a_time(cells)
      )
  )

  var count = 0
  for at, line in lines {
    if not is_comment(line) { count += 1 }
    if count >= lines_to_search and at >= (first_timed else 0) { return lines[..at + 1] }
  }

  lines
}

// Until the rows begin, the last heading wins, since a title may have all the same words. But a
// comment never replaces one that names as much, and only a full heading replaces a full one.
// Returns where the rows begin.
fn Headings.choose_above_rows(edit self, lines: [Str]) -> Size {
  for at, line in lines {
    if @row_format().is_meant_as_row(line) { return at }
    heading = @heading_on(lines, at) else continue
    if heading.is_full() {
      if not is_comment(line) or @full() is none { @chosen = [heading] }
    } else if @ruling_of(heading, line) == :followed {
      if not is_comment(line) or @chosen.is_empty() {
        @chosen = [heading] + @chosen.filter(earlier => earlier.is_full())
      }
    }
  }

  lines.size
}

// Once they've begun, the first heading wins, and the first full one ends the search.
fn Headings.choose_among_rows(edit self, lines: [Str], first_row: Size) {
  for at in first_row..lines.size {
    ruling = @rule_on(lines, at) else continue
    heading = @heading_on(lines, at) else panic("only a heading has a ruling")
    if heading.is_full() {
      // It can't reorder the rows above it that have a heading of their own, with a name left out.
      if ruling == :followed or not @has_headed_rows(lines[..at]) { @chosen.push(heading) }
      return
    }

    if ruling == :followed and @chosen.is_empty() { @chosen.push(heading) }
  }
}

// Whether some of these lines are rows with a heading above them.
fn Headings.has_headed_rows(self, lines: [Str]) -> Bool {
  format = @row_format()
  for at in 0..lines.size {
    if @rule_on(lines, at) is not none {
      return lines[at..].any(line => format.is_meant_as_row(line))
    }
  }

  false
}

// This goes by a line's names alone, so it may be a title's or a damaged row's.
pub fn Headings.heading_on(self, lines: [Str], at: Size) -> Heading? {
  line = lines[at]
  if not may_be_heading(line) or (is_comment(line) and not @comments.has(at)) { return none }
  names = try split(uncommented(line), @separator)
  places = try Places.of(names)
  Heading { line: at, names, places }
}

// This is none for a line that leaves things as they were.
pub fn Headings.rule_on(self, lines: [Str], at: Size) -> Ruling? {
  line = lines[at]
  if not may_be_heading(line) or @row_format().is_meant_as_row(line) { return none }
  @ruling_of(try @heading_on(lines, at), line)
}

fn Headings.ruling_of(self, heading: Heading, line: Str) -> Ruling? {
  (format, names, places) = (@row_format(), heading.names, heading.places)

  // A title may have some of the same words, but seldom as many cells as a row.
  missing = places.missing().size
  if missing > 0 and format.cells_of(uncommented(line)) is none { return none }

  // A separator at the end doesn't make a fifth column.
  filled = if names[names.size - 1].is_blank() { names.size - 1 } else { names.size }
  width = max(filled, usual_columns.count)
  orders = format.orders().filter(order => order.door < width and places.keep_to(order))
  if orders.is_empty() { return :refused(:reordered) }
  if places.energy is some(at) and (format.columns is none or at == orders[0].power) {
    return :refused(:energy)
  }

  if missing <= 1 { :followed } else { none }
}

// The log's heading, which gives its order.
fn Headings.full(self) -> read Heading? { @chosen.last_where(heading => heading.is_full()) }

// As much of the rows' format as it takes to find their cells.
pub fn Headings.row_format(self) -> RowFormat {
  RowFormat { separator: @separator, columns: @chosen.last()?.places.order() }
}

pub fn Headings.is_heading_or_above(self, line: Size) -> Bool {
  @full() is some(heading) and line <= heading.line
}

// The names that may give a measurement's unit. The first that gives one counts.
pub fn Headings.names_with_units(self, measurement: Measurement) -> List<Text> {
  @chosen.filter_map(
    heading => columns_for(heading.names, measurement).first().map(at => heading.names[at])
  )
}

// The names of the columns that fit a measurement, as they're written. The first is read.
pub fn Headings.names_for(self, measurement: Measurement) -> List<Text> {
  heading = @full() else return []
  columns_for(heading.names, measurement).map(at => Text(heading.names[at].trim()))
}
