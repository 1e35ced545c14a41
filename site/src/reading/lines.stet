// Splits the pasted text into lines, and says what each one is. The text itself is only copied.
import ./layout { Layout }
import ./rows { Problem, Row }
import ./splitting { is_comment }
import ./stamps { Stamp, day }

// A note is a line that was never meant as a row: a heading, a blank or a comment.
pub type Content = row(Row) | note | unreadable(Problem)

pub data Line { text: Text, content: Content }

pub fn read_lines(text: Str, layout: Layout) -> List<Line> {
  claim result.map(line => line.text).join("\n") == text
  claim every at, line in result {
    is_read_from(line.content, text.split('\n').list(), at, layout)
  }

  pieces = text.split('\n').list()
  contents = read_contents(pieces, layout)
  lines = List.filled_by(pieces.size, at => Line { text: pieces[at], content: contents[at] })
  prove lines.map(line => line.text) == pieces
  lines
}

// A row has what was read from its own text. A damaged line is never passed over as a note, unless
// it's the heading or a title, and a sound one is only refused for being out of order, or by a
// heading.
pub spec fn is_read_from(content: Content, texts: [Str], line: Size, layout: Layout) -> Bool {
  opaque

  text = texts.get(line) else return false
  bar = bar_on(texts, line, layout)
  match content {
    :row(row) => bar is none and layout.format.read_row(text) returns found and found == row
    :note => text.is_blank()
      or text.starts_with("# ")
      or (layout.headings.is_heading_or_above(line) and not layout.format.is_meant_as_row(text))
    :unreadable(problem) =>
      problem == :out_of_order or bar == problem or layout.format.read_row(text) fails _
  }
}

// Why the nearest heading above a line keeps it from being read, if it does.
pub spec fn bar_on(texts: [Str], line: Int, layout: Layout) -> Problem? {
  decreases max(line, 0)

  above = try texts.get(line - 1)
  ruling = if read_content(above, layout) is :row(_) {
    none
  } else {
    layout.headings.rule_on(texts, line - 1)
  }

  match ruling {
    some(:followed) => none
    some(:refused(problem)) => problem
    none => bar_on(texts, line - 1, layout)
  }
}

fn read_contents(pieces: [Str], layout: Layout) -> List<Content> {
  claim result.size == pieces.size
  claim every at, content in result { is_read_from(content, pieces, at, layout) }

  var contents = List<Content>(), bar: Problem? = none
  for line, piece in pieces {
    invariant contents.size == line and bar == bar_on(pieces, line, layout)

    content = read_content(piece, layout)
    contents.push(
      if bar is some(problem) and content != :note { :unreadable(problem) } else { content }
    )
    if content is :row(_) { continue }
    bar = match layout.headings.rule_on(pieces, line) else continue {
      :followed => none
      :refused(problem) => problem
    }
  }

  // The heading and what's above it are notes, unless the rows have already begun.
  for line in 0..contents.size {
    invariant every at, done in contents { is_read_from(done, pieces, at, layout) }

    if not layout.headings.is_heading_or_above(line)
        or layout.format.is_meant_as_row(pieces[line]) {
      break
    }

    contents[line] = :note
  }

  reject_stray_times(edit contents)
  contents
}

fn read_content(text: Str, layout: Layout) -> Content {
  if text.is_blank() or is_comment(text) { return :note }

  row = layout.format.read_row(text) catch problem { return :unreadable(problem) }
  :row(row)
}

// One wrong digit can put a row years away from its neighbors, while they still follow each other.
fn reject_stray_times(edit contents: List<Content>) {
  claim contents.size == old contents.size
  claim every at, content in contents {
    content == (old contents)[at] or content == :unreadable(:out_of_order)
  }

  var rows = List<(Size, Stamp)>()
  for line, content in contents {
    if content is :row(row) { rows.push((line, row.stamp)) }
  }

  var earlier = (rows.first() else return).1
  for at in 1..rows.size - 1 {
    (line, stamp) = rows[at]
    room = seconds_between(earlier, rows[at + 1].1)
    if room < 0 or 0 <= seconds_between(earlier, stamp) <= room {
      earlier = stamp
    } else {
      contents[line] = :unreadable(:out_of_order)
    }
  }
}

// Without dates, a clock that goes back by more than half a day is taken to have passed midnight.
pub fn seconds_between(earlier: Stamp, later: Stamp) -> Int {
  step = later.seconds - earlier.seconds
  if not earlier.has_date and not later.has_date and step < -day / 2 { step + day } else { step }
}
