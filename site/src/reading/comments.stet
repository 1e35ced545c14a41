// A heading may be written as a comment. Any other comment has no say in how a log is read.
import ./names { may_be_heading }
import ./places { Places }
import ./rows { has_a_time }
import ./splitting { Separator, is_comment, split, uncommented }

const most_words = 3

// The lines of the comments that are headings. So that a damaged row can't decide, each has as many
// cells as at least half of its rows, which go down to the next heading.
pub fn find_heading_comments(lines: [Str], separator: Separator) -> Set<Size> {
  var found = Set<Size>()
  first = lines.find_where(line => is_comment(line) and reads_as_heading(line, separator))
    else return found

  var below = Widths {}, is_above_heading = false
  for at in reverse first..lines.size {
    cells = split(uncommented(lines[at]), separator) else continue
    if is_comment(lines[at]) {
      if not reads_as_heading(lines[at], separator) or not below.fit(cells) { continue }
      found.add(at)
      is_above_heading = true
    } else if has_a_time(cells) {
      if is_above_heading { below = Widths {} }
      below.add(cells)
      is_above_heading = false
    } else if may_be_heading(lines[at]) and Places.of(cells) is not none {
      is_above_heading = true
    }
  }

  found
}

fn reads_as_heading(comment: Str, separator: Separator) -> Bool {
  if not may_be_heading(comment) { return false }
  names = split(uncommented(comment), separator) else return false
  names.all(name => name.words().list().size <= most_words)
    and Places.of(names) is some(places)
    and not places.time.is_empty()
}

// How many of some rows have each number of cells.
data Widths { rows: Int = 0, counts: Map<Int, Int> = Map() }

fn Widths.add(edit self, cells: [Text]) {
  @rows += 1
  for width in widths_of(cells) { @counts.get_or_insert(width, 0) += 1 }
}

fn Widths.fit(self, cells: [Text]) -> Bool {
  widths_of(cells).any(width => @counts.get(width) is some(count) and 2 * count >= @rows)
}

// A separator at the end may or may not have an empty cell after it.
fn widths_of(cells: [Text]) -> List<Int> {
  if cells[cells.size - 1].is_blank() { [cells.size, cells.size - 1] } else { [cells.size] }
}
