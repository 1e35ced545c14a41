// The parts of the log that most page tests use. It has a heading, and then a row for every two
// minutes from 10:00.
import ./sketch { Part, rows }

pub const usual_heading = "time,temp_c,power_w,door"

pub fn headed(parts: [Part], heading: Str = usual_heading) -> List<Part> {
  [Part.line(heading), :jump(600), :apart(2)] + parts
}

// What sets some rows apart, by their first and last numbers on the page.
pub type Change = draw(Int, Int, watts: Int) | warm(Int, Int) | open(Int, Int) | bad(Int, Int)

// From row 2 to this one, it's at 4.0 °C and 2 W with the door shut, but for the changes.
pub fn up_to_row(last_row: Int, changes: [Change]) -> List<Part> {
  headed(List.filled_by(last_row - 1, at => row_with(changes, at + 2)))
}

fn row_with(changes: [Change], row: Int) -> Part {
  var degrees = "4.0", watts = 2, door = "shut"
  for change in changes {
    match change {
      :draw(first, last, drawn) if first <= row <= last => watts = drawn
      :warm(first, last) if first <= row <= last => degrees = "9.0"
      :open(first, last) if first <= row <= last => door = "open"
      :bad(first, last) if first <= row <= last => return :junk(1)
      else => {}
    }
  }

  rows(1, watts, degrees, door)
}

pub fn four_runs(changes: [Change]) -> List<Part> {
  runs: List<Change> = [
    :draw(12, 21, 110), :draw(42, 56, 110), :draw(87, 96, 110), :draw(112, 116, 110),
  ]
  up_to_row(151, runs + changes)
}

pub fn four_defrosts(changes: [Change]) -> List<Part> {
  defrosts: List<Change> = [
    :draw(32, 41, 400), :draw(272, 281, 400), :draw(572, 581, 400), :draw(812, 821, 400),
  ]
  up_to_row(901, defrosts + changes)
}

// Each is an hour long: a rest of 20 rows, and a run of 10.
pub fn cycles(count: Int) -> List<Part> {
  List.filled_by(2 * count, at => if at % 2 == 0 { rows(20) } else { rows(10, 110) })
}

// There's a run in rows 12 to 21, and it's warm in rows 42 to 61.
pub fn run_and_spell(heading: Str = usual_heading) -> List<Part> {
  headed([rows(10), rows(10, 110), rows(20), rows(20, 2, "12.0")], heading: heading)
}

// The same, with the power before the temperature.
pub fn with_power_first(heading: Str) -> List<Part> {
  (rest, run, warm) = ("2,4.0,shut", "110,4.0,shut", "2,12.0,shut")
  headed([:timed(10, rest), :timed(10, run), :timed(20, rest), :timed(20, warm)], heading: heading)
}
