// Builds small logs for tests.
import ../rules/spans { Span }

pub data Part { minutes: Int, cells: Text? }

pub fn rows(minutes: Int, watts: Int = 2, degrees: Str = "4.0", door: Str = "shut") -> Part {
  Part { minutes, cells: "{degrees},{watts},{door}" }
}

pub fn garbled(minutes: Int) -> Part { Part { minutes, cells: "ERR,," } }

pub fn missing(minutes: Int) -> Part { Part { minutes, cells: none } }

// A row for each minute from midnight.
pub fn sketch(parts: [Part]) -> Text {
  var lines = List<Text>(), minute = 0
  for part in parts {
    for _ in 0..part.minutes {
      if part.cells is some(cells) { lines.push("{stamp(minute)},{cells}") }
      minute += 1
    }
  }

  lines.join("\n")
}

pub fn times(count: Int, cells: Str) -> List<Text> { List.filled(count, Text(cells)) }

pub fn cycles(count: Int) -> List<Text> {
  List.filled_by(30 * count, at => if at % 30 < 20 { "4.0,2,closed" } else { "4.0,110,closed" })
}

// Below a heading, there's a run in rows 12 to 21, and it's warm in rows 42 to 61.
pub fn run_and_spell() -> List<Text> {
  rest = "4.0,2,closed"
  times(10, rest) + times(10, "4.0,110,closed") + times(20, rest) + times(20, "12.0,2,closed")
}

pub fn with_power_first() -> List<Text> {
  run_and_spell().map(cells => {
    values = cells.split(',').list()
    "{values[1]},{values[0]},{values[2]}"
  })
}

pub const usual_heading = "time,temp_c,power_w,door"

// A heading, and then a row for every two minutes from 10:00. ERR is a whole line.
pub fn logged(turns: [Text], heading: Str = usual_heading) -> Text {
  var text = Text(heading)
  for at, cells in turns {
    text.add(if cells == "ERR" { "\nERR" } else { "\n{stamp(600 + 2 * at)}:00,{cells}" })
  }

  text
}

// What sets some rows apart, by their first and last numbers on the page.
pub type Change = draw(Int, Int, watts: Int) | warm(Int, Int) | open(Int, Int) | bad(Int, Int)

// A log from row 2 to this one, at 4.0 °C and 2 W with the door closed, but for the changes.
pub fn up_to_row(last_row: Int, changes: [Change]) -> Text {
  logged(List.filled_by(last_row - 1, at => cells_of(at + 2, changes)))
}

pub fn four_runs(changes: [Change]) -> Text {
  runs: List<Change> = [
    :draw(12, 21, 110), :draw(42, 56, 110), :draw(87, 96, 110), :draw(112, 116, 110),
  ]
  up_to_row(151, runs + changes)
}

pub fn four_defrosts(changes: [Change]) -> Text {
  defrosts: List<Change> = [
    :draw(32, 41, 400), :draw(272, 281, 400), :draw(572, 581, 400), :draw(812, 821, 400),
  ]
  up_to_row(901, defrosts + changes)
}

fn cells_of(row: Int, changes: [Change]) -> Text {
  var degrees = "4.0", watts = 2, door = "closed"
  for change in changes {
    match change {
      :draw(first, last, drawn) if first <= row <= last => watts = drawn
      :warm(first, last) if first <= row <= last => degrees = "9.0"
      :open(first, last) if first <= row <= last => door = "open"
      :bad(first, last) if first <= row <= last => return "ERR"
      else => {}
    }
  }

  "{degrees},{watts},{door}"
}

pub fn stamp(minute: Int) -> Text {
  date = "2027-01-{(4 + minute / 1440).zero_pad(2)}"
  "{date} {(minute / 60 % 24).zero_pad(2)}:{(minute % 60).zero_pad(2)}"
}

pub fn ends(spans: [Span]) -> List<(Int, Int)> {
  spans.map(span => (Int(span.first), Int(span.last)))
}
