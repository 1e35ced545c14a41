import ../testing/examine { Examined, examine }
import ../testing/sketch { missing, rows, sketch }

fn listed(text: Str) -> List<Text> {
  Examined { log, limits, activity, .. } = examine(text)
  list_events(log, limits, activity)
    .map(event => "{event.what}, {event.length()}, {words.rows(event.lines())}")
    .map(line => words.with_plain_spaces(line))
}

test "every kind of event is listed, and even a short silence is no part of a rest" {
  text = sketch([
    rows(12, 400),
    rows(900),
    missing(2),
    rows(2, 110),
    rows(3, door: "open"),
    rows(1, 700),
    rows(4),
    rows(6, 110),
  ])
  expect listed(text) == [
    "Run, ≥ 5 min, rows 923–928",
    "Rest, ≥ 14 h 59 min, rows 13–912",
    "Rest, 3 min, rows 915–917",
    "Rest, 4 min, rows 919–922",
    "Failed start, 1 min, row 918",
    "Defrost, ≥ 12 min, rows 1–12",
    "No defrost, ≥ 14 h 59 min, rows 13–912",
    "Unclear draw, ≥ 2 min, rows 913–914",
    "Door open, 3 min, rows 915–917",
    "Unknown, 3 min, rows 912–913",
  ]
}

test "nothing says how long passed while the clock was set back" {
  expect listed("01:58,4,2,0\n01:59,4,2,0\n01:00,4,2,0\n01:01,4,2,0")
    == ["Rest, ≥ 1 min, rows 1–2", "Rest, ≥ 1 min, rows 3–4", "Unknown, not known, rows 2–3"]
}

test "whichever rows lack a date, no day or length is made up" (has_dates: [Bool; 6]) {
  lines = List.filled_by(6, at => "{if has_dates[at] { "2027-01-04 " } else { "" }}10:0{at},4,2,0")
  Examined { log, limits, activity, .. } = examine(lines.join("\n"))
  for event in list_events(log, limits, activity) {
    day = if has_dates[event.first_line] { "Mon 4 Jan" } else { "Day 1" }
    expect event.when == "{day}, 10:0{event.first_line}"

    is_measured = has_dates[event.first_line] == has_dates[event.last_line]
    expect event.seconds
      == if is_measured { some(60 * Int(event.last_line - event.first_line)) } else { none }
  }
}
