import ../rules/analysis { analyze }
import ../rules/ends { find_unreadable_ends }
import ../rules/limits { Thresholds }
import ../rules/sketch { Part, missing, rows, sketch }

fn told(parts: [Part]) -> List<Text> {
  log = Log(sketch(parts))
  limits = Thresholds().limits(log, :celsius)
  story = tell(log, limits, analyze(log, limits).accounts[0])
  [story.title, story.extent] + story.remarks.map(remark => remark.text)
}

test "a slow recovery gives the time that counted against it" {
  open = rows(3, degrees: "9.5", door: "open")
  warm = rows(25, 110, "8.0")
  expect told([rows(30), open, warm, open, warm, rows(1)]) == [
    "Slow to recover from an open door",
    "56 min, up to 9.5 °C",
    "The door was open 2 times, for 6 min in all",
    "Back to 5.7 °C or below after 50 min with the door shut and no defrost",
  ]
}

test "unknown time is named, and is left out of every other length" {
  warm = rows(21, degrees: "8.0")
  expect told([rows(30), rows(12, watts: 400), warm, missing(119), warm]) == [
    "Partly hidden by unknown time",
    "at least 40 min, up to 8.0 °C",
    "While it was warm, the compressor rested 2 times, for 40 min in all",
    "The defrost heater was on for 12 min",
    "Unknown time: 2 h",
    "The log ends before it recovers",
  ]
}

test "an iced-up fridge's long run and missing defrost are both given" {
  expect told([rows(600), rows(200, watts: 110), rows(100, 110, "8.0"), rows(1)])[2..4] == [
    "The compressor ran without a break for 5 h",
    "Fully logged, it went without a defrost for 15 h",
  ]
}

test "a clock that goes back leaves the unknown time without a length" {
  log = Log("01:58,4,2,0\n01:59,4,2,0\n01:00,4,2,0\n01:01,4,2,0\n01:31,4,2,0")
  (back, forward) = (Span { first: 1, last: 2 }, Span { first: 3, last: 4 })
  expect unknown_length(log, [back]) == "the clock goes back"
  expect unknown_length(log, [back, forward]) == "at least 30 min"
}

test "with an unreadable end, the clock is only said to go back if it does" {
  log = Log("01:58,4,2,0\n01:00,4,2,0\nERR\n01:00,4,2,0\nERR")
  (back, still) = (Span { first: 0, last: 1 }, Span { first: 1, last: 2 })
  found = find_unreadable_ends(log)
  expect unknown_length(log, [back], ends: found)
    == "the clock goes back, with 1 unreadable row at the end"
  expect unknown_length(log, [still], ends: found)
    == "at least 0 s, with 1 unreadable row at the end"
}

test "a spell is named for its own cause" {
  (door, defrost) = (rows(2, door: "open"), rows(12, watts: 400))
  (brief, long) = (rows(5, degrees: "8.0"), rows(50, degrees: "8.0"))
  expect told([rows(30), door, brief, rows(1)])[0] == "After an open door"
  expect told([rows(30), defrost, brief, rows(1)])[0] == "After a defrost"
  expect told([rows(30), defrost, long, rows(1)])[0] == "Slow to recover from a defrost"
}
