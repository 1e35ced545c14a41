import ../rules/ends { find_unreadable_ends }
import ../rules/limits { Amount }
import ../testing/any_log { Step, Visit, bears_on }
import ../testing/examine { examine }
import ../testing/sketch { Part, garbled, missing, rows, sketch }

fn told(parts: [Part]) -> List<Text> {
  story = examine(sketch(parts)).stories()[0]
  texts = [story.title, story.extent] + story.remarks.map(remark => remark.text)
  texts.map(text => words.with_plain_spaces(text))
}

test "a slow recovery gives the time that counted against it" {
  open = rows(3, degrees: "9.5", door: "open")
  warm = rows(25, 110, "8.0")
  expect told([rows(30), open, warm, open, warm, rows(1)]) == [
    "Slow to recover from an open door",
    "56 min, up to 9.5 °C",
    "The door was open 2 times, for 6 min in all",
    "Back to 5.7 °C or below after 50 min with the door shut and no defrost",
  ]
}

test "a door that's left open once it's warm slows the recovery, and isn't said to be shut" {
  (warm, left_open) = (rows(5, 110, "8.0"), rows(70, 110, "8.0", "open"))
  expect told([rows(30), rows(2, door: "open"), warm, left_open, warm, rows(1)]) == [
    "Slow to recover from an open door",
    "1 h 20 min, up to 8.0 °C",
    "The door was open for 1 h 10 min, which is too long to excuse anything",
    "The door was open for 2 min",
    "Back to 5.7 °C or below after 1 h 20 min, counting the time that the door was left open",
  ]
}

test "a door left open through unknown time is given just its known length" {
  open = rows(40, 110, "8.0", "open")
  expect told([rows(30), open, missing(119), open, rows(1)])[2..4] == [
    "The door was open for at least 1 h 19 min, which is too long to excuse anything",
    "Unknown time: 2 h",
  ]
}

test "a stuck heater is given its whole known length, from before a bad row too" {
  parts = [rows(30), rows(300, 400), garbled(1), rows(30, 400), rows(5, 110, "8.0"), rows(1)]
  expect told(parts) == [
    "Heater stuck on",
    "5 min, up to 8.0 °C",
    "The defrost heater was on for at least 5 h 29 min, which is too long to excuse anything",
    "No open door or normal defrost in the 20 min before it got warm",
    "Back to 5.7 °C or below",
  ]
}

test "a stuck heater is named for 20 minutes, even past a bad row, unless the door was left open" {
  (stuck, warm) = (rows(61, 400), rows(5, degrees: "8.0"))
  expect told([stuck, rows(19), warm])[0] == "Heater stuck on"
  expect told([stuck, rows(20), warm])[0] == "No door or defrost explains it"
  expect told([stuck, rows(5), garbled(1), warm])[0] == "Heater stuck on"
  expect told([rows(61, 400, door: "open"), warm])[0] == "Door left open"
  expect told([rows(30), warm, rows(62, 400, "8.0")])[0] == "No door or defrost explains it"
}

test "a spell that's named for a stuck heater is never shown as uncertain" {
  (hidden, warm) = ([rows(5), garbled(1)], [rows(5, degrees: "8.0")])
  expect examine(sketch([rows(61, 400)][..] + hidden + warm)).stories()[0].tone == :unexplained
  expect examine(sketch([rows(61, 110)][..] + hidden + warm)).stories()[0].tone == :uncertain
}

test "a slow recovery with the heater stuck on isn't said to have had no defrost" {
  parts = [rows(30), rows(2, door: "open"), rows(70, 400, "8.0"), rows(1)]
  expect told(parts)[2..] == [
    "The door was open for 2 min",
    "The defrost heater was on for 1 h 10 min, which is too long to excuse anything",
    "Back to 5.7 °C or below after 1 h 10 min, counting the time that the heater was stuck on",
  ]
}

test "unknown time is named, and is left out of every other length" {
  warm = rows(21, degrees: "8.0")
  expect told([rows(30), rows(12, watts: 400), warm, missing(119), warm]) == [
    "Partly hidden by unknown time",
    "at least 40 min, up to 8.0 °C",
    "While it was warm, the compressor rested 2 times, for 40 min in all",
    "The defrost heater was on for 12 min",
    "Unknown time: 2 h",
    "The log ends before it recovers",
  ]
}

test "an iced-up fridge's long run and missing defrost are both given" {
  expect told([rows(600), rows(200, watts: 110), rows(100, 110, "8.0"), rows(1)])[2..4] == [
    "The compressor ran without a break for 5 h",
    "Fully logged, it went without a defrost for 15 h",
  ]
}

test "a clock that goes back leaves the unknown time without a length" {
  log = Log("01:58,4,2,0\n01:59,4,2,0\n01:00,4,2,0\n01:01,4,2,0\n01:31,4,2,0")
  (back, forward) = (Span { first: 1, last: 2 }, Span { first: 3, last: 4 })
  expect unknown_length(log, [back]) == "the clock goes back"
  expect unknown_length(log, [back, forward]) == "at least 30\u{a0}min"
}

test "with an unreadable end, the clock is only said to go back if it does" {
  log = Log("01:58,4,2,0\n01:00,4,2,0\nERR\n01:00,4,2,0\nERR")
  (back, still) = (Span { first: 0, last: 1 }, Span { first: 1, last: 2 })
  found = find_unreadable_ends(log)
  expect unknown_length(log, [back], ends: found)
    == "the clock goes back, with 1 unreadable row at the end"
  expect unknown_length(log, [still], ends: found)
    == "at least 0\u{a0}s, with 1 unreadable row at the end"
}

test "a spell is named for its own cause" {
  (door, defrost) = (rows(2, door: "open"), rows(12, watts: 400))
  (brief, long) = (rows(5, degrees: "8.0"), rows(50, degrees: "8.0"))
  expect told([rows(30), door, brief, rows(1)])[0] == "After an open door"
  expect told([rows(30), defrost, brief, rows(1)])[0] == "After a defrost"
  expect told([rows(30), defrost, long, rows(1)])[0] == "Slow to recover from a defrost"
}

// A sketch's rows are a minute apart, unless there's unknown time between them.
fn is_known_minute(log: Log, at: Int) -> Bool {
  0 <= at < log.readings.size - 1
    and log.readings[at + 1].clock - log.readings[at].clock == 60
    and not log.readings[at + 1].follows_unreadable
}

fn reads_open_too_long(log: Log, at: Int) -> Bool {
  if not log.readings[at].is_door_open { return false }

  var row = at, minutes = 0
  while row > 0 and log.readings[row - 1].is_door_open { row -= 1 }
  while row < log.readings.size and log.readings[row].is_door_open {
    if is_known_minute(log, row) { minutes += 1 }
    row += 1
  }

  minutes > 15
}

// At a visit's low thresholds, an opening and a recovery may each last 15 minutes, and a spell 45.
test "however the door is used, a spell fades or blames it just when it should" (
  steps: [Step; 14],
) {
  // No draw is the heater's, so the door is the only cause. The last rows set the usual step.
  visit = Visit { steps, setting: :most(:heater_low) }
  found = examine(sketch(visit.parts() + [rows(15)]), moved: visit.dials())
  (log, limits) = (found.log, found.limits)
  for story in found.stories() {
    (first, last) = (story.span.first, story.span.last)

    var follows_brief = false, follows_long = false
    for at in 0..=first {
      is_near = bears_on(log, limits, Span.only(at), Span.only(first))
      if not log.readings[at].is_door_open or not is_near { continue }

      if reads_open_too_long(log, at) {
        follows_long = true
        continue
      }

      since = List.filled_by(first - at, offset => at + offset)
      if since.all(row => is_known_minute(log, row)) { follows_brief = true }
    }

    warm = List.filled_by(last - first + 1, offset => first + offset)
    shut = warm.count(at => not log.readings[at].is_door_open)
    left_open = warm.count(at => reads_open_too_long(log, at))
    is_known = is_known_minute(log, Int(first) - 1) and warm.all(at => is_known_minute(log, at))
    fades = follows_brief and is_known and shut + left_open <= 15 and warm.size <= 45

    expect (story.tone == :faded) == fades
    expect (story.title == "Door left open") == (follows_long and not fades)
    expect story.remarks.any(remark => remark.text.contains("too long"))
      == (follows_long or left_open > 0)
    expect left_open == 0 or story.remarks.all(remark => not remark.text.contains("shut"))
  }
}

// The claims leave out a call that panics, and the page keys a remark's links by their first rows.
test "any spell can be told, with any thresholds" (visit: Visit) {
  for story in visit.examine().stories() {
    for remark in story.remarks {
      expect Set.of(remark.rows.map(lines => lines.first)).size == remark.rows.size
    }
  }
}

type Minute = Int where 15 <= it <= 50
type Repeats = Int where 1 <= it <= 9
type Lead = Int where 2 <= it <= 24

test "a spell is held back by each stop of the clock in it or shortly before, and by no other" (
  stops: [(Minute, Repeats); 2],
  lead: Lead,
  has_bad_row: Bool,
) {
  // The door opens at minute 39, and it's warm from 40 to 44. The longest stop is long before.
  var parts: List<Part> = [:apart(0)], line = 0, near = List<LineRange>()
  for minute in 0..60 {
    count: Int = if minute == 2 {
      30
    } else {
      stops.first_where(stop => stop.0 == minute)?.1 else 1
    }

    if count > 5 and 40 - lead <= minute < 45 {
      near.push(LineRange { first: line, last: line + count - 1 })
    }

    degrees = if 40 <= minute < 45 { 8 } else { 4 }
    parts += [rows(count, 110, "{degrees}", "{minute == 39}"), missing(1)]
    line += count
    if has_bad_row and minute == 36 {
      parts.push(:junk(1))
      line += 1
    }
  }

  story = examine(sketch(parts), moved: [(:lead, Amount.units(10 * lead))]).stories()[0]

  title = if near.is_empty() { "After an open door" } else { "Partly hidden by unknown time" }
  expect story.title == title
  cited = story.remarks.filter(remark => remark.text.contains("stands still"))
  expect cited.flat_map(remark => remark.rows) == near
}
