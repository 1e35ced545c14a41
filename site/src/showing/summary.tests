import ../rules/spans { LineRange }
import ../testing/any_log { Visit, bears_on }
import ../testing/examine { Examined, examine }
import ../testing/sketch { Part, rows, sketch }
import ./events { list_events }

type Written = row | fault_code | garbage | blank | comment

// No row is missing, so only the unreadable lines make unknown time.
fn write(lines: [Written]) -> Text {
  parts = lines.flat_map(line => parts_for(line))
  sketch([Part.line("Kitchen logger"), :line("time,temp,power,door")] + parts)
}

fn parts_for(line: Written) -> List<Part> {
  match line {
    :row => [rows(1, 110)]
    :fault_code => [:apart(0), rows(1, 110, "-127"), :apart(1)]
    :garbage => [:line("ERR")]
    :blank => [:line("")]
    :comment => [:line("# Moved the probe.")]
  }
}

// Bad lines are one stretch until a row parts them. With a row on each side, it takes those in.
fn expected_stretches(lines: [Written]) -> List<LineRange> {
  var stretches = List<LineRange>(), bad = List<Size>(), latest_row: Size? = none
  for at, line in lines {
    if line is :fault_code | :garbage { bad.push(at + 2) }
    if line != :row and at + 1 < lines.size { continue }

    if not bad.is_empty() {
      stretches.push(match latest_row {
        some(first) if line == :row => LineRange { first, last: at + 2 }
        else => LineRange { first: bad[0], last: bad[bad.size - 1] }
      })
    }

    bad.clear()
    latest_row = at + 2
  }

  stretches
}

test "unreadable lines are counted and listed, wherever they are" (
  before: List<Written>,
  after: List<Written>,
) {
  lines = before + [Written.row] + after
  Examined { log, limits, activity, .. } = examine(write(lines))
  expected = expected_stretches(lines)

  expect other_findings(log, activity).flat_map(remark => remark.rows) == expected
  expect tallies(log, limits, activity)[4].1.starts_with("{expected.size} unknown")
  unknown = list_events(log, limits, activity).filter(event => event.kind == :unknown)
  expect unknown.map(event => event.lines()).sorted_by(range => range.first) == expected
}

// The runs of chosen readings that have more known time than this.
fn lasting_over(log: Log, limits: Limits, seconds: Int, chosen: [Bool]) -> List<Span> {
  var spans = List<Span>()
  for first, is_chosen in chosen {
    if not is_chosen or (first > 0 and chosen[first - 1]) { continue }
    count = chosen[first..].find(false) else (chosen.size - first)
    spans.push(Span { first, last: first + count - 1 })
  }

  spans.filter(span => span.known_seconds(log, limits.longest_step) > seconds)
}

fn stuck_heaters(log: Log, limits: Limits) -> List<Span> {
  longest = max(limits.longest_defrost, limits.shortest_defrost - 1)
  lasting_over(log, limits, longest, log.readings.map(reading => limits.fits_heater(reading.watts)))
}

fn doors_left_open(log: Log, limits: Limits) -> List<Span> {
  lasting_over(
    log,
    limits,
    limits.longest_opening,
    log.readings.map(reading => reading.is_door_open),
  )
}

test "every stuck heater and door left open is listed, and names the spells it leads to" (
  visit: Visit,
) {
  found = visit.examine()
  (log, limits) = (found.log, found.limits)
  (heaters, doors) = (stuck_heaters(log, limits), doors_left_open(log, limits))
  for (name, faults) in [("heater stuck on", heaters[..]), ("door left open", doors[..])] {
    listed = other_findings(log, found.activity).filter(remark => remark.text.ends_with(name))
    expect listed.flat_map(remark => remark.rows) == faults.map(span => span.lines(log))
  }

  for story in found.stories() {
    if story.tone == :faded { continue }

    start = Span.only(story.span.first)
    follows_door = doors.any(door => bears_on(log, limits, door, start))
    follows_heater = heaters.any(heater => bears_on(log, limits, heater, start))
    expect (story.title == "Door left open") == follows_door
    expect (story.title == "Heater stuck on") == (follows_heater and not follows_door)
  }
}

test "the six faults are listed in one order, whatever their order in the log" {
  bursts = List.filled_by(10, at => rows(2, if at % 2 == 0 { 110 } else { 2 }))
  parts = [rows(61, door: "open"), rows(61, 400), rows(900)][..] + bursts
  found = examine(sketch(parts + [rows(1, 700), rows(1), rows(10, 0), rows(1)]))
  expect other_findings(found.log, found.activity).map(remark => remark.text) == [
    "1 power cut",
    "1 failed start",
    "1 stretch with short cycling",
    "1 stretch with a defrost overdue",
    "1 stretch with the heater stuck on",
    "1 stretch with the door left open",
  ]
}
