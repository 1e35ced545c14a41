import ../rules/activity { find_activity }
import ../rules/limits { Thresholds }
import ../rules/sketch { stamp }
import ../rules/spans { LineRange }
import ./events { list_events }

type Written = row | fault_code | garbage | blank | comment

// No row is missing, so only the unreadable lines make unknown time.
fn write(lines: [Written]) -> Text {
  var text = "Kitchen logger\ntime,temp,power,door", minute = 0
  for line in lines {
    text.add(match line {
      :row => "\n{stamp(minute)},4.0,110,shut"
      :fault_code => "\n{stamp(minute)},-127,110,shut"
      :garbage => "\nERR"
      :blank => "\n"
      :comment => "\n# Moved the probe."
    })

    if line == :row { minute += 1 }
  }

  text
}

// Bad lines are one stretch until a row parts them. With a row on each side, it takes those in.
fn expected_stretches(lines: [Written]) -> List<LineRange> {
  var stretches = List<LineRange>(), bad = List<Size>(), latest_row: Size? = none
  for at, line in lines {
    if line is :fault_code | :garbage { bad.push(at + 2) }
    if line != :row and at + 1 < lines.size { continue }

    if not bad.is_empty() {
      stretches.push(match latest_row {
        some(first) if line == :row => LineRange { first, last: at + 2 }
        else => LineRange { first: bad[0], last: bad[bad.size - 1] }
      })
    }

    bad.clear()
    latest_row = at + 2
  }

  stretches
}

test "unreadable lines are counted and listed, wherever they are" (
  before: List<Written>,
  after: List<Written>,
) {
  lines = before + [Written.row] + after
  log = Log(write(lines))
  limits = Thresholds().limits(log, :celsius)
  activity = find_activity(log, limits)
  expected = expected_stretches(lines)

  expect other_findings(log, activity).flat_map(remark => remark.rows) == expected
  expect tallies(log, limits, activity)[4].1.starts_with("{expected.size} unknown")
  unknown = list_events(log, limits, activity).filter(event => event.kind == :unknown)
  expect unknown.map(event => event.lines()).sorted_by(range => range.first) == expected
}
