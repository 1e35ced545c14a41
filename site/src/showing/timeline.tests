import ../testing/examine { Examined, examine }
import ../testing/sketch { rows, sketch }

test "one warm row among thousands still shows" {
  Examined { log, limits, .. } = examine(sketch([
    rows(5002, degrees: "0.5"),
    rows(1, degrees: "9.5"),
    rows(4998, degrees: "0.5"),
  ]))
  curve = Timeline(log).curve(log, limits, Axes(log, limits))
  expect curve.contains("L500.2 5.0") and curve.count("L") < 1100
}

test "a clock that jumps by years takes up just twelve hours" {
  log = Log("2000-01-01 00:00,4,2,0\n2027-01-04 00:00,4,2,0\n2027-01-04 12:00,4,2,0")
  expect Timeline(log).positions == [0.0, 500.0, 1000.0]
  expect Timeline(log).day_starts(log) == [0, 1]
}
