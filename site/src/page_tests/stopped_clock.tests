// A logger whose clock stands still, as the page shows it.
import test_tabs { css }
import ../testing/sketch { Part, missing, rows, sketch }
import ../testing/usual_log { cycles, headed }
import ../testing/visit { open_with, report }

test "a stopped clock comes with a warning" with test_tabs {
  stopped = [Part.apart(0), rows(240, 2, "12.0"), missing(2)]
  tab = open_with(sketch(headed(cycles(1) + [rows(1, door: "open")] + stopped + [rows(1)])))
  warning = "The clock stands still in rows 33–272. If it had stopped, a warm spell there may have lasted far longer than is said."
  expect tab.texts(css(".verdict .caution")) == [warning] and report(tab).contains(warning)
}

test "a spell in which the clock stands still needs explaining" with test_tabs {
  stopped = [Part.apart(0), rows(240, 110, "12.0"), missing(2), :apart(2)]
  tab = open_with(
    sketch(headed([rows(10, 110), rows(1, 110, door: "open")][..] + stopped + [rows(10, 110)]))
  )
  expect tab.texts(css(".verdict h2")) == ["1 warm spell needs explaining"]
  expect tab.texts(css(".spell strong")) == ["Partly hidden by unknown time"]
  expect tab.texts(css(".spell small")) == ["Mon 4 Jan, 10:22 · at least 2 min, up to 12.0 °C"]
  expect tab.texts(css(".spell li")) == [
    "Warm in rows 13–252",
    "The door was open for 2 min row 12",
    "Unknown time: the clock stands still rows 13–252",
    "Back to 5.7 °C or below row 253",
  ]
  expect tab.has_text(css(".verdict .caution"), "The clock stands still in rows 13–252.")
}
