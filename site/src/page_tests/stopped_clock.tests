// A logger whose clock stands still, as the page shows it.
import test_tabs { css }
import ../testing/sketch { cycles, logged, stamp, times }
import ../testing/visit { open_with, report }

test "a stopped clock comes with a warning" with test_tabs {
  stopped = "\n2027-01-04 11:02,12.0,2,closed".repeat(240)
  tab = open_with(
    logged(cycles(1) + times(1, "4.0,2,open")) + stopped + "\n2027-01-04 11:04,4.0,2,closed"
  )
  warning = "The clock stands still in rows 33–272. If it had stopped, a warm spell there may have lasted far longer than is said."
  expect tab.texts(css(".verdict .caution")) == [warning] and report(tab).contains(warning)
}

test "a spell in which the clock stands still needs explaining" with test_tabs {
  stopped = "\n2027-01-04 10:22,12.0,110,closed".repeat(240)
  after = List.filled_by(10, at => "\n{stamp(624 + 2 * at)},4.0,110,closed").join("")
  tab = open_with(logged(times(10, "4.0,110,closed") + times(1, "4.0,110,open")) + stopped + after)
  expect tab.texts(css(".verdict h2")) == ["1 warm spell needs explaining"]
  expect tab.texts(css(".spell strong")) == ["Partly hidden by unknown time"]
  expect tab.texts(css(".spell small")) == ["Mon 4 Jan, 10:22 · at least 2 min, up to 12.0 °C"]
  expect tab.texts(css(".spell li")) == [
    "Warm in rows 13–252",
    "The door was open for 2 min row 12",
    "Unknown time: the clock stands still rows 13–252",
    "Back to 5.7 °C or below row 253",
  ]
  expect tab.has_text(css(".verdict .caution"), "The clock stands still in rows 13–252.")
}
