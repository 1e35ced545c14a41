// A logger whose clock stands still, as the page shows it.
import test_tabs { css }
import ./rules/sketch { cycles, logged, times }
import ./visit { open_with, report }

test "an all-clear that rests on a stopped clock comes with a warning" with test_tabs {
  stopped = "\n2027-01-04 11:02,12.0,2,closed".repeat(240)
  tab = open_with(
    logged(cycles(1) + times(1, "4.0,2,open")) + stopped + "\n2027-01-04 11:04,4.0,2,closed"
  )
  warning = "The clock stands still in rows 33–272. If it had stopped, a warm spell there may have lasted far longer than is said."
  expect tab.texts(css(".verdict .caution")) == [warning] and report(tab).contains(warning)
}
