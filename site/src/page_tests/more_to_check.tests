// A fault in a log that has no spell to explain, as the page shows it.
import test_tabs { css, open_tab }
import ../testing/sketch { cycles, logged, times, up_to_row }
import ../testing/visit { open_with, report }

with test_tabs

fn running(count: Int) -> List<Text> { times(count, "4.0,110,closed") }

fn failed_start() -> List<Text> {
  running(10) + times(5, "4.0,2,closed") + times(1, "4.0,750,closed") + times(5, "4.0,2,closed")
}

test "a failed start, an overdue defrost, a stuck heater or a door left open is no all-clear" {
  tab = open_with(
    logged(
      each(
        failed_start(),
        cycles(15),
        running(30) + times(90, "4.0,400,closed") + running(30),
        running(10) + times(31, "4.0,110,open") + running(58),
      )
    )
  )
  headline = "No warm spells in these rows, but there's more to check"
  expect tab.texts(css(".verdict h2")) == [headline] and tab.count(css(".verdict.clear")) == 0
  expect report(tab).contains("\n\n{headline}\n\n")
}

test "nor is a fault beside spells that fade" {
  tab = open_with(logged(failed_start() + times(2, "8.0,110,open") + running(5)))
  expect tab.texts(css(".verdict:not(.clear) h2"))
    == ["Every warm spell is accounted for, but there's more to check"]
}

test "nor is a log with more unreadable rows than read ones" {
  tab = open_with(up_to_row(61, [:bad(32, 61)]))
  expect tab.has_text(css(".coverage"), "30 rows read, 30 unreadable")
  expect tab.texts(css(".verdict.clear h2")) == ["No warm spells in these rows"]

  tab.paste(css("#rows"), up_to_row(61, [:bad(31, 61)]))
  headline = "No warm spells in these rows, but there's more to check"
  expect tab.texts(css(".verdict:not(.clear) h2")) == [headline]
  expect report(tab).contains("\n\n{headline}\n\n")
}

test "the healthy made-up log has a green headline" {
  tab = open_tab("/")
  tab.click("Healthy")
  expect tab.texts(css(".verdict.clear h2")) == ["Every warm spell is accounted for"]
}
