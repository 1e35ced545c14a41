// A fault in a log that has no spell to explain, as the page shows it.
import test_tabs { css, open_tab }
import ../testing/sketch { Part, rows, sketch }
import ../testing/usual_log { cycles, headed, up_to_row }
import ../testing/visit { open_with, report }

with test_tabs

fn failed_start() -> List<Part> { [rows(10, 110), rows(5), rows(1, 750), rows(5)] }

test "a failed start, an overdue defrost, a stuck heater or a door left open is no all-clear" {
  parts = each(
    failed_start(),
    cycles(15),
    [rows(30, 110), rows(90, 400), rows(30, 110)],
    [rows(10, 110), rows(31, 110, door: "open"), rows(58, 110)],
  )
  tab = open_with(sketch(headed(parts)))
  headline = "No warm spells in these rows, but there's more to check"
  expect tab.texts(css(".verdict h2")) == [headline] and tab.count(css(".verdict.clear")) == 0
  expect report(tab).contains("\n\n{headline}\n\n")
}

test "nor is a fault beside spells that fade" {
  tab = open_with(sketch(headed(failed_start() + [rows(2, 110, "8.0", "open"), rows(5, 110)])))
  expect tab.texts(css(".verdict:not(.clear) h2"))
    == ["Every warm spell is accounted for, but there's more to check"]
}

test "nor is a log with more unreadable rows than read ones" {
  tab = open_with(sketch(up_to_row(61, [:bad(32, 61)])))
  expect tab.has_text(css(".coverage"), "30 rows read, 30 unreadable")
  expect tab.texts(css(".verdict.clear h2")) == ["No warm spells in these rows"]

  tab.paste(css("#rows"), sketch(up_to_row(61, [:bad(31, 61)])))
  headline = "No warm spells in these rows, but there's more to check"
  expect tab.texts(css(".verdict:not(.clear) h2")) == [headline]
  expect report(tab).contains("\n\n{headline}\n\n")
}

test "the healthy made-up log has a green headline" {
  tab = open_tab("/")
  tab.click("Healthy")
  expect tab.texts(css(".verdict.clear h2")) == ["Every warm spell is accounted for"]
}
