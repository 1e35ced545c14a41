// Unreadable rows before the first readable one, or after the last, as the page shows them.
import test_tabs { css }
import ../testing/sketch { rows, sketch }
import ../testing/usual_log { cycles, headed }
import ../testing/visit { events, is_row_in_view, open_with, report }

test "a probe that falls out leaves an unknown stretch at the end" with test_tabs {
  tab = open_with(sketch(headed(cycles(1) + [rows(300, 2, "-127")])))
  expect tab.is_visible("No warm spells in these rows, but there's more to check")
    and tab.is_visible("1 unknown stretch")
  expect tab.texts(css(".proviso"))
    == ["Unknown time (300 unreadable rows at the end) couldn't be checked."]
  expect tab.texts(css(".others li"))
    == ["Unknown time: 300 unreadable rows at the end rows 32–331"]
  expect report(tab).contains("\n- Unknown time: 300 unreadable rows at the end (rows 32–331)\n")
  expect events(tab)
    == ["Rest, ≥ 40 min, rows 2–21", "Run, ≥ 18 min, rows 22–31", "Unknown, not known, rows 32–331"]

  expect not is_row_in_view(tab, 32)
  tab.click("rows 32–331")
  expect is_row_in_view(tab, 32) and tab.texts(css(".line.pointed .row-number"))[0] == "32"
}

test "unreadable rows at the start are unknown too, and the total says “at least”" with test_tabs {
  tab = open_with(sketch(headed([rows(300, 2, "-127")] + cycles(1) + [:junk(1)] + cycles(1))))
  expect tab.is_visible("2 unknown stretches")
  expect tab.texts(css(".others li")) == [
    "Unknown time: at least 4 min, with 300 unreadable rows at the start rows 2–301 rows 331–333",
  ]
  expect events(tab)[..4] == [
    "Unknown, not known, rows 2–301",
    "Rest, ≥ 40 min, rows 302–321",
    "Run, ≥ 18 min, rows 322–331",
    "Unknown, 4 min, rows 331–333",
  ]
}

test "a spell that's warm at the last readable row points to the rows after it" with test_tabs {
  tab = open_with(sketch(headed([rows(20, 110), rows(10, 110, "8.0"), :junk(5)])))
  expect tab.texts(css(".spell strong")) == ["No door or defrost explains it"]
  expect tab.texts(css(".spell small")) == ["Mon 4 Jan, 10:40 · at least 18 min, up to 8.0 °C"]
  expect tab.texts(css(".spell li")) == [
    "Warm in rows 22–31",
    "No open door or normal defrost in the 20 min before it got warm rows 12–22",
    "Unknown time: 5 unreadable rows at the end rows 32–36",
  ]

  tab.click(css(".spell .rows", text: "rows 32–36"))
  expect tab.texts(css(".line.pointed .row-number")) == ["32", "33", "34", "35", "36"]
}

test "a spell whose lead-up reaches the first readable row points to the rows before it"
    with test_tabs {
  tab = open_with(sketch(headed([:junk(1), rows(10, 110), rows(2, 110, "8.0")] + cycles(1))))
  expect tab.texts(css(".spell li")) == [
    "Warm in rows 13–14",
    "Unknown time: 1 unreadable row at the start row 2",
    "Back to 5.7 °C or below row 15",
  ]
}

test "a title, a heading, a blank line and a comment aren't unknown time" with test_tabs {
  tab = open_with("Kitchen logger\n{sketch(headed(cycles(1)))}\n\n# end")
  expect tab.has_text(css(".coverage"), "30 rows read, 0 unreadable")
  expect tab.is_visible("0 unknown stretches") and tab.count(css(".proviso")) == 0
}

test "each end is marked in the overview and among the rows, without its notes" with test_tabs {
  tab = open_with("ERR\n10:00,0.5,110,0\n10:05,5.5,110,0\nERR\n# Reseated.\nERR\n")
  expect tab.attribute(css(".lanes .gaps"), "d") == "M0.0 100V0H25.0V100zM975.0 100V0H1000.0V100z"
  expect tab.attribute(css(".lanes [data-kind=run]"), "d") == "M25.0 100V0H975.0V100z"
  expect tab.texts(css(".gap"))
    == ["Unknown time: 1 unreadable row at the start", "Unknown time: 2 unreadable rows at the end"]
  expect tab.has_text(
    css(".proviso"),
    "(1 unreadable row at the start and 2 unreadable rows at the end)",
  )
  tab.click("rows 4–6")
  expect tab.texts(css(".line.pointed .row-number")) == ["4", "6"]
}

test "bad rows are unknown time, even if the logger restarts and writes a heading below them"
    with test_tabs {
  tab = open_with(
    sketch(headed([rows(100, 2, "-127")], heading: "")) + "\n" + sketch(headed(cycles(1)))
  )
  expect tab.texts(css(".proviso"))
    == ["Unknown time (101 unreadable rows at the start) couldn't be checked."]
}

test "a paste that begins after its first row's date still names the days" with test_tabs {
  tab = open_with("09:58:00,4.0,2,closed" + sketch(headed(cycles(1), heading: "")))
  expect tab.texts(css(".coverage"))
    == ["Day 1, 09:58 to Mon 4 Jan, 10:58 · 31 rows read, 0 unreadable"]
  expect tab.texts(css(".gap")) == ["Unknown time: a date is missing"]
  expect events(tab).has("Unknown, not known, rows 1–2")
}
