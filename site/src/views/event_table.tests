import test_tabs { css, role }
import ../testing/sketch { missing, rows, sketch }
import ../testing/visit { open_with }

with test_tabs

test "the events can be sorted, and each leads to its rows" {
  tab = open_with(sketch([
    rows(3),
    missing(59),
    rows(4),
    rows(1, 110, door: "open"),
    rows(5, 110),
    rows(11, 400),
  ]))
  tab.click("Events")
  expect tab.texts(css("td")).chunks(3).map(cells => cells.join(", ")) == [
    "Rest, ≥ 2 min, rows 1–3",
    "Unknown, 1 h, rows 3–4",
    "Rest, ≥ 4 min, rows 4–7",
    "Run, 6 min, rows 8–13",
    "Door open, 1 min, row 8",
    "Defrost, ≥ 10 min, rows 14–24",
  ]

  tab.click(role(:button, "Length"))
  expect tab.texts(css(".event-name")) == ["Door open", "Rest", "Rest", "Run", "Defrost", "Unknown"]
  tab.click("rows 4–7")
  expect tab.texts(css(".line.pointed .row-number")) == ["4", "5", "6", "7"]
}

test "the table follows a change to a shorter log" {
  tab = open_with(sketch([rows(3)]))
  tab.click("Healthy")
  tab.click("Events")
  tab.click("Your log")
  expect tab.texts(css("td")) == ["Rest", "≥ 2 min", "rows 1–3"]
}
