// A logger that changes its rate, as the page shows it.
import test_tabs { css }
import ../testing/sketch { stamp }
import ../testing/visit { events, open_with }

with test_tabs

const heading = "time,temp_c,power_w,door"

fn rows_from(first: Int, count: Int, step: Int, watts: Int = 110) -> Text {
  List.filled_by(count, at => "\n{stamp(first + at * step)},4.0,{watts},closed").join("")
}

test "rows that are lost after the logger speeds up don't pass for a rest" {
  fast = rows_from(1200, 11, 1, watts: 2) + rows_from(1225, 11, 1, watts: 2)
  tab = open_with(heading + rows_from(600, 60, 10) + fast)
  expect tab.texts(css(".others li")) == ["Unknown time: 25 min rows 61–62 rows 72–73"]
  expect events(tab).filter(event => event.starts_with("Rest"))
    == ["Rest, ≥ 10 min, rows 62–72", "Rest, ≥ 10 min, rows 73–83"]
}

test "a few extra rows at uneven times make no unknown time" {
  second = each(21, 40)
  var text = Text(heading)
  for at in 0..60 {
    text += rows_from(600 + 10 * at, 1, 10)
    if at != 20 and at != second { continue }
    for extra in [1, 3, 4, 8] { text += rows_from(600 + 10 * at + extra, 1, 1) }
  }

  tab = open_with(text)
  expect tab.has_text(css(".coverage"), "68 rows read") and tab.is_visible("0 unknown stretches")
}

test "a logger that slows down loses its slower part, until a longer silence is allowed" {
  slower = rows_from(722, 9, 2, watts: 2) + rows_from(740, 10, 2) + rows_from(760, 10, 2, watts: 2)
  tab = open_with(heading + rows_from(600, 121, 1, watts: 2) + slower)
  expect tab.is_visible("29 unknown stretches") and tab.is_visible("0 runs, 0% of known time")
  expect tab.texts(css(".proviso")) == ["Unknown time (58 min) couldn't be checked."]

  tab.click("Thresholds")
  tab.type("Rows are missing after (slider)", "2")
  expect tab.is_visible("0 unknown stretches") and events(tab).has("Run, 20 min, rows 132–141")
}
