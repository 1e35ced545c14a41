// A probe that gives a fault code for a temperature, as the page shows it.
import test_tabs { css }
import ../testing/sketch { rows, sketch }
import ../testing/usual_log { headed }
import ../testing/visit { open_with }

with test_tabs

fn reading(degrees: Str) -> Text {
  sketch(headed([rows(10, 110), rows(120, 110, degrees), rows(10, 110)]))
}

test "a broken probe doesn't pass for cold" {
  tab = open_with(reading(each("-88.8", "-60.1")))
  expect tab.has_text(css(".coverage"), "20 rows read, 120 unreadable")
  expect tab.texts(css(".others li")) == ["Unknown time: 4 h 2 min rows 11–132"]
}

test "-60.0 is still a temperature" {
  expect open_with(reading("-60.0")).has_text(css(".coverage"), "140 rows read, 0 unreadable")
}
