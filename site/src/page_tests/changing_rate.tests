// A logger that changes its rate, as the page shows it.
import test_tabs { css }
import ../testing/sketch { Part, missing, rows, sketch }
import ../testing/usual_log { headed }
import ../testing/visit { events, open_with }

with test_tabs

test "rows that are lost after the logger speeds up don't pass for a rest" {
  fast = [Part.apart(1), rows(11), missing(14), rows(11)]
  tab = open_with(sketch(headed([Part.apart(10), rows(60, 110)][..] + fast)))
  expect tab.texts(css(".others li")) == ["Unknown time: 25 min rows 61–62 rows 72–73"]
  expect events(tab).filter(event => event.starts_with("Rest"))
    == ["Rest, ≥ 10 min, rows 62–72", "Rest, ≥ 10 min, rows 73–83"]
}

test "a few extra rows at uneven times make no unknown time" {
  second = each(21, 40)
  var parts: List<Part> = []
  for at in 0..60 {
    for step in if at == 20 or at == second { [1, 2, 1, 4, 2][..] } else { [10][..] } {
      parts += [Part.apart(step), rows(1, 110)]
    }
  }

  tab = open_with(sketch(headed(parts)))
  expect tab.has_text(css(".coverage"), "68 rows read") and tab.is_visible("0 unknown stretches")
}

test "a logger that slows down loses its slower part, until a longer silence is allowed" {
  tab = open_with(sketch(headed([
    :apart(1), rows(120), :apart(2), rows(10), rows(10, 110), rows(10),
  ])))
  expect tab.is_visible("29 unknown stretches") and tab.is_visible("0 runs, 0% of known time")
  expect tab.texts(css(".proviso")) == ["Unknown time (58 min) couldn't be checked."]

  tab.click("Thresholds")
  tab.type("Rows are missing after (slider)", "2")
  expect tab.is_visible("0 unknown stretches") and events(tab).has("Run, 20 min, rows 132–141")
}
