import test_tabs { css, open_blank_tab, open_tab }
import ./samples
import ./testing/sketch { rows, sketch }
import ./testing/visit { faulty_log, is_row_in_view, open_with }

with test_tabs

test "a sample's rows are shown as they were written" {
  tab = open_tab("/")
  tab.click("Healthy")
  expect tab.texts(css(".pasted"))[..20].join("\n")
    == samples.Sample.healthy.text().lines()[..20].join("\n")
}

test "on a phone, the findings and the rows both fit" {
  tab = open_blank_tab()
  tab.resize(390, 800)
  tab.visit("/")
  tab.click("Next")
  expect tab.is_visible("2 of 3") and tab.bounding_box(css("#rows")).height > 200.0
  expect not tab.overflows_horizontally(css("html"))
    and not tab.overflows_horizontally(css("#rows"))
}

test "clicking and typing at random never breaks the page" {
  set_time_limit(120s)
  open_with(faulty_log()).run_random_steps(80)
}

test "a log of 36,000 rows and 600 spells can be worked through" {
  set_time_limit(120s)
  hour = [rows(35), rows(5, degrees: "6.5"), rows(20, watts: 110)]
  tab = open_with(sketch(List.filled_by(1800, at => hour[at % 3])))
  tab.press("p")
  expect tab.is_visible("600 of 600") and is_row_in_view(tab, 35_976)
  tab.click("Thresholds")
  tab.type("Warm above (slider)", "7")
  expect tab.is_visible("No warm spells in these rows, but there's more to check")
}
