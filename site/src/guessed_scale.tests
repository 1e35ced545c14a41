// A log that names no scale, as the page shows it.
import test_tabs { css, role }
import ./rules/sketch { logged, times }
import ./visit { open_with, report }

with test_tabs

const warning = "No scale was found in the log, so °F is only a guess. In °C, this fridge would be warm throughout. Choose °C or °F under Thresholds."

test "a dead fridge at 30 °C isn't silently taken for 30 °F" {
  text = logged(times(60, "30.0,110,closed"), heading: "time,temp,power,door")
  tab = open_with(text)
  expect tab.is_visible("No warm spells in these rows")
  expect tab.texts(css(".verdict .caution")) == [warning] and report(tab).contains(warning)

  tab.click("Thresholds")
  tab.click(role(:button, "°C"))
  tab.click(role(:tab, "Warm spells"))
  expect tab.count(css(".caution")) == 0 and tab.texts(css(".spell li"))[0] == "Warm in rows 2–61"
  tab.paste(css("#rows"), text)
  expect tab.count(css(".caution")) == 0 and tab.texts(css(".spell li"))[0] == "Warm in rows 2–61"
}
