import test_tabs { css, open_tab, role }
import ../testing/sketch { rows, sketch }
import ../testing/visit { faulty_log, open_with, shown_text }

with test_tabs

test "a threshold marks the log up again, is remembered, and can be reset" {
  tab = open_with(faulty_log())
  tab.click("Thresholds")
  expect tab.is_disabled("Reset the thresholds")
  tab.type("Recovers promptly within (slider)", "9")
  expect tab.is_visible("3 warm spells need explaining")
    and tab.value("Recovers promptly within") == "9"

  // He's still on the same spell, which has a new one before it.
  expect tab.is_visible("2 of 3")

  tab.reload()
  expect tab.is_visible("3 warm spells need explaining") and tab.is_visible("1 changed")
  tab.click(css("[role=tab]:last-child"))
  tab.click("Reset the thresholds")
  expect tab.is_visible("2 warm spells need explaining")
    and tab.value("Recovers promptly within") == "45"
}

test "a threshold that's out of range is brought in, and a blank one changes nothing" {
  tab = open_with(faulty_log())
  tab.click("row 134")
  tab.click("Thresholds")
  tab.type("Warm above", "900")
  tab.press("enter")
  expect tab.value("Warm above") == "20"
    and tab.is_visible("No warm spells in these rows, but there's more to check")
  expect tab.count(css(".line.pointed")) == 0

  tab.type("Warm above", "")
  tab.press("tab")
  expect tab.value("Warm above (slider)") == "20"
}

test "two tabs that each move a threshold keep both changes" {
  (one, other) = (open_tab("/"), open_tab("/"))
  one.click("Thresholds")
  other.click("Thresholds")
  one.type("Warm above (slider)", "7.5")
  other.type("Running from (slider)", "80")
  expect one.value("Running from") == "80" and other.value("Warm above") == "7.5"
}

test "a reversed door switch is suspected, and can be put right without touching the text" {
  text = sketch([rows(22, door: "1"), rows(2, 110, "8.0", "1"), rows(3, 110, door: "1")])
  tab = open_with(text)
  expect tab.is_visible("Every warm spell is accounted for")
  expect tab.has_text(css(".caution"), "The door reads open in most rows")

  tab.click("Thresholds")
  tab.click("The door switch is reversed")
  tab.reload()
  expect tab.is_visible("1 warm spell needs explaining") and tab.count(css(".caution")) == 0
  expect shown_text(tab) == text
}

test "a log in Fahrenheit has its own warm limit, and the guess can be overruled" {
  tab = open_with(sketch([rows(5, 110, "38.0")]))
  tab.click("Thresholds")
  expect tab.value("Warm above") == "43" and tab.is_visible("No warm spells in these rows")
  tab.click(role(:button, "°C"))
  expect tab.value("Warm above") == "6" and tab.is_visible("1 warm spell needs explaining")
}
