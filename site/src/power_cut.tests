// A power cut, as the page shows it.
import test_tabs { css }
import ./rules/sketch { up_to_row }
import ./visit { events, open_with, report }

with test_tabs

test "a cut is listed between its rests, and is no all-clear" {
  tab = open_with(up_to_row(61, [:draw(32, 36, 0)]))
  expect tab.texts(css(".verdict:not(.clear) h2"))
    == ["No warm spells in these rows, but there's more to check"]
  expect tab.texts(css(".others li")) == ["1 power cut rows 32–36"]
  expect report(tab).contains("In the whole log\n- 1 power cut (rows 32–36)")
  expect events(tab)
    == ["Rest, ≥ 1 h, rows 2–31", "Power cut, 10 min, rows 32–36", "Rest, ≥ 48 min, rows 37–61"]
}

test "a cut has a bracket in the margin, and a mark on the overview" {
  // It lasts 100 minutes, so each is 10 wide.
  tab = open_with(up_to_row(52, [:draw(12, 16, 0)]))
  expect tab.texts(css(".bracket b")) == ["Power cut 10 min"]
  expect tab.texts(css(".line:has(.bracket) .row-number")) == ["12", "13", "14", "15", "16"]
  expect tab.attribute(css(".lanes [data-kind=power_cut]"), "d") == "M200.0 100V0H280.0V100z"
  expect tab.texts(css(".tallies [data-kind=power_cut]")) == ["1 power cut"]
}

test "eight minutes at 0 W are no cut, even twice with a bad row between" {
  tab = open_with(
    each(up_to_row(61, [:draw(32, 35, 0)]), up_to_row(61, [:draw(32, 40, 0), :bad(36, 36)]))
  )
  expect tab.texts(css(".verdict.clear h2")) == ["No warm spells in these rows"]
  expect not events(tab).any(event => event.starts_with("Power cut"))
}

test "a cut's length is a threshold" {
  tab = open_with(up_to_row(61, [:draw(32, 35, 0)]))
  tab.click("Thresholds")
  tab.type("A power cut lasts at least (slider)", "8")
  expect tab.is_visible("No warm spells in these rows, but there's more to check")
  tab.click("How it decides")
  expect tab.has_text(css("dialog"), "Unbroken rows at 0 W for at least 8 min.")
}

test "a failed start in the middle of a cut is still one, and is evidence across it" {
  tab = open_with(up_to_row(81, [:draw(12, 41, 0), :draw(22, 22, 750), :warm(62, 66)]))
  expect tab.texts(css(".spell li"))[1]
    == "A short power spike of 750 W, with no run in the 1 h 58 min after it row 22"
  expect tab.texts(css(".others li"))
    == ["2 power cuts rows 12–21 rows 23–41", "1 failed start row 22"]
}
