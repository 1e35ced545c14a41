// A log that names no scale, as the page shows it.
import test_tabs { css, open_tab, role }
import ../testing/sketch { rows, sketch }
import ../testing/usual_log { headed }
import ../testing/visit { open_with, report }

with test_tabs

const warning = "No scale was found in the log, so °F is only a guess. In °C, this fridge would be warm throughout. Choose °C or °F under Thresholds."

test "a dead fridge at 30 °C isn't silently taken for 30 °F" {
  text = sketch(headed([rows(60, 110, "30.0")], heading: "time,temp,power,door"))
  tab = open_with(text)
  expect tab.is_visible("No warm spells in these rows")
  expect tab.texts(css(".verdict .caution")) == [warning] and report(tab).contains(warning)

  tab.click("Thresholds")
  tab.click(role(:button, "°C"))
  tab.click(role(:tab, "Warm spells"))
  expect tab.count(css(".caution")) == 0 and tab.texts(css(".spell li"))[0] == "Warm in rows 2–61"
  tab.paste(css("#rows"), text)
  expect tab.count(css(".caution")) == 0 and tab.texts(css(".spell li"))[0] == "Warm in rows 2–61"
}

table Written | name: Str | cell: Str | symbol: Str | is_doubtful: Bool {
  bare_warm   | "temp"    | "28.0"    | "°F"        | true
  bare_cold   | "temp"    | "27.9"    | "°C"        | false
  heading_f   | "temp_f"  | "30.0"    | "°F"        | false
  heading_c   | "temp_c"  | "30.0"    | "°C"        | false
  cell_f      | "temp"    | "30.0°F"  | "°F"        | false
}

test "just a guess of °F is warned of, and his choices last for as long as the text is the same" {
  set_time_limit(120s)
  choice = each("", "°C", "°F")
  tab = open_tab("/")
  tab.click("Thresholds")
  (pressed, reversed) = (css(".options [aria-pressed=true]"), "The door switch is reversed")
  for written in Written.all {
    text = sketch(headed([rows(3, 110, written.cell)], heading: "time,{written.name},power,door"))
    tab.paste(css("#rows"), text)
    expect tab.texts(pressed) == [written.symbol] and not tab.is_checked(reversed)

    if choice != "" { tab.click(role(:button, choice)) }
    tab.click(reversed)
    tab.paste(css("#rows"), text)
    expect tab.texts(pressed) == [if choice == "" { written.symbol } else { choice }]
    expect tab.is_checked(reversed)

    is_guess = written.is_doubtful and choice == ""
    expect tab.is_visible(warning) == is_guess and report(tab).contains(warning) == is_guess
  }
}
