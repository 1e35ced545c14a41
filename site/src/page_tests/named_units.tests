// A heading that names its units, as the page shows it.
import test_tabs { css, open_tab }
import ../testing/sketch { Part, rows, sketch }
import ../testing/usual_log { headed, run_and_spell }
import ../testing/visit { events, open_with }

with test_tabs

test "a dead fridge at 30 °C isn't taken for 30 °F if its heading names the scale" {
  turns = [rows(10, 2, "30.0"), rows(10, 110, "30.0"), rows(40, 2, "30.0")]
  tab = open_tab("/")
  for (heading, unreadable) in [
    ("time,temp_c,power_w,switch", 1),
    ("time,temp_c_avg,power_w,door", 0),
    ("time,Temp C (fridge),power_w,door", 0),
    ("time,Temperature ℃,power_w,door", 0),
  ] {
    tab.paste(css("#rows"), sketch(headed(turns, heading: heading)))
    expect tab.is_visible("1 warm spell needs explaining") and tab.count(css(".caution")) == 0
    expect tab.texts(css(".spell li"))[0] == "Warm in rows 2–61"
    expect tab.has_text(css(".spell small"), "up to 30.0 °C") and tab.count(css("dialog")) == 0
    expect tab.has_text(css(".coverage"), "60 rows read, {unreadable} unreadable")
  }
}

test "nor is a cold one at 38 °F taken for 38 °C" {
  name = each("temp_f_avg", "Temperature ℉")
  dip = [rows(3, 2, "38.0"), rows(1, 2, "27.0"), rows(6, 2, "38.0")]
  turns = dip[..] + [rows(10, 110, "38.0"), rows(40, 2, "38.0")]
  tab = open_with(sketch(headed(turns, heading: "time,{name},power_w,door")))
  expect tab.texts(css(".verdict.clear h2")) == ["No warm spells in these rows"]
  expect tab.count(css(".caution")) == 0
}

test "an F that's no scale doesn't hide a warm spell" {
  tab = open_tab("/")
  for name in ["Probe F temp", "temp_fridge", "Temp F (°C)"] {
    tab.paste(css("#rows"), sketch(run_and_spell(heading: "time,{name},power_w,door")))
    expect tab.texts(css(".spell li"))[0] == "Warm in rows 42–61"
    expect tab.has_text(css(".spell small"), "up to 12.0 °C") and tab.count(css("dialog")) == 0
  }
}

// There's a run in rows 12 to 21, and these rows draw so many kilowatts.
fn in_kilowatts(heading: Str, first: Int = 30, last: Int = 30, drawn: Str = "0.75") -> Text {
  (rest, run, other) = ("4.0,0.002,closed", "4.0,0.11,closed", "4.0,{drawn},closed")
  parts = [
    Part.timed(10, rest),
    :timed(10, run),
    :timed(first - 22, rest),
    :timed(last - first + 1, other),
    :timed(61 - last, rest),
  ]
  sketch(headed(parts, heading: heading))
}

test "kilowatts aren't read as watts" {
  heading = each("time,temp_c,power (kW),switch", "time,temp_c,power (kilowatts),door")
  found = events(open_with(in_kilowatts(heading)))
  expect found.has("Run, 20 min, rows 12–21") and found.has("Failed start, 2 min, row 30")
}

test "kilowatt hours are still energy" {
  tab = open_with(in_kilowatts("time,temp_c,power (kilowatt hours),door"))
  expect tab.has_text(css("dialog .alert"), "“power (kilowatt hours)” gives energy")
}

fn with_a_dip_to(kilowatts: Str) -> Text {
  in_kilowatts("time,temp_c,power (kilowatts),door", first: 32, last: 36, drawn: kilowatts)
    .replace(",", ";")
    .replace(".", ",")
}

test "kilowatts with a decimal comma are read to the nearest watt" {
  tab = open_with(with_a_dip_to("0.0004"))
  expect tab.is_visible("No warm spells in these rows, but there's more to check")
  found = events(tab)
  expect found.has("Run, 20 min, rows 12–21") and found.has("Power cut, 10 min, rows 32–36")

  tab.paste(css("#rows"), with_a_dip_to("0.0006"))
  expect tab.texts(css(".verdict.clear h2")) == ["No warm spells in these rows"]
  expect not events(tab).any(event => event.starts_with("Power cut"))
}
