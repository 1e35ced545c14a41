// Comments and titles that have a heading's words in them, as the page shows them.
import test_tabs { BrowserTab, css }
import ../testing/sketch { sketch }
import ../testing/usual_log { run_and_spell, usual_heading, with_power_first }
import ../testing/visit { events, open_with }

with test_tabs

const wordy_note =
  "# Started on time, power from wall socket, temp probe on top shelf, door switch taped on"

fn expect_spell_in(tab: BrowserTab, rows: Str) {
  expect tab.has_text(css(".coverage"), "60 rows read, 0 unreadable")
  expect tab.is_visible("1 warm spell needs explaining")
  expect tab.texts(css(".spell li"))[0] == "Warm in rows {rows}"
}

test "a note among the rows doesn't hide the warm spell below it" {
  note = each(
    "# checked door seal, moved temp probe, power ok, back tomorrow",
    "# visited, all fine, reset kWh meter, left again",
  )
  var lines = sketch(run_and_spell()).lines()
  lines.insert(41, note)
  expect_spell_in(open_with(lines.join("\n")), "43–62")
}

test "a note above the heading doesn't have the log refused" {
  expect_spell_in(
    open_with(sketch(run_and_spell(heading: "{wordy_note}\n{usual_heading}"))),
    "43–62",
  )
}

test "nor does a title that names all four" {
  title = "Fridge log: time, temperature, power, door, every 2 minutes"
  expect_spell_in(open_with(sketch(run_and_spell(heading: "{title}\n{usual_heading}"))), "43–62")
}

test "a note in the heading's place doesn't have the watts read as degrees" {
  tab = open_with(sketch(run_and_spell(heading: wordy_note)))
  expect_spell_in(tab, "42–61")
  expect events(tab).filter(event => event.starts_with("Run")) == ["Run, 20 min, rows 12–21"]
}

test "a heading may still be written as a comment" {
  tab = open_with(sketch(with_power_first("# time,power_w,temp_c,door")))
  expect_spell_in(tab, "42–61")
  expect events(tab).filter(event => event.starts_with("Run")) == ["Run, 20 min, rows 12–21"]

  tab.paste(css("#rows"), sketch(with_power_first("# time,load,temp,door")))
  expect tab.has_text(css("dialog .alert"), "The heading has no power column.")
}

test "without a space after its #, a line is no comment, though it may be a heading" {
  tab = open_with(sketch(with_power_first("#time,power_w,temp_c,door")))
  expect_spell_in(tab, "42–61")

  var lines = sketch(run_and_spell()).lines()
  lines.insert(29, "#moved the probe")
  tab.paste(css("#rows"), lines.join("\n"))
  expect tab.has_text(css(".coverage"), "60 rows read, 1 unreadable")
  expect tab.texts(css(".others li")) == ["Unknown time: 2 min rows 29–31"]
  expect tab.texts(css(".spell li"))[0] == "Warm in rows 43–62"
}

test "a line of units below the heading is unreadable, unless it names all four itself" {
  units = "yyyy-mm-dd hh:mm,°C,W,open/closed"
  tab = open_with(sketch(run_and_spell(heading: "{usual_heading}\n{units}")))
  expect tab.texts(css(".others li")) == ["Unknown time: 1 unreadable row at the start row 2"]
  expect tab.texts(css(".spell li"))[0] == "Warm in rows 43–62"

  names = "local time,°C,watts,door state"
  tab.paste(css("#rows"), sketch(run_and_spell(heading: "{usual_heading}\n{names}")))
  expect_spell_in(tab, "43–62")
}
