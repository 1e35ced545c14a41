// Headings that can't be followed, as the page shows them.
import test_tabs { css }
import ../testing/sketch { Part, rows, sketch }
import ../testing/usual_log { headed, run_and_spell, usual_heading, with_power_first }
import ../testing/visit { events, open_with, shown_text }

with test_tabs

test "below a reordered heading, watts aren't read as degrees" {
  parts = headed([rows(30, 110), :line("time,power,temp_c,door"), :timed(30, "2,11.0,closed")])
  tab = open_with(sketch(parts))
  expect tab.has_text(css(".coverage"), "30 rows read, 31 unreadable")
  expect tab.texts(css(".others li")) == ["Unknown time: 31 unreadable rows at the end rows 32–62"]
  tab.click("rows 32–62")
  expect tab.texts(css("[data-row='33'] .remark")) == ["Unreadable: reordered heading"]

  tab.paste(css("#rows"), sketch(parts + [Part.line(usual_heading), rows(30, 110)]))
  expect tab.has_text(css(".coverage"), "60 rows read, 32 unreadable")
  expect tab.texts(css(".others li")) == ["Unknown time: 1 h 2 min rows 31–64"]
}

test "a heading that hides the power is refused, and the log that was open stays" {
  (names, cells, reason) = each(
    (
      "time,load,temp,door",
      "2,11.0,closed",
      "The heading has no power column. Name that column “power”, and check the log again.",
    ),
    (
      "time,temp,Power (kWh),door",
      "4.0,0.11,closed",
      "“Power (kWh)” gives energy, and power is needed rather than energy. Add a column in watts, named “power”.",
    ),
  )
  tab = open_with("11:00,4,110,0")
  text = sketch(headed([:timed(30, cells)], heading: names))
  tab.paste(css("#rows"), text)
  expect tab.texts(css("dialog .alert")) == [reason] and tab.value("Logger rows") == text
  tab.click("Cancel")
  expect shown_text(tab) == "11:00,4,110,0"
}

test "beside a column of energy, the watts are read without a warning" {
  heading = "time,temp,Power (kWh),Power (W),door"
  tab = open_with(sketch(headed([:timed(30, "4.0,0.004,110,closed")], heading: heading)))
  expect tab.is_visible("1 run, 100% of known time") and tab.count(css(".caution")) == 0
}

test "three names in their usual places leave the rows to be read in the usual order" {
  tab = open_with(sketch(headed([rows(30, 110)], heading: "time,temp,load,door")))
  expect tab.has_text(css(".coverage"), "30 rows read, 1 unreadable")
  expect tab.is_visible("1 run, 100% of known time")
}

test "a heading with a name that fits both the power and the door gives no order" {
  tab = open_with(sketch(run_and_spell(heading: "time,temp_c,door power,door")))
  expect tab.has_text(css(".coverage"), "60 rows read, 1 unreadable")
  expect tab.texts(css(".spell[data-tone=unexplained] li"))[0] == "Warm in rows 42–61"
  expect events(tab).has("Run, 20 min, rows 12–21")

  tab.paste(css("#rows"), sketch(with_power_first("time,door power,temp_c,door")))
  expect tab.has_text(css("dialog .alert"), "Row 61: reordered heading.")
}
