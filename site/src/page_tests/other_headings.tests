// Headings that can't be followed, as the page shows them.
import test_tabs { css }
import ../testing/sketch { logged, run_and_spell, stamp, with_power_first }
import ../testing/visit { events, open_with, shown_text }

with test_tabs

const heading = "time,temp_c,power_w,door"

// Thirty rows, two minutes apart.
fn hour_of(hour: Int, cells: Str = "4.0,110,closed") -> Text {
  List.filled_by(30, at => "\n{stamp(60 * hour + 2 * at)},{cells}").join("")
}

test "below a reordered heading, watts aren't read as degrees" {
  text = heading + hour_of(10) + "\ntime,power,temp_c,door" + hour_of(11, "2,11.0,closed")
  tab = open_with(text)
  expect tab.has_text(css(".coverage"), "30 rows read, 31 unreadable")
  expect tab.texts(css(".others li")) == ["Unknown time: 31 unreadable rows at the end rows 32–62"]
  tab.click("rows 32–62")
  expect tab.texts(css("[data-row='33'] .remark")) == ["Unreadable: reordered heading"]

  tab.paste(css("#rows"), "{text}\n{heading}{hour_of(12)}")
  expect tab.has_text(css(".coverage"), "60 rows read, 32 unreadable")
  expect tab.texts(css(".others li")) == ["Unknown time: 1 h 2 min rows 31–64"]
}

test "a heading that hides the power is refused, and the log that was open stays" {
  (names, cells, reason) = each(
    (
      "time,load,temp,door",
      "2,11.0,closed",
      "The heading has no power column. Name that column “power”, and check the log again.",
    ),
    (
      "time,temp,Power (kWh),door",
      "4.0,0.11,closed",
      "“Power (kWh)” gives energy, and power is needed rather than energy. Add a column in watts, named “power”.",
    ),
  )
  tab = open_with("11:00,4,110,0")
  text = names + hour_of(10, cells)
  tab.paste(css("#rows"), text)
  expect tab.texts(css("dialog .alert")) == [reason] and tab.value("Logger rows") == text
  tab.click("Cancel")
  expect shown_text(tab) == "11:00,4,110,0"
}

test "beside a column of energy, the watts are read without a warning" {
  tab = open_with("time,temp,Power (kWh),Power (W),door" + hour_of(10, "4.0,0.004,110,closed"))
  expect tab.is_visible("1 run, 100% of known time") and tab.count(css(".caution")) == 0
}

test "three names in their usual places leave the rows to be read in the usual order" {
  tab = open_with("time,temp,load,door" + hour_of(10))
  expect tab.has_text(css(".coverage"), "30 rows read, 1 unreadable")
  expect tab.is_visible("1 run, 100% of known time")
}

test "a heading with a name that fits both the power and the door gives no order" {
  tab = open_with(logged(run_and_spell(), heading: "time,temp_c,door power,door"))
  expect tab.has_text(css(".coverage"), "60 rows read, 1 unreadable")
  expect tab.texts(css(".spell[data-tone=unexplained] li"))[0] == "Warm in rows 42–61"
  expect events(tab).has("Run, 20 min, rows 12–21")

  tab.paste(css("#rows"), logged(with_power_first(), heading: "time,door power,temp_c,door"))
  expect tab.has_text(css("dialog .alert"), "Row 61: reordered heading.")
}
