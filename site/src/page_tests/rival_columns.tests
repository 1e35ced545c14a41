// A heading with more than one column for a measurement, as the page shows it.
import test_tabs { BrowserTab, css }
import ../testing/sketch { sketch }
import ../testing/usual_log { headed }
import ../testing/visit { open_with, report }

with test_tabs

fn open_under(heading: Str, count: Int, cells: Str) -> BrowserTab {
  open_with(sketch(headed([:timed(count, cells)], heading: heading)))
}

test "with two probes, the page and the report say which one was judged" {
  tab = open_under("time,freezer temp,fridge temp,power,door", 90, "-18.0,11.0,110,closed")
  warning = "More than one column fits the temperature: “freezer temp” was read, and “fridge temp” was passed over. "
    + "To have another read, rename those before it to “skip”, and paste the log again."
  expect tab.is_visible("No warm spells in these rows")
  expect tab.texts(css(".verdict .caution")) == [warning]
  expect report(tab).contains("No warm spells in these rows\n\n{warning}\n")
}

test "renaming the first probe's column has the second read" {
  tab = open_under("time,skip,fridge temp,power,door", 90, "-18.0,11.0,110,closed")
  expect tab.is_visible("1 warm spell needs explaining") and tab.count(css(".caution")) == 0
}

test "a power factor that's read as the power is the first thing warned of" {
  tab = open_under("time,temp,power factor,power,door", 30, "4.0,0.95,110,closed")
  expect tab.texts(css(".caution"))[0]
    .contains("“power factor” was read, and “power” was passed over")
}

test "a room's temperature isn't read, and brings no warning" {
  tab = open_under("time,room temp,fridge temp,power,door", 30, "21.0,4.0,110,closed")
  expect tab.is_visible("No warm spells in these rows") and tab.count(css(".caution")) == 0
}

test "on a phone, the warnings leave room for the findings below them" {
  tab = open_with("time,temp,temp 2,power,power 2,door,door 2\n10:00,4,4,2,2,0,0")
  tab.resize(390, 800)
  tab.click("Events")
  expect tab.count(css(".caution")) == 4 and tab.bounding_box(css(".findings-body")).height > 100.0
}
