// A defrost heater that stays on too long, as the page shows it.
import test_tabs { css }
import ./rules/sketch { cycles, logged, times }
import ./visit { open_with }

with test_tabs

test "a heater that's on all night needs explaining, even with a bad row near the end" {
  heating = times(150, "5.0,400,closed") + times(1, "ERR") + times(15, "5.0,400,closed")
  tab = open_with(logged(cycles(1) + heating + times(10, "9.0,110,closed") + cycles(1)))
  expect tab.texts(css(".verdict h2")) == ["1 warm spell needs explaining"]
  expect tab.texts(css(".spell li")) == [
    "Warm in rows 198–207",
    "The defrost heater was on for at least 5 h 28 min, which is too long to excuse anything rows 32–197",
    "No open door or normal defrost in the 20 min before it got warm rows 188–198",
    "Back to 5.7 °C or below row 208",
  ]
}

test "a heater that cycles on its thermostat all night needs explaining" {
  night =
    List.filled_by(240, at => Text(if at % 15 < 14 { "25.0,400,closed" } else { "25.0,2,closed" }))
  tab = open_with(logged(cycles(1) + night + cycles(1)))
  expect tab.texts(css(".verdict h2")) == ["1 warm spell needs explaining"]
  expect tab.texts(css(".spell[data-tone=unexplained] strong"))
    == ["Too long for a door or defrost"]
  expect tab.texts(css(".spell small")) == ["Mon 4 Jan, 11:00 · 8 h, up to 25.0 °C"]
  remarks = tab.texts(css(".spell li"))
  expect remarks[1].starts_with(
    "The defrost heater was on 16 times, for 7 h 28 min in all rows 32–45"
  )
  expect remarks[2..] == ["Back to 5.7 °C or below row 272"]
}
