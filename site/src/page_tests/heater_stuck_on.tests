// A defrost heater that stays on too long, as the page shows it.
import test_tabs { css }
import ../testing/sketch { rows, sketch }
import ../testing/usual_log { cycles, headed, up_to_row }
import ../testing/visit { open_with, report }

with test_tabs

test "a heater that's on all night needs explaining, even with a bad row near the end" {
  heating = [rows(150, 400, "5.0"), :junk(1), rows(15, 400, "5.0")]
  tab = open_with(sketch(headed(cycles(1) + heating + [rows(10, 110, "9.0")] + cycles(1))))
  expect tab.texts(css(".verdict h2")) == ["1 warm spell needs explaining"]
  expect tab.texts(css(".spell li")) == [
    "Warm in rows 198–207",
    "The defrost heater was on for at least 5 h 28 min, which is too long to excuse anything rows 32–197",
    "No open door or normal defrost in the 20 min before it got warm rows 188–198",
    "Back to 5.7 °C or below row 208",
  ]
}

test "a heater that cycles on its thermostat all night needs explaining" {
  night = List.filled_by(240, at => rows(1, if at % 15 < 14 { 400 } else { 2 }, "25.0"))
  tab = open_with(sketch(headed(cycles(1) + night + cycles(1))))
  expect tab.texts(css(".verdict h2")) == ["1 warm spell needs explaining"]
  expect tab.texts(css(".spell[data-tone=unexplained] strong"))
    == ["Too long for a door or defrost"]
  expect tab.texts(css(".spell small")) == ["Mon 4 Jan, 11:00 · 8 h, up to 25.0 °C"]
  remarks = tab.texts(css(".spell li"))
  expect remarks[1].starts_with(
    "The defrost heater was on 16 times, for 7 h 28 min in all rows 32–45"
  )
  expect remarks[2..] == ["Back to 5.7 °C or below row 272"]
}

// Of 150 rows, the heater is on from the 31st.
fn heated_for(heated: Int, warm: Int = 0) -> Text {
  sketch(headed([
    rows(30, 110),
    rows(heated, 400),
    rows(warm, 110, "9.0"),
    rows(120 - heated - warm, 110),
  ]))
}

test "a stuck heater is listed though the fridge stays cold" {
  tab = open_with(heated_for(90))
  expect tab.texts(css(".others li")) == ["1 stretch with the heater stuck on rows 32–121"]
  expect report(tab)
    .contains("In the whole log\n- 1 stretch with the heater stuck on (rows 32–121)")
}

test "a spell after a stuck heater is named for it" {
  tab = open_with(heated_for(90, warm: 15))
  expect tab.texts(css(".verdict h2")) == ["1 warm spell needs explaining"]
  expect tab.texts(css(".spell[data-tone=unexplained] strong")) == ["Heater stuck on"]
}

test "a heater that's on for exactly an hour isn't stuck" {
  tab = open_with(heated_for(30))
  expect tab.texts(css(".verdict.clear h2")) == ["No warm spells in these rows"]
  expect tab.count(css(".others")) == 0
}

// The heater is on in rows 22 to 56, it's warm in rows 62 to 66, and the door is open for 35 rows.
fn with_door_open_from(first: Int) -> Text {
  sketch(up_to_row(121, [:draw(22, 56, 400), :warm(62, 66), :open(first, first + 34)]))
    .replace(",9.0,", ",12.0,")
}

test "a door left open names the spell in a stuck heater's place, unless it opened once it was warm" {
  suspects = "Suspects: Door or its seal; Defrost control"
  tab = open_with(with_door_open_from(22))
  expect tab.texts(css(".spell strong")) == ["Door left open"]
  expect tab.texts(css(".suspicion")) == [suspects]

  tab.paste(css("#rows"), with_door_open_from(63))
  expect tab.texts(css(".spell strong")) == ["Heater stuck on"]
  expect tab.texts(css(".spell li"))
    .has("No open door or normal defrost in the 20 min before it got warm rows 52–62")
  expect tab.texts(css(".suspicion")) == [suspects]
}
