// A door that stays open too long, as the page shows it.
import test_tabs { css }
import ../testing/sketch { rows, sketch }
import ../testing/usual_log { cycles, headed }
import ../testing/visit { is_row_in_view, open_with, report }

with test_tabs

fn open_for(open_rows: Int) -> Text {
  sketch(
    headed([rows(30, 110), rows(open_rows, 110, "15.0", "open"), rows(15, 110, "8.0")] + cycles(10))
  )
}

test "a door that reads open all night needs explaining" {
  tab = open_with(open_for(240))
  expect tab.texts(css(".verdict h2")) == ["1 warm spell needs explaining"]
  expect tab.texts(css(".spell strong")) == ["Door left open"]
  expect tab.texts(css(".spell small")) == ["Mon 4 Jan, 11:00 · 8 h 30 min, up to 15.0 °C"]
  expect tab.texts(css(".spell li")) == [
    "Warm in rows 32–286",
    "The compressor ran without a break for 9 h 30 min rows 2–286",
    "Fully logged, it went without a defrost for 19 h 28 min rows 2–586",
    "The door was open for 8 h, which is too long to excuse anything rows 32–271",
    "Back to 5.7 °C or below row 287",
  ]

  tab.click("row 287")
  expect not is_row_in_view(tab, 32)
  tab.press("n")
  expect is_row_in_view(tab, 32)
}

test "an opening of exactly an hour still excuses a spell" {
  tab = open_with(open_for(30))
  expect tab.is_visible("Every warm spell is accounted for")
  expect report(tab).contains("After an open door. Warm for 1 h 30 min, up to 15.0 °C (rows 32–76)")
}

test "a longer opening needs a higher threshold, which is remembered, reported and reset" {
  tab = open_with(open_for(31))
  expect tab.texts(css(".spell[data-tone=unexplained] strong")) == ["Door left open"]
  expect tab.texts(css(".spell li"))[0] == "Warm in rows 32–77"

  tab.click("Thresholds")
  slider = "Door is left open after (slider)"
  expect tab.attribute(slider, "min") == "5" and tab.attribute(slider, "max") == "240"
  tab.type(slider, "62")
  tab.reload()
  expect tab.texts(css(".spell[data-tone=faded] strong")) == ["After an open door"]
  expect report(tab).contains("\n- Door is left open after 62 min\n")
  tab.click("How it decides")
  expect tab.has_text(
    css("dialog"),
    "An opening of over 1\u{a0}h\u{a0}2\u{a0}min of known time excuses nothing",
  )
  tab.press("escape")

  tab.click(css("[role=tab]:last-child"))
  tab.click("Reset the thresholds")
  expect tab.value("Door is left open after") == "60"
  expect tab.is_visible("1 warm spell needs explaining")
}

test "a door that's ajar all night needs explaining, even if it reads shut once an hour" {
  night =
    List.filled_by(240, at => rows(1, 110, "15.0", if at % 30 < 29 { "open" } else { "shut" }))
  tab = open_with(sketch(headed(cycles(1) + night + cycles(10))))
  expect tab.texts(css(".verdict h2")) == ["1 warm spell needs explaining"]
  expect report(tab).contains("\n- The door was open 8 times, for 7 h 44 min in all (rows 32–60, ")
}

test "a door left open is listed though the fridge stays cold" {
  tab = open_with(sketch(headed([rows(10, 110), rows(31, 110, door: "open"), rows(58, 110)])))
  expect tab.texts(css(".others li")) == ["1 stretch with the door left open rows 12–42"]
}
