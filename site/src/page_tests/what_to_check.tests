// The suspects above the spells, as the page shows them.
import test_tabs { css, open_blank_tab, open_tab }
import ../testing/sketch { sketch }
import ../testing/usual_log { up_to_row }
import ../testing/visit { is_row_in_view, open_with, report }

with test_tabs

fn three_spells() -> Text {
  sketch(up_to_row(261, [
    :draw(32, 32, 750),
    :draw(112, 112, 750),
    :draw(62, 71, 110),
    :draw(142, 151, 110),
    :draw(242, 251, 110),
    :draw(222, 241, 0),
    :warm(42, 61),
    :warm(122, 141),
    :warm(202, 241),
  ]))
}

test "each suspect is given once, with its spells' rows" {
  tab = open_with(three_spells())
  expect tab.texts(css(".leads p")) == ["These are leads to test, not a diagnosis."]
  expect tab.texts(css(".leads li")) == [
    "Start relay or compressor: 2 spells rows 42–61 rows 122–141",
    "Power supply: 1 spell rows 202–241",
    "Thermostat or control board: 1 spell rows 202–241",
  ]
  expect tab.texts(css(".spell li"))
    .has("While it was warm, the compressor rested for 40 min rows 202–221")

  both = "Suspects: Power supply; Thermostat or control board"
  expect tab.texts(css(".suspicion"))[2] == both
  expect report(tab).contains("(row 242)\n{both}\n\n")
}

test "a suspect's rows can be pressed" {
  tab = open_with(three_spells())
  expect not is_row_in_view(tab, 122)
  tab.click(css(".leads .rows", text: "rows 122–141"))
  expect is_row_in_view(tab, 122) and tab.texts(css(".line.pointed .row-number"))[0] == "122"
}

test "“Nothing points to a part” is last, even with most spells, and a faded spell is left out" {
  tab = open_with(sketch(up_to_row(121, [
    :warm(22, 23), :warm(42, 43), :warm(62, 71), :open(91, 91), :warm(92, 93),
  ])))
  expect tab.count(css(".spell[data-tone=faded]")) == 1
  expect tab.texts(css(".leads li")) == [
    "Thermostat or control board: 1 spell rows 62–71",
    "Nothing points to a part: 2 spells rows 22–23 rows 42–43",
  ]
}

test "the made-up logs point to their own faults, and the healthy one to none" {
  tab = open_tab("/")
  expect tab.texts(css(".leads li")) == [
    "Start relay or compressor: 2 spells rows 549–623 rows 1235–1348",
    "Nothing points to a part: 1 spell rows 1592–1596",
  ]
  tab.click("Icing up")
  expect tab.texts(css(".leads li")) == ["Defrost heater or timer: 1 spell rows 1661–2161"]
  tab.click("Healthy")
  expect tab.count(css(".leads")) == 0 and tab.count(css(".verdict.clear")) == 1
}

test "it's in sight when a log opens, even on a phone" {
  tab = open_blank_tab()
  tab.resize(390, 800)
  tab.visit("/")
  expect tab.is_visible("1 of 3")
  expect tab.bounding_box(css(".leads h3")).overlaps(tab.bounding_box(css(".findings-body")))
}

test "the help gives each suspect's evidence" {
  tab = open_tab("/")
  tab.click("How it decides")
  listed = tab.texts(css("dialog li"))
  expect listed.size == 9 and listed[0] == "Power cut: Power supply"
  expect tab.has_text(css("dialog"), "“Nothing points to a part” is always last.")
}
