import test_tabs { css, open_tab }
import ../testing/sketch { missing, rows, sketch }
import ../testing/visit { faulty_log, is_row_in_view, open_with }

with test_tabs

test "a spell that needs explaining shows its evidence and rows, and the others fade" {
  tab = open_with(faulty_log())
  expect tab.texts(css(".verdict h2")) == ["2 warm spells need explaining"]
  expect tab.texts(css(".spell small")) == [
    "Mon 4 Jan, 01:43 · 30 min, up to 9.0 °C",
    "Mon 4 Jan, 04:02 · at least 5 min, up to 6.5 °C",
    "Mon 4 Jan, 00:32 · 10 min, up to 7.0 °C",
  ]
  expect tab.texts(css(".spell[data-tone=unexplained] li")) == [
    "Warm in rows 104–133",
    "3 short power spikes of up to 750 W, with no run in the 40 min after them row 83 row 88 row 93",
    "While it was warm, the compressor rested for 30 min rows 104–133",
    "No open door or normal defrost in the 20 min before it got warm rows 84–104",
    "Back to 5.7 °C or below row 134",
  ]
  expect tab.texts(css(".others li"))
    == ["3 failed starts row 83 row 88 row 93", "Unknown time: 1 h rows 183–184"]

  expect tab.count(css(".spell[data-tone=faded] li")) == 0
  tab.click(css(".spell[data-tone=faded] > button"))
  expect tab.texts(css(".spell[data-tone=faded] li"))[1] == "The door was open for 2 min rows 31–32"
  expect tab.texts(css(".line[data-tone=faded] .row-number"))
    == List.filled_by(10, at => "{33 + at}")
}

test "Next and Previous go round the spells that need explaining, by button or by key" {
  tab = open_with(faulty_log())
  expect tab.is_visible("1 of 2") and is_row_in_view(tab, 104) and not is_row_in_view(tab, 184)
  tab.click("Next")
  expect tab.is_visible("2 of 2") and is_row_in_view(tab, 184)
  tab.press("n")
  expect tab.is_visible("1 of 2") and is_row_in_view(tab, 104)

  tab.click("Won't start")
  expect tab.is_visible("1 of 3")
  tab.press("p")
  expect tab.is_visible("3 of 3")
  tab.click("Previous")
  expect tab.is_visible("2 of 3")
}

test "a piece of evidence marks exactly its rows" {
  tab = open_with(faulty_log())
  tab.click(css(".spell .rows", text: "row 83"))
  expect tab.texts(css(".line.pointed .pasted")) == ["2027-01-04 01:22,4.0,700,shut"]
  expect tab.texts(css(".line.pointed .bracket")) == ["Failed start"] and is_row_in_view(tab, 83)
  tab.click(css(".others .rows", text: "rows 183–184"))
  expect tab.texts(css(".line.pointed .row-number")) == ["183", "184"]
}

test "a short log can take the place of a long one while a late row is marked" {
  tab = open_tab("/")
  tab.click(css(".others li:last-child .rows"))
  tab.paste(css("#rows"), sketch([rows(3)]))
  expect tab.texts(css(".row-number")) == ["1", "2", "3"] and tab.count(css(".pointed")) == 0
  expect tab.is_visible("No warm spells in these rows")
  tab.press("n")
}

test "a long list of rows is cut short until it's asked for" {
  tab = open_with(
    sketch(List.filled_by(21, at => rows(1, watts: if at % 2 == 1 { 700 } else { 2 })))
  )
  expect tab.count(css(".others .rows")) == 8
  tab.click("2 more")
  expect tab.count(css(".others .rows")) == 10
}

test "a clean result says how much it couldn't see" {
  tab = open_with(sketch([rows(5), missing(89), rows(5)]))
  expect tab.texts(css(".proviso")) == ["Unknown time (1 h 30 min) couldn't be checked."]
}

test "an overdue defrost is listed though the fridge stays cold, unless a gap could hide it" {
  tab = open_with(sketch([rows(900)]))
  expect tab.texts(css(".others li")) == ["1 stretch with a defrost overdue rows 1–900"]
  tab.paste(css("#rows"), sketch([rows(450), missing(29), rows(450)]))
  expect tab.texts(css(".others li")) == ["Unknown time: 30 min rows 450–451"]
}
