// Short cycling, as the page shows it.
import test_tabs { css }
import ../testing/sketch { rows, sketch }
import ../testing/usual_log { Change, up_to_row }
import ../testing/visit { events, open_with, report }

with test_tabs

const more_to_check = "No warm spells in these rows, but there's more to check"

fn one_row_bursts(change: Change) -> Text {
  sketch(up_to_row(61, [12, 15, 18, 21, 24].map(row => Change.draw(row, row, 110)) + [change]))
}

// Four bursts of 4 minutes, with rests of 10 between them. The fourth ends in row 34.
fn four_bursts_and(changes: [Change]) -> Text {
  sketch(up_to_row(61, [12, 19, 26, 33].map(row => Change.draw(row, row + 1, 110)) + changes))
}

test "five bursts are short cycling, keep their brackets, and are no all-clear" {
  tab = open_with(one_row_bursts(:draw(24, 24, 110)))
  expect tab.texts(css(".verdict:not(.clear) h2")) == [more_to_check]
  expect tab.texts(css(".others li")) == ["1 stretch with short cycling rows 12–24"]
  expect tab.texts(css(".bracket b")) == List.filled(5, Text("Unclear draw"))
  expect report(tab).contains("In the whole log\n- 1 stretch with short cycling (rows 12–24)")
  expect events(tab).has("Short cycling, 26 min, rows 12–24")
}

test "four bursts aren't, nor five with a bad row among them or a run of six minutes" {
  tab = open_with(
    each(
      one_row_bursts(:draw(24, 24, 2)),
      one_row_bursts(:bad(17, 17)),
      four_bursts_and([:draw(40, 42, 110)]),
    )
  )
  expect tab.texts(css(".verdict.clear h2")) == ["No warm spells in these rows"]
  expect not events(tab).any(event => event.starts_with("Short cycling"))
}

test "a failed start is no burst" {
  tab = open_with(one_row_bursts(:draw(18, 18, 750)))
  expect tab.texts(css(".others li")) == ["1 failed start row 18"]
}

test "the rests between bursts may last 10 minutes, or as long as he sets" {
  tab = open_with(four_bursts_and([:draw(40, 41, 110)]))
  expect tab.texts(css(".others li")) == ["1 stretch with short cycling rows 12–41"]

  tab.paste(css("#rows"), four_bursts_and([:draw(41, 42, 110)]))
  expect tab.count(css(".others")) == 0
  tab.click("Thresholds")
  tab.type("A rest between bursts lasts at most (slider)", "12")
  expect events(tab).has("Short cycling, 1 h 2 min, rows 12–42")
}

test "the number of bursts and their length are thresholds too" {
  tab = open_with(four_bursts_and([]))
  tab.click("Thresholds")
  tab.type("Short cycling takes at least (slider)", "4")
  expect tab.is_visible(more_to_check)
  tab.type("A burst lasts at most (slider)", "3.5")
  expect tab.is_visible("No warm spells in these rows")
  tab.click("How it decides")
  expect tab.has_text(
    css("dialog"),
    "4 or more bursts in a row, parted only by rests of at most 10\u{a0}min.",
  )
  expect tab.has_text(css("dialog"), "an unclear draw of at most 3\u{a0}min\u{a0}30\u{a0}s,")
}

test "it's evidence for a spell that it precedes by 20 minutes, but not by 22" {
  tab = open_with(four_bursts_and([:draw(40, 41, 110), :warm(51, 55)]))
  expect tab.texts(css(".spell li"))[1]
    == "The compressor short cycled for 1 h, in 5 bursts rows 12–41"
  expect tab.texts(css(".suspicion")) == ["Suspect: Overload protector or condenser"]

  tab.paste(css("#rows"), four_bursts_and([:draw(40, 41, 110), :warm(52, 56)]))
  expect tab.count(css(".spell")) == 1 and not tab.has_text(css(".spell"), "short cycled")
  expect tab.texts(css(".suspicion")) == ["Nothing points to a part"]
}

test "a spell in the middle of it is given all of its bursts" {
  tab = open_with(four_bursts_and([:draw(40, 41, 110), :draw(44, 44, 110), :warm(25, 30)]))
  expect tab.texts(css(".spell li"))[1]
    == "The compressor short cycled for 1 h 6 min, in 6 bursts rows 12–44"
}

test "36,000 rows of it are evidence for each of 600 spells" {
  set_time_limit(120s)
  turns = List.filled_by(
    18_000,
    at => rows(2, if at % 2 == 1 { 110 } else { 2 }, if at % 30 == 20 { "7.0" } else { "4.0" }),
  )
  tab = open_with(sketch(turns + [rows(1)]))
  expect tab.texts(css(".leads li"))[0].starts_with("Overload protector or condenser: 600 spells")
  expect tab.texts(css(".spell:last-of-type li"))[1]
    == "The compressor short cycled for 599 h 58 min, in 9000 bursts rows 3–36000"
}
