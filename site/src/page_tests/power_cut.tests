// A power cut, as the page shows it.
import test_tabs { BrowserTab, css }
import ../showing/words { with_plain_spaces }
import ../testing/sketch { sketch }
import ../testing/usual_log { Change, up_to_row }
import ../testing/visit { events, open_with, report }

with test_tabs

test "a cut is listed between its rests, and is no all-clear" {
  tab = open_with(sketch(up_to_row(61, [:draw(32, 36, 0)])))
  expect tab.texts(css(".verdict:not(.clear) h2"))
    == ["No warm spells in these rows, but there's more to check"]
  expect tab.texts(css(".others li")) == ["1 power cut rows 32–36"]
  expect tab.count(css(".leads")) == 0 and not report(tab).contains("What to check")
  expect (tab.copied() else "").contains("In the whole log\n- 1 power cut (rows 32–36)")
  expect events(tab)
    == ["Rest, ≥ 1 h, rows 2–31", "Power cut, 10 min, rows 32–36", "Rest, ≥ 48 min, rows 37–61"]
}

test "a cut has a bracket in the margin, and a mark on the overview" {
  // It lasts 100 minutes, so each is 10 wide.
  tab = open_with(sketch(up_to_row(52, [:draw(12, 16, 0)])))
  expect tab.texts(css(".bracket b")) == ["Power cut"]
  expect tab.texts(css(".line:has(.bracket) .row-number")) == ["12", "13", "14", "15", "16"]
  expect tab.attribute(css(".lanes [data-kind=power_cut]"), "d") == "M200.0 100V0H280.0V100z"
  expect tab.texts(css(".tallies [data-kind=power_cut]")) == ["1 power cut"]
}

test "eight minutes at 0 W are no cut, even twice with a bad row between" {
  tab = open_with(
    each(
      sketch(up_to_row(61, [:draw(32, 35, 0)])),
      sketch(up_to_row(61, [:draw(32, 40, 0), :bad(36, 36)])),
    )
  )
  expect tab.texts(css(".verdict.clear h2")) == ["No warm spells in these rows"]
  expect not events(tab).any(event => event.starts_with("Power cut"))
}

test "a cut's length is a threshold" {
  tab = open_with(sketch(up_to_row(61, [:draw(32, 35, 0)])))
  tab.click("Thresholds")
  tab.type("A power cut lasts at least (slider)", "8")
  expect tab.is_visible("No warm spells in these rows, but there's more to check")
  tab.click("How it decides")
  expect tab.has_text(css("dialog"), "Unbroken rows at 0 W for at least 8\u{a0}min.")
}

test "a failed start in the middle of a cut is still one, and is evidence across it" {
  tab = open_with(sketch(up_to_row(81, [:draw(12, 41, 0), :draw(22, 22, 750), :warm(62, 66)])))
  expect tab.texts(css(".spell li"))[1]
    == "A short power spike of 750 W, with no run in the 1 h 58 min after it row 22"
  expect tab.texts(css(".others li"))
    == ["2 power cuts rows 12–21 rows 23–41", "1 failed start row 22"]
}

test "a spell in a cut has it as evidence, and doesn't say that the compressor rested" {
  tab = open_with(sketch(up_to_row(121, [:draw(32, 91, 0), :draw(92, 121, 110), :warm(62, 101)])))
  expect tab.texts(css(".spell strong")) == ["No door or defrost explains it"]
  expect tab.texts(css(".spell li")) == [
    "Warm in rows 62–101",
    "The power was cut for 2 h rows 32–91",
    "No open door or normal defrost in the 20 min before it got warm rows 52–62",
    "Back to 5.7 °C or below row 102",
  ]
  expect tab.texts(css(".suspicion")) == ["Suspect: Power supply"]
  expect events(tab)
    == ["Rest, ≥ 1 h, rows 2–31", "Power cut, 2 h, rows 32–91", "Run, ≥ 58 min, rows 92–121"]
}

test "a fridge with no standby draw rests at 0 W" {
  tab = open_with(sketch(up_to_row(121, [:draw(2, 91, 0), :draw(92, 121, 110), :warm(62, 101)])))
  expect tab.texts(css(".spell li"))[1]
    == "While it was warm, the compressor rested for 1 h rows 62–91"
  expect tab.texts(css(".suspicion")) == ["Suspect: Thermostat or control board"]
  expect events(tab) == ["Rest, ≥ 3 h, rows 2–91", "Run, ≥ 58 min, rows 92–121"]
}

test "a cut is evidence for 20 minutes, even past a bad row" {
  tab = open_with(sketch(up_to_row(61, [:draw(22, 31, 0), :bad(32, 32), :warm(41, 45)])))
  expect tab.texts(css(".spell li"))[1] == "The power was cut for at least 18 min rows 22–31"
  tab.paste(css("#rows"), sketch(up_to_row(61, [:draw(22, 31, 0), :warm(42, 45)])))
  expect tab.count(css(".spell")) == 1 and not tab.has_text(css(".spell"), "The power was cut")
}

test "a spell still fades after a cut and an open door, but there's more to check" {
  tab = open_with(sketch(up_to_row(61, [
    :draw(22, 31, 0), :draw(32, 46, 110), :open(30, 30), :warm(32, 41),
  ])))
  expect tab.texts(css(".spell[data-tone=faded] strong")) == ["After an open door"]
  tab.click(css(".spell > button"))
  expect tab.count(css(".suspicion")) == 0
  expect tab.texts(css(".others li")) == ["1 power cut rows 22–31"]
  expect tab.texts(css(".verdict:not(.clear) h2"))
    == ["Every warm spell is accounted for, but there's more to check"]
}

// It goes 17 h 40 min without a defrost, in rows 42 to 571.
fn long_wait(changes: [Change]) -> Text {
  defrosts: List<Change> = [:draw(32, 41, 400), :draw(572, 581, 400), :draw(812, 821, 400)]
  sketch(up_to_row(851, defrosts + changes))
}

fn lines_of(tab: BrowserTab, selector: Str) -> List<Text> {
  tab.texts(css(selector)).map(line => with_plain_spaces(line))
}

const overdue = "1 stretch with a defrost overdue rows 42–571"
const short_wait = "Defrost to defrost: usually 8 h, longest 8 h (rows 572–811)"

test "a cut doesn't get a sound defrost heater blamed" {
  after: List<Change> = [:draw(342, 361, 110), :warm(282, 351)]
  tab = open_with(long_wait(after + [:draw(162, 341, 0)]))
  expect lines_of(tab, ".others li") == ["1 power cut rows 162–341"]
  expect tab.texts(css(".suspicion")) == ["Suspect: Power supply"]
  expect lines_of(tab, ".rhythm li")[1] == short_wait

  tab.paste(css("#rows"), long_wait(after))
  expect lines_of(tab, ".others li") == [overdue]
  expect lines_of(tab, ".rhythm li")[1]
    == "Defrost to defrost: usually 8 h, longest 18 h (rows 32–571)"
}

test "the count toward an overdue defrost pauses in each cut, and goes on after it" {
  headline = "No warm spells in these rows, but there's more to check"
  tab = open_with(long_wait([:draw(162, 221, 0), :draw(402, 461, 0)]))
  expect lines_of(tab, ".others li") == ["2 power cuts rows 162–221 rows 402–461"]
  expect tab.is_visible(headline)

  tab.paste(css("#rows"), long_wait([:draw(162, 221, 0)]))
  expect lines_of(tab, ".others li") == ["1 power cut rows 162–221", overdue]
  expect lines_of(tab, ".rhythm li") == [short_wait] and tab.is_visible(headline)
  expect events(tab).has("No defrost, 17 h 40 min, rows 42–571")
}

test "a reversed door switch hides the standby draw, and so the cut, until it's put right" {
  tab = open_with(sketch(up_to_row(61, [:open(2, 61), :draw(12, 21, 110), :draw(32, 36, 0)])))
  expect tab.texts(css(".others li")) == ["1 stretch with the door left open rows 2–61"]

  tab.click("Thresholds")
  tab.click("The door switch is reversed")
  tab.click("Warm spells")
  expect tab.texts(css(".others li")) == ["1 power cut rows 32–36"]
}
