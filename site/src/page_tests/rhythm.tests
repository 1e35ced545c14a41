// The machine's rhythm, as the page and the report show it.
import test_tabs { BrowserTab, css }
import ../showing/words { with_plain_spaces }
import ../testing/sketch { sketch }
import ../testing/usual_log { four_defrosts, four_runs, up_to_row }
import ../testing/visit { open_with, report }

with test_tabs

const runs = "Runs: usually 20 min, longest 30 min (rows 42–56)"
const rests = "Rests between runs: usually 40 min, longest 1 h (rows 57–86)"

fn rhythm(tab: BrowserTab) -> List<Text> {
  tab.texts(css(".rhythm li")).map(line => with_plain_spaces(line))
}

test "runs and rests are listed under a green headline, and their rows can be pressed" {
  tab = open_with(sketch(four_runs([])))
  expect rhythm(tab) == [runs, rests]
  expect tab.texts(css(".verdict.clear h2")) == ["No warm spells in these rows"]
  expect report(tab).contains("\n\nRhythm\n- {runs}\n- {rests}\n\n")

  tab.resize(1280, 1800)
  tab.click("rows 57–86")
  expect tab.texts(css(".line.pointed .row-number")) == List.filled_by(30, at => "{57 + at}")
}

test "the rhythm comes after the whole log's findings, and before the faded spells" {
  tab = open_with(sketch(four_runs([:draw(70, 70, 750), :open(130, 130), :warm(131, 132)])))
  expect tab.texts(css(".spells h3")) == ["In the whole log", "Rhythm", "Accounted for (1)"]
  shorter = "Rests between runs: usually 30 min, longest 40 min (rows 22–41)"
  expect rhythm(tab) == [runs, shorter]
  expect report(tab).contains("(row 70)\n\nRhythm\n- {runs}\n- {shorter}\n\nAccounted for\n")
}

test "a log with only defrosts has only their line" {
  tab = open_with(sketch(four_defrosts([])))
  expect rhythm(tab) == ["Defrost to defrost: usually 8 h, longest 10 h (rows 272–571)"]
}

test "the figures follow the thresholds" {
  tab = open_with(sketch(four_runs([:draw(42, 56, 60)])))
  expect rhythm(tab) == [runs, rests]
  tab.click("Thresholds")
  tab.type("Running from (slider)", "70")
  tab.click("Warm spells")
  expect rhythm(tab) == [
    "Runs: usually 20 min, longest 20 min (rows 12–21)",
    "Rests between runs: usually 30 min, longest 2 h 10 min (rows 22–86)",
  ]
}

test "a run with unknown time at either end isn't measured" {
  whole =
    sketch(up_to_row(151, [:draw(12, 21, 110), :draw(42, 101, 110), :draw(122, 136, 110)])).lines()
  same_rests = "Rests between runs: usually 40 min, longest 40 min (rows 22–41)"
  tab = open_with(whole.join("\n"))
  expect rhythm(tab) == ["Runs: usually 30 min, longest 2 h (rows 42–101)", same_rests]

  for (lines, rows, count) in [
    (whole[..71] + ["ERR"] + whole[72..], "122–136", 4),
    (whole[..101] + ["ERR"] + whole[102..], "122–136", 3),
    (whole[..69] + whole[74..], "117–131", 4),
  ] {
    tab.paste(css("#rows"), lines.join("\n"))
    expect rhythm(tab) == ["Runs: usually 20 min, longest 30 min (rows {rows})", same_rests]
    expect tab.texts(css(".tallies [data-kind=run]"))[0].starts_with("{count} runs,")
  }
}

test "with nothing to measure, there's no heading" {
  tab = open_with(sketch(up_to_row(61, [:draw(2, 61, 110)])))
  expect not tab.screen().contains("Rhythm") and not report(tab).contains("Rhythm")
  tab.paste(css("#rows"), sketch(up_to_row(61, [:draw(22, 31, 110)])))
  expect rhythm(tab) == ["Runs: usually 20 min, longest 20 min (rows 22–31)"]
}

test "the help says what's counted" {
  tab = open_with(sketch(four_runs([])))
  tab.click("How it decides")
  expect tab.has_text(css("dialog"), "an unclear draw, a power cut or unknown time in it.")
  expect tab.has_text(css("dialog"), "unknown time just before or just after it")
  expect tab.has_text(css("dialog"), "if it has a power cut or unknown time in it.")
  expect tab.has_text(css("dialog"), "“Usually” is the middle length")
}
