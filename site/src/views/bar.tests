import test_tabs { css }
import ../testing/visit { faulty_log, open_with }

with test_tabs

test "the report has each finding with its rows, and the thresholds that gave it" {
  tab = open_with(faulty_log())
  tab.click("Copy report")
  paragraphs = (tab.copied() else "").split_text("\n\n").map(text => Text(text))
  expect paragraphs.size == 9 and paragraphs[1] == "2 warm spells need explaining"
  expect paragraphs[0].starts_with(
    "Fridge log check: Your log\nMon 4 Jan, 00:00 to Mon 4 Jan, 05:06"
  )
  expect paragraphs[2] == """
    What to check
    These are leads to test, not a diagnosis.
    - Start relay or compressor: 1 spell (rows 104–133)
    - Nothing points to a part: 1 spell (rows 184–188)
    """
  expect paragraphs[3].contains("40 min after them (row 83, row 88, row 93)\n")
  expect paragraphs[4] == """
    Mon 4 Jan, 04:02: Partly hidden by unknown time. Warm for at least 5 min, up to 6.5 °C (rows 184–188)
    - Unknown time: 1 h (rows 183–184)
    - Back to 5.7 °C or below (row 189)
    Nothing points to a part
    """
  expect paragraphs[6] == "Rhythm\n- Runs: usually 10 min, longest 20 min (rows 134–153)"
  expect paragraphs[7].ends_with("After an open door. Warm for 10 min, up to 7.0 °C (rows 33–42)")
  expect paragraphs[8].contains("- A failed start spikes to 300 W\n")
}

test "the help gives the rules with the thresholds as they're set" {
  tab = open_with(faulty_log())
  tab.click("Thresholds")
  tab.type("Recovers promptly within (slider)", "90")
  tab.click("How it decides")
  expect tab.has_text(css("dialog"), "spent at most 1\u{a0}h\u{a0}30\u{a0}min warm")
  tab.press("escape")
  expect tab.count(css("dialog")) == 0
}

test "the help doesn't call a resting row's power a defrost" {
  tab = open_with(faulty_log())
  tab.click("Thresholds")
  tab.type("Running from (slider)", "300")
  tab.click("How it decides")
  expect tab.has_text(css("dialog"), "300 to 600 W for at least 10\u{a0}min.")
}

test "the help opens at its top, though it's longer than the window" {
  tab = open_with(faulty_log())
  tab.click("How it decides")
  expect tab.bounding_box(css("dialog h2")).overlaps(tab.bounding_box(css("dialog")))
}
