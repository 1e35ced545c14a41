import test_tabs { css }
import ../testing/sketch { rows, sketch }
import ../testing/visit { faulty_log, open_with }

with test_tabs

test "the trace follows the rows, and breaks at unknown time" {
  // With half a degree to spare, the axis runs from 0 to 10 degrees.
  tab = open_with("10:00,0.5,0,0\n10:01,2.5,50,1\n10:02,9.5,200,0\n10:30,4.0,0,0")
  slices = List.filled_by(4, at => tab.attribute(css("[data-row='{at + 1}'] .curve"), "d") else "")
  expect slices == [
    "M5.0 1L5.0 1L15.0 2",
    "M15.0 0L25.0 1L60.0 2",
    "M60.0 0L95.0 1L95.0 1",
    "M40.0 1L40.0 1L40.0 1",
  ]
  expect tab.attribute(css("[data-row='1'] .limit"), "d") == "M60.0 0v2"
  expect tab.attribute(css("[data-row='2'] .draw"), "width") == "25"
  expect tab.count(css(".open")) == 1 and tab.count(css("[data-row='2'] .open")) == 1
}

test "a long run's label is repeated down its bracket" {
  tab = open_with(sketch([rows(26, watts: 110), rows(1)]))
  expect tab.texts(css(".line:has(.bracket b) .row-number")) == ["1", "25"]
}

test "the margins name the runs, the spell and its evidence" {
  tab = open_with(faulty_log())
  expect tab.texts(css("[data-row='104'] .remark")) == ["No door or defrost explains it"]
  tab.click(css(".spell .rows", text: "row 83"))
  expect tab.has_text(css("[data-row='83'] .remark"), "3 short power spikes")
  tab.click("row 134")
  expect tab.texts(css("[data-row='134'] .bracket")) == ["Run 20 min"]
}

test "a row keeps its spaces" {
  tab = open_with("10:00,4.0,2,shut\n  10:01,   4.0,2,SHUT")

  // `texts` collapses spaces, so the characters are counted by their width. The first row has 16.
  boxes = tab.bounding_boxes(css(".pasted samp"))
  expect (16.0 * boxes[1].width / boxes[0].width).round() == 21.0
}
