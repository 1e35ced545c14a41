import test_tabs { css }
import ../testing/sketch { garbled, missing, rows, sketch }
import ../testing/visit { faulty_log, is_row_in_view, open_with }

with test_tabs

test "the overview counts and places each event, and leaves unknown time out of the running share" {
  // It lasts 100 minutes, so each is 10 wide. Half of them are unknown.
  tab = open_with(sketch([
    rows(10),
    rows(10, watts: 200),
    rows(12, watts: 400),
    rows(3, 2, "8.0", "open"),
    rows(5),
    rows(1, watts: 800),
    rows(2),
    garbled(2),
    missing(47),
    rows(9),
  ]))
  expect tab.texts(css(".coverage"))
    == ["Mon 4 Jan, 00:00 to Mon 4 Jan, 01:40 · 52 rows read, 2 unreadable"]
  expect tab.texts(css(".tallies li")) == [
    "1 run, 20% of known time",
    "1 defrost",
    "1 failed start",
    "1 door opening",
    "1 unknown stretch",
  ]

  for (selector, path) in [
    ("[data-kind=run]", "M100.0 100V75H190.0V100z"),
    ("[data-kind=defrost]", "M200.0 100V50H310.0V100z"),
    ("[data-kind=door]", "M320.0 100V0H340.0V100z"),
    ("[data-tone=faded]", "M320.0 100V0H340.0V100z"),
    ("[data-kind=failed_start]", "M400.0 100V0H401.0V100z"),
    (".gaps", "M420.0 100V0H920.0V100z"),
  ] {
    expect tab.attribute(css(".lanes {selector}"), "d") == path
  }
}

test "the overview's curve is never drawn across unknown time" {
  tab = open_with("10:00,0.5,0,0\n10:01,2.5,0,0\n10:09,9.5,0,0\n10:10,4.0,0,0")
  expect tab.attribute(css(".lanes .curve"), "d")
    == "M0.0 95.0L0.0 95.0L100.0 75.0M900.0 5.0L900.0 5.0L1000.0 60.0"
}

test "dragging along the overview moves the rows, until it's let go" {
  tab = open_with(faulty_log())
  lanes = css(".lanes")
  minute = tab.bounding_box(lanes).width / 306.0
  tab.point_at(lanes, 2.0 * minute, 20.0)
  tab.pointer_down()
  expect is_row_in_view(tab, 3)
  expect (tab.attribute(css(".in-view"), "d") else "").starts_with("M0.0 ")
  tab.point_at(lanes, 200.0 * minute, 20.0)
  tab.pointer_up()
  tab.point_at(lanes, 2.0 * minute, 20.0)
  expect is_row_in_view(tab, 183)

  // Next goes on from where the drag ended.
  tab.click("Next")
  expect tab.is_visible("2 of 2")
}

test "the overview marks the warm limit and each day" {
  tab = open_with(sketch([rows(1440, degrees: "0.5"), rows(1441, degrees: "9.5")]))
  expect tab.attribute(css(".lanes .limit"), "d") == "M0 40.0H1000"
  expect tab.texts(css(".days span")) == ["Mon 4 Jan", "Tue 5 Jan"]

  (lanes, tuesday) = (tab.bounding_box(css(".lanes")), tab.bounding_box(css(".days :last-child")))
  expect (tuesday.x - lanes.x - lanes.width / 2.0).abs() < 1.0
}
