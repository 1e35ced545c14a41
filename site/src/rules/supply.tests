import ../testing/examine { examine }
import ../testing/sketch { ends, garbled, missing, rows, sketch }

fn cuts_in(text: Str) -> List<(Int, Int)> { ends(examine(text).activity.power_cuts) }

test "a cut is ten minutes at 0 W, to the nearest watt" {
  expect cuts_in(sketch([rows(10), rows(10, 0), rows(1), rows(9, 0), rows(1)])) == [(10, 19)]

  text = sketch([rows(10), rows(10, 777), rows(1)])
  expect cuts_in(text.replace("777", "0.4")) == [(10, 19)]
  expect cuts_in(text.replace("777", "0.5")).is_empty()
}

test "unknown time neither lengthens a cut, nor joins two" {
  hole = each(missing(30), garbled(1))
  expect cuts_in(sketch([rows(10), rows(10, 0), hole, rows(9, 0), rows(1)])).is_empty()
  expect cuts_in(sketch([rows(10), rows(11, 0), hole, rows(11, 0)])) == [(10, 20), (21, 31)]
}

test "a standby draw is ten unbroken minutes of rest at 1 W or more, even after the cut" {
  off = rows(20, 0)
  expect cuts_in(sketch([off, rows(11, each(1, 49))])) == [(0, 19)]
}

test "a lamp, a run or a broken rest is no standby draw" {
  off = rows(20, 0)
  expect cuts_in(sketch([rows(9), off])).is_empty()
  expect cuts_in(sketch([rows(30, 9, door: "open"), off])).is_empty()
  expect cuts_in(sketch([rows(30, 50), off])).is_empty()
  for between in [garbled(1), missing(5), rows(1, 0), rows(1, door: "open")] {
    expect cuts_in(sketch([rows(9), between, rows(9), off])).is_empty()
  }
}
