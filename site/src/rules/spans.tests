import ../testing/sketch { ends, garbled, missing, rows, sketch }

const limit = StepLimit { seconds: 90, tenths_of_pace: 15 }

test "a stretch stops at missing rows, and at unreadable ones" {
  log = Log(sketch([rows(3), missing(1), rows(2), garbled(1), rows(4)]))
  chosen = [true, true, true, true, true, true, false, true, true]
  spans = stretches(log, limit, chosen)
  expect ends(spans) == [(0, 2), (3, 4), (5, 5), (7, 8)]
  expect spans.map(span => span.known_seconds(log, limit)) == [120, 60, 60, 60]
  expect ends(find_gaps(log, limit)) == [(2, 3), (4, 5)]
  expect span_at(spans, 4) == spans[1] and span_at(spans, 6) is none
}

test "an unreadable row is unknown time, however long a step may be" {
  log = Log(sketch([rows(2), garbled(1), rows(2)]))
  expect ends(find_gaps(log, StepLimit { ..limit, seconds: 9999 })) == [(1, 2)]
}

test "a clock that goes back is unknown time" {
  log = Log("01:58,4,2,0\n01:59,4,2,0\n01:00,4,2,0\n01:01,4,2,0")
  expect ends(find_gaps(log, limit)) == [(1, 2)]
}
