import ../testing/examine { Examined, examine }
import ../testing/sketch { Part, ends, garbled, missing, rows, sketch }

fn activity_of(parts: [Part]) -> Activity { examine(sketch(parts)).activity }

test "a surge that settles is a run, and one that drops out is a failed start" {
  found = activity_of([
    rows(5),
    rows(1, watts: 700),
    rows(5),
    rows(1, watts: 500),
    rows(10, watts: 110),
    rows(5),
  ])
  expect ends(found.failed_starts) == [(5, 5)]
  expect ends(found.runs) == [(11, 21)]
  expect ends(found.rests) == [(0, 4), (6, 10), (22, 26)]
  expect found.defrosts.is_empty() and found.unclear.is_empty()
}

test "a failed start is at most 3 minutes long, and at least 300 W" {
  found = activity_of([
    rows(1),
    rows(3, watts: 300),
    rows(1),
    rows(4, watts: 300),
    rows(1),
    rows(3, watts: 299),
    rows(1),
  ])
  expect ends(found.failed_starts) == [(1, 3)]
  expect ends(found.runs) == [(5, 8)] and ends(found.unclear) == [(10, 12)]
}

test "a defrost is ten minutes at the heater's power, even straight after a run" {
  found = activity_of([
    rows(1),
    rows(9, watts: 400),
    rows(1),
    rows(9, watts: 110),
    rows(10, watts: 400),
    rows(1),
  ])
  expect ends(found.runs) == [(1, 9), (11, 19)] and ends(found.defrosts) == [(20, 29)]
}

test "a spike next to unknown time isn't a failed start, since a run may be hidden there" {
  hole = each(missing(20), garbled(1))
  found = activity_of([rows(5), rows(1, watts: 700), hole, rows(5), rows(1, watts: 700)])
  expect found.failed_starts.is_empty() and ends(found.unclear) == [(5, 5), (11, 11)]
}

test "unknown time is no part of a rest" {
  hole = each(missing(1), missing(300), garbled(1))
  expect ends(activity_of([rows(5), hole, rows(5)]).rests) == [(0, 4), (5, 9)]
}

test "a defrost is overdue after more than 14 hours without one" {
  expect activity_of([rows(841)]).overdue_defrosts.is_empty()
  expect ends(activity_of([rows(10, watts: 400), rows(842)]).overdue_defrosts) == [(10, 851)]
}

type Minutes = Int where 0 <= it <= 30

test "those 14 hours leave out each power cut, and no other rows at 0 W" (
  outages: [Minutes; 3],
  is_overdue: Bool,
) {
  set_time_limit(120s)
  [first, middle, last] = outages
  uncut = outages.filter(minutes => minutes < 10).sum()
  powered = 840 - uncut + if is_overdue { 1 } else { 0 }

  // The last row only ends the time before it.
  found = activity_of([
    rows(first, 0),
    rows(400),
    rows(middle, 0),
    rows(powered - 400),
    rows(last, 0),
    rows(1),
  ])
  expect ends(found.overdue_defrosts)
    == if is_overdue { [(0, powered + outages.sum())] } else { [] }
}

test "a defrost isn't called overdue if unknown time could hide it" {
  hole = each(missing(30), garbled(30))
  expect activity_of([rows(600), hole, rows(600)]).overdue_defrosts.is_empty()
  expect activity_of([rows(840), rows(5, watts: 400), hole, rows(1)]).overdue_defrosts.is_empty()
}

test "a slow logger can show a failed start, but not that a defrost is overdue" {
  found = activity_of([:apart(15), rows(2), rows(1, watts: 700), rows(80)])
  expect ends(found.failed_starts) == [(2, 2)]
  expect found.gaps.is_empty() and found.overdue_defrosts.is_empty()
}

test "each reading is in exactly one kind of activity" (steps: List<(u8, u8)>) {
  text = sketch(steps.map(((length, kind)) => match kind % 7 {
    5 => missing(length % 15)
    6 => garbled(length % 15)
    else => rows(length % 15, watts: [2, 110, 400, 700, 0][kind % 7])
  }))

  Examined { log, activity: found, .. } = examine(text)
  spans = found.runs
    + found.failed_starts
    + found.defrosts
    + found.unclear
    + found.rests
    + found.power_cuts
  for at in 0..log.readings.size { expect spans.count(span => span.has(at)) == 1 }
}
