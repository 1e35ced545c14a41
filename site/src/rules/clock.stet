// Where the logger's clock stands still. Those rows are read, but may cover any length of time.
import ../reading/log { Log }
import ./spans { Span, are_all }

// Some loggers write a few extra rows, such as one for each change of the door.
pub const extra_rows = 3

// These are all of the readings in a row that have one time, and far more than usually do.
pub spec fn is_stopped_clock(log: Log, span: Span) -> Bool {
  opaque

  has_one_time(log, span) and span.last - span.first + 1 > 2 * log.usual_repeats + extra_rows
}

pub spec fn has_one_time(log: Log, span: Span) -> Bool {
  span.last < log.readings.size
    and not stands_still_after(log, span.first - 1)
    and not stands_still_after(log, span.last)
    and every at in span.first..span.last { stands_still_after(log, at) }
}

pub spec fn stands_still_after(log: Log, at: Int) -> Bool {
  0 <= at < log.readings.size - 1 and log.readings[at + 1].clock == log.readings[at].clock
}

pub fn find_stopped_clocks(log: Log) -> List<Span> {
  claim are_all(result, span => is_stopped_clock(log, span))

  group_by_time(log).filter(span => span.readings(log).size > 2 * log.usual_repeats + extra_rows)
}

fn group_by_time(log: Log) -> List<Span> {
  claim are_all(result, span => has_one_time(log, span))

  var groups = List<Span>(), first: Size = 0
  for at, reading in log.readings {
    invariant first <= at and not stands_still_after(log, first - 1)
    invariant every open in first..at { stands_still_after(log, open) }
    invariant are_all(groups, span => has_one_time(log, span) and span.last < first)

    if log.readings.get(at + 1)?.clock == reading.clock { continue }
    groups.push(Span { first, last: at })
    first = at + 1
  }

  groups
}
