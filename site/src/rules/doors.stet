// Tells a door that was used from one that was left open. An opening lasts until a row shows the
// door shut, so a bad row in the night doesn't start it afresh. Only its known time counts.
import ../reading/log { Log }
import ./limits { Limits }
import ./spans { Span, covers, known_time }

// Each list is in the order of the log.
pub data Openings { brief: List<Span>, overlong: List<Span> }

pub fn classify_openings(log: Log, limits: Limits) -> Openings {
  claim are_brief(log, limits, result.brief)

  var brief = List<Span>(), overlong = List<Span>()
  for span in whole_openings(log) {
    if span.known_seconds(log, limits.longest_step) <= limits.longest_opening {
      brief.push(span)
    } else {
      overlong.push(span)
    }
  }

  Openings { brief, overlong }
}

fn whole_openings(log: Log) -> List<Span> {
  claim every span in result { is_whole_opening(log, span) }

  var spans = List<Span>(), first: Size = 0
  for at in 0..log.readings.size {
    invariant first <= at and every open in first..at { log.readings[open].is_door_open }
    invariant first == 0
      or not log.readings[first - 1].is_door_open
      or (first == at and (at == log.readings.size or not log.readings[at].is_door_open))

    if not log.readings[at].is_door_open {
      first = at + 1
    } else if at + 1 == log.readings.size or not log.readings[at + 1].is_door_open {
      spans.push(Span { first, last: at })
    }
  }

  spans
}

pub spec fn are_brief(log: Log, limits: Limits, openings: [Span]) -> Bool {
  every at in 0..log.readings.size { not covers(openings, at) or is_briefly_open(log, limits, at) }
}

// Whether this reading is in an opening that keeps within the threshold, from end to end.
pub spec fn is_briefly_open(log: Log, limits: Limits, at: Int) -> Bool {
  any span: Span {
    span.has(at)
      and is_whole_opening(log, span)
      and known_time(log, span.first, span.last + 1, limits.longest_step) <= limits.longest_opening
  }
}

spec fn is_whole_opening(log: Log, span: Span) -> Bool {
  span.last < log.readings.size
    and every at in span.first..=span.last { log.readings[at].is_door_open }
    and (span.first == 0 or not log.readings[span.first - 1].is_door_open)
    and (span.last + 1 == log.readings.size or not log.readings[span.last + 1].is_door_open)
}
