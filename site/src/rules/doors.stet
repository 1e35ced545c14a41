// Tells a door that was used from one that was left open. An opening lasts until a row shows the
// door shut, so a bad row in the night doesn't start it afresh. Only its known time counts.
import ../reading/log { Log }
import ./limits { Limits }
import ./spans { Span, known_time }

// Whether this reading is in an opening that keeps within the threshold, from end to end.
pub spec fn is_briefly_open(log: Log, limits: Limits, at: Int) -> Bool {
  any span: Span {
    span.has(at)
      and is_whole_opening(log, span)
      and known_time(log, span.first, span.last + 1, limits.longest_step) <= limits.longest_opening
  }
}

spec fn is_whole_opening(log: Log, span: Span) -> Bool {
  span.last < log.readings.size
    and every at in span.first..=span.last { log.readings[at].is_door_open }
    and (span.first == 0 or not log.readings[span.first - 1].is_door_open)
    and (span.last + 1 == log.readings.size or not log.readings[span.last + 1].is_door_open)
}
