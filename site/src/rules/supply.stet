// Tells a power cut from a compressor that's resting.
import ../reading/log { Log }
import ./definitions {
  is_on_standby, is_overdue_defrost, is_power_cut, is_unpowered, length_of, shows_standby,
  time_in_cuts,
}
import ./limits { Limits, shortest_standby }
import ./spans {
  Span, are_all, is_fully_logged, known_time, same_stretches, seconds_after, span_at, stretches,
}

pub fn find_power_cuts(log: Log, limits: Limits) -> List<Span> {
  claim are_all(result, span => is_power_cut(log, limits, span))
  claim every span in result { is_fully_logged(log, span, limits.longest_step) }

  if not has_standby(log, limits) { return [] }
  chosen = log.readings.map(reading => reading.watts == 0)
  proof same_stretches(log, limits.longest_step, chosen, at => is_unpowered(log, at))
  stretches(log, limits.longest_step, chosen)
    .filter(span => span.known_seconds(log, limits.longest_step) >= limits.shortest_cut)
}

// How much of the time from a span's first reading to its last is in these cuts.
pub fn seconds_in_cuts(log: Log, limits: Limits, cuts: [Span], span: Span) -> Int {
  claim if are_all(cuts, cut => is_power_cut(log, limits, cut)) {
    result == time_in_cuts(log, limits, span.first, span.last)
  }

  var seconds = 0
  for at in span.first..span.last {
    if span_at(cuts, at) is not none { seconds += seconds_after(log, at, limits.longest_step) }
  }

  seconds
}

fn has_standby(log: Log, limits: Limits) -> Bool {
  claim result == shows_standby(log, limits)

  chosen =
    log.readings.map(reading => 1 <= reading.watts < limits.running and not reading.is_door_open)
  proof same_stretches(log, limits.longest_step, chosen, at => is_on_standby(log, limits, at))
  stretches(log, limits.longest_step, chosen)
    .any(span => span.known_seconds(log, limits.longest_step) >= shortest_standby)
}

// A sound heater isn't blamed for the time that it had no power.
pub proof fn cut_makes_no_defrost_overdue(log: Log, limits: Limits, overdue: Span, cut: Span) {
  require is_overdue_defrost(log, limits, overdue) and is_power_cut(log, limits, cut)
  require overdue.first <= cut.first and cut.last < overdue.last
  claim overdue.seconds_across(log) - length_of(log, limits, cut) > limits.defrost_interval

  prove every to in cut.first..overdue.last + 1 {
    time_in_cuts(log, limits, overdue.first, to)
      >= known_time(log, cut.first, min(to, cut.last + 1), limits.longest_step)
  }
}
