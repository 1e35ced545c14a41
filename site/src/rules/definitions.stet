// What each kind of finding is, in terms of the rows and the thresholds alone. None of this runs.
// The code is proved to find just these, so keep the two apart, however alike they look.
import ../reading/log { Log }
import ./clock { is_stopped_clock }
import ./limits { Limits, shortest_standby }
import ./spans { Span, is_known_after, is_stretch, is_whole, known_time }

pub spec fn length_of(log: Log, limits: Limits, span: Span) -> Int {
  known_time(log, span.first, span.last + 1, limits.longest_step)
}

// Neither the compressor nor the heater is on.
pub spec fn is_idle(log: Log, limits: Limits, at: Int) -> Bool {
  0 <= at < log.readings.size and log.readings[at].watts < limits.running
}

// A lull is a rest, a power cut, or one after the other.
pub spec fn is_lull(log: Log, limits: Limits, span: Span) -> Bool {
  opaque

  is_stretch(log, span, limits.longest_step, at => is_idle(log, limits, at))
}

pub spec fn is_resting(log: Log, limits: Limits, at: Int) -> Bool {
  is_idle(log, limits, at) and not is_in_power_cut(log, limits, at)
}

pub spec fn is_rest(log: Log, limits: Limits, span: Span) -> Bool {
  opaque

  is_stretch(log, span, limits.longest_step, at => is_resting(log, limits, at))
}

pub spec fn is_unpowered(log: Log, at: Int) -> Bool {
  0 <= at < log.readings.size and log.readings[at].watts == 0
}

// An open door's lamp draws power even in a fridge that rests at 0 W.
pub spec fn is_on_standby(log: Log, limits: Limits, at: Int) -> Bool {
  is_idle(log, limits, at) and log.readings[at].watts >= 1 and not is_door_open(log, at)
}

pub spec fn shows_standby(log: Log, limits: Limits) -> Bool {
  opaque

  any span: Span {
    is_stretch(log, span, limits.longest_step, at => is_on_standby(log, limits, at))
      and length_of(log, limits, span) >= shortest_standby
  }
}

pub spec fn is_power_cut(log: Log, limits: Limits, span: Span) -> Bool {
  opaque

  shows_standby(log, limits)
    and is_stretch(log, span, limits.longest_step, at => is_unpowered(log, at))
    and length_of(log, limits, span) >= limits.shortest_cut
}

pub spec fn is_in_power_cut(log: Log, limits: Limits, at: Int) -> Bool {
  opaque

  any span: Span {
    span.first <= at <= span.last and is_power_cut(log, limits, span)
  }
}

pub proof fn rest_holds_no_cut(log: Log, limits: Limits, rest: Span, cut: Span) {
  require is_rest(log, limits, rest) and is_power_cut(log, limits, cut)
  claim not rest.overlaps(cut)

  // If they shared a row, this would be one.
  prove if rest.overlaps(cut) { is_in_power_cut(log, limits, max(rest.first, cut.first)) }
}

pub spec fn is_door_open(log: Log, at: Int) -> Bool {
  0 <= at < log.readings.size and log.readings[at].is_door_open
}

pub spec fn is_opening(log: Log, limits: Limits, span: Span) -> Bool {
  opaque

  is_stretch(log, span, limits.longest_step, at => is_door_open(log, at))
}

// An idle row isn't the heater's, even if the thresholds overlap.
pub spec fn is_at_heater_power(log: Log, limits: Limits, at: Int) -> Bool {
  0 <= at < log.readings.size
    and limits.heater_low <= log.readings[at].watts <= limits.heater_high
    and not is_idle(log, limits, at)
}

pub spec fn is_defrost(log: Log, limits: Limits, span: Span) -> Bool {
  opaque

  is_stretch(log, span, limits.longest_step, at => is_at_heater_power(log, limits, at))
    and length_of(log, limits, span) >= limits.shortest_defrost
}

// It's long enough for a defrost, or unknown time may hide the rest of one.
pub spec fn may_be_defrost(log: Log, limits: Limits, span: Span) -> Bool {
  opaque

  is_stretch(log, span, limits.longest_step, at => is_at_heater_power(log, limits, at))
    and (length_of(log, limits, span) >= limits.shortest_defrost
      or not has_known_ends(log, limits, span))
}

pub spec fn has_known_ends(log: Log, limits: Limits, span: Span) -> Bool {
  is_known_after(log, span.first - 1, limits.longest_step)
    and is_known_after(log, span.last, limits.longest_step)
}

pub spec fn may_be_defrosting(log: Log, limits: Limits, at: Int) -> Bool {
  opaque

  any span: Span {
    span.first <= at <= span.last and may_be_defrost(log, limits, span)
  }
}

// How much of the time from one reading to another is in power cuts.
pub spec fn time_in_cuts(log: Log, limits: Limits, from: Int, to: Int) -> Int {
  claim result >= 0
  decreases max(to, 0)

  if not (0 <= from < to) { return 0 }
  step = known_time(log, to - 1, to, limits.longest_step)
  time_in_cuts(log, limits, from, to - 1)
    + if is_in_power_cut(log, limits, to - 1) { step } else { 0 }
}

// Its rows are too close together for a defrost to fit between two of them.
pub spec fn is_overdue_defrost(log: Log, limits: Limits, span: Span) -> Bool {
  opaque

  step = limits.longest_step.at_most(limits.shortest_defrost)
  is_stretch(log, span, step, at => not may_be_defrosting(log, limits, at))
    and log.readings[span.last].clock
        - log.readings[span.first].clock
        - time_in_cuts(log, limits, span.first, span.last)
      > limits.defrost_interval
}

pub proof fn overdue_defrost_holds_none(log: Log, limits: Limits) {
  claim every overdue: Span {
    every defrost: Span {
      if is_overdue_defrost(log, limits, overdue) and is_defrost(log, limits, defrost) {
        not defrost.overlaps(overdue)
      }
    }
  } by {
    // If they shared a row, this would be one.
    prove if defrost.overlaps(overdue) {
      may_be_defrosting(log, limits, max(defrost.first, overdue.first))
    }
  }
}

// Power that isn't the heater's is the compressor's.
pub spec fn is_draw(log: Log, limits: Limits, span: Span) -> Bool {
  opaque

  is_stretch(
    log,
    span,
    limits.longest_step,
    at => not is_idle(log, limits, at) and not may_be_defrosting(log, limits, at),
  )
}

pub spec fn is_spike(log: Log, limits: Limits, span: Span) -> Bool {
  span.last < log.readings.size
    and (span.first == span.last or length_of(log, limits, span) <= limits.longest_failed_start)
    and any at in span.first..=span.last { log.readings[at].watts >= limits.spike }
}

pub spec fn is_failed_start(log: Log, limits: Limits, span: Span) -> Bool {
  opaque

  is_draw(log, limits, span)
    and is_spike(log, limits, span)
    and has_known_ends(log, limits, span)
    and is_idle(log, limits, span.first - 1)
    and is_idle(log, limits, span.last + 1)
}

pub spec fn is_run(log: Log, limits: Limits, span: Span) -> Bool {
  opaque

  is_draw(log, limits, span)
    and length_of(log, limits, span) > limits.longest_failed_start
    and not is_spike(log, limits, span)
}

// Any other use of power still gets a bracket.
pub spec fn is_unclear(log: Log, limits: Limits, span: Span) -> Bool {
  opaque

  (may_be_defrost(log, limits, span) and not is_defrost(log, limits, span))
    or (is_draw(log, limits, span)
      and not is_run(log, limits, span)
      and not is_failed_start(log, limits, span))
}

// Rows in which the clock stands still may have lasted any time, so they're never known to be
// short.
pub spec fn lasts_at_most(log: Log, limits: Limits, span: Span, seconds: Int) -> Bool {
  opaque

  length_of(log, limits, span) <= seconds
    and not any stop: Span { is_stopped_clock(log, stop) and stop.overlaps(span) }
}

pub spec fn is_burst(log: Log, limits: Limits, span: Span) -> Bool {
  opaque

  (is_run(log, limits, span) or is_unclear(log, limits, span))
    and lasts_at_most(log, limits, span, limits.longest_burst)
    and has_known_ends(log, limits, span)
    and is_idle(log, limits, span.first - 1)
    and is_idle(log, limits, span.last + 1)
}

pub spec fn is_in_burst(log: Log, limits: Limits, at: Int) -> Bool {
  opaque

  any span: Span {
    span.first <= at <= span.last and is_burst(log, limits, span)
  }
}

// A pause is a short rest that's all there is between two bursts.
pub spec fn is_pause(log: Log, limits: Limits, span: Span) -> Bool {
  opaque

  is_rest(log, limits, span)
    and lasts_at_most(log, limits, span, limits.longest_pause)
    and is_in_burst(log, limits, span.first - 1)
    and is_in_burst(log, limits, span.last + 1)
}

pub spec fn is_cycling(log: Log, limits: Limits, at: Int) -> Bool {
  opaque

  is_in_burst(log, limits, at) or any span: Span {
    span.first <= at <= span.last and is_pause(log, limits, span)
  }
}

// How many bursts begin from one reading to just before another.
pub spec fn bursts_among(log: Log, limits: Limits, from: Int, to: Int) -> Int {
  decreases max(to, 0)

  if not (0 <= from < to) { return 0 }
  begins = any span: Span { span.first == to - 1 and is_burst(log, limits, span) }
  bursts_among(log, limits, from, to - 1) + if begins { 1 } else { 0 }
}

pub spec fn is_short_cycling(log: Log, limits: Limits, span: Span) -> Bool {
  opaque

  is_stretch(log, span, limits.longest_step, at => is_cycling(log, limits, at))
    and bursts_among(log, limits, span.first, span.last + 1) >= limits.fewest_bursts
}

// Unlike an opening or a defrost, these two go on through unknown time.
pub spec fn is_whole_opening(log: Log, span: Span) -> Bool {
  opaque

  is_whole(span, at => is_door_open(log, at))
}

pub spec fn is_whole_heating(log: Log, limits: Limits, span: Span) -> Bool {
  opaque

  is_whole(span, at => is_at_heater_power(log, limits, at))
}

pub spec fn is_left_open(log: Log, limits: Limits, span: Span) -> Bool {
  is_whole_opening(log, span) and length_of(log, limits, span) > limits.longest_opening
}

// Whether this reading is in an opening that keeps within the threshold, from end to end.
pub spec fn is_briefly_open(log: Log, limits: Limits, at: Int) -> Bool {
  opaque

  any span: Span {
    span.first <= at <= span.last
      and is_whole_opening(log, span)
      and length_of(log, limits, span) <= limits.longest_opening
  }
}

pub spec fn is_stuck_on(log: Log, limits: Limits, span: Span) -> Bool {
  is_whole_heating(log, limits, span)
    and length_of(log, limits, span) > limits.longest_defrost
    and length_of(log, limits, span) >= limits.shortest_defrost
}

pub spec fn is_heater_stuck(log: Log, limits: Limits, at: Int) -> Bool {
  opaque

  any span: Span {
    span.first <= at <= span.last and is_stuck_on(log, limits, span)
  }
}

pub spec fn is_defrosting(log: Log, limits: Limits, at: Int) -> Bool {
  opaque

  any span: Span {
    span.first <= at <= span.last and is_defrost(log, limits, span)
  }
}

pub spec fn is_defrosting_normally(log: Log, limits: Limits, at: Int) -> Bool {
  is_defrosting(log, limits, at) and not is_heater_stuck(log, limits, at)
}

// The three things that "Rhythm" measures.
pub spec fn is_whole_run(log: Log, limits: Limits, span: Span) -> Bool {
  is_run(log, limits, span) and has_known_ends(log, limits, span)
}

pub spec fn is_rest_between_runs(log: Log, limits: Limits, span: Span) -> Bool {
  opaque

  is_rest(log, limits, span)
    and has_known_ends(log, limits, span)
    and any before: Span { is_run(log, limits, before) and before.has(span.first - 1) }
    and any after: Span { is_run(log, limits, after) and after.has(span.last + 1) }
}

pub spec fn is_defrost_to_defrost(log: Log, limits: Limits, span: Span) -> Bool {
  opaque

  begins_defrost(log, limits, span.first)
    and begins_defrost(log, limits, span.last + 1)
    and every at in span.first + 1..=span.last { not begins_defrost(log, limits, at) }
    and every at in span.first..=span.last { is_known_after(log, at, limits.longest_step) }
    and every at in span.first..=span.last { not is_in_power_cut(log, limits, at) }
}

pub spec fn begins_defrost(log: Log, limits: Limits, at: Int) -> Bool {
  opaque

  any span: Span { span.first == at and is_defrost(log, limits, span) }
}
