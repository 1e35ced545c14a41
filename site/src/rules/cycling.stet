// Finds where the compressor keeps starting, and soon stops again.
import ../reading/log { Log }
import ./clock { is_stopped_clock }
import ./definitions {
  bursts_among, is_burst, is_cycling, is_in_burst, is_pause, is_rest, is_short_cycling,
  lasts_at_most,
}
import ./limits { Limits }
import ./spans {
  Span, are_all, are_in_order, is_known_after, is_logged_around, same_stretches, span_at, stretches,
  touching, unbroken_is_fully_logged,
}

pub fn find_short_cycling(
  log: Log,
  limits: Limits,
  stops: [Span],
  bursts: [Span],
  rests: [Span],
) -> List<Span> {
  proved require are_all(stops, stop => is_stopped_clock(log, stop))
  proved require are_all(bursts, span => is_burst(log, limits, span))
  proved require are_all(rests, span => is_rest(log, limits, span))
  claim are_all(result, span => is_short_cycling(log, limits, span))

  pauses = find_pauses(log, limits, stops, bursts, rests)
  chosen = List.filled_by(
    log.readings.size,
    at => span_at(bursts, at) is not none or span_at(pauses, at) is not none,
  )
  proof same_stretches(log, limits.longest_step, chosen, at => is_cycling(log, limits, at))
  stretches(log, limits.longest_step, chosen)
    .filter(span => count_bursts(log, limits, bursts, span) >= limits.fewest_bursts)
}

fn find_pauses(
  log: Log,
  limits: Limits,
  stops: [Span],
  bursts: [Span],
  rests: [Span],
) -> List<Span> {
  proved require are_all(stops, stop => is_stopped_clock(log, stop))
  proved require are_all(bursts, span => is_burst(log, limits, span))
  proved require are_all(rests, span => is_rest(log, limits, span))
  claim are_all(result, span => is_pause(log, limits, span))

  rests.filter(rest => joins_bursts(log, limits, stops, bursts, rest))
}

fn joins_bursts(log: Log, limits: Limits, stops: [Span], bursts: [Span], rest: Span) -> Bool {
  claim if are_all(stops, stop => is_stopped_clock(log, stop))
      and are_all(bursts, span => is_burst(log, limits, span))
      and is_rest(log, limits, rest) {
    result == is_pause(log, limits, rest)
  }

  span_at(bursts, Int(rest.first) - 1) is not none
    and span_at(bursts, rest.last + 1) is not none
    and is_brief(log, limits, stops, rest, limits.longest_pause)
}

pub fn is_brief(log: Log, limits: Limits, stops: [Span], span: Span, seconds: Int) -> Bool {
  claim if are_all(stops, stop => is_stopped_clock(log, stop)) {
    result == lasts_at_most(log, limits, span, seconds)
  }

  span.known_seconds(log, limits.longest_step) <= seconds and touching(stops, span).is_empty()
}

pub fn count_bursts(log: Log, limits: Limits, bursts: [Span], span: Span) -> Int {
  claim if are_all(bursts, burst => is_burst(log, limits, burst)) {
    result == bursts_among(log, limits, span.first, span.last + 1)
  }

  proof bursts_are_counted(log, limits, bursts, span.first, span.last + 1)
  begun_before(bursts, span.last + 1) - begun_before(bursts, span.first)
}

fn begun_before(bursts: [Span], at: Int) -> Int {
  claim 0 <= result <= bursts.size
  claim if are_in_order(bursts) {
    every index, burst in bursts { (index < result) == (burst.first < at) }
  }

  bursts.partition_point(burst => burst.first < at)
}

proof fn bursts_are_counted(log: Log, limits: Limits, bursts: [Span], from: Int, to: Int) {
  require 0 <= from <= to
  claim if are_all(bursts, burst => is_burst(log, limits, burst)) {
    bursts_among(log, limits, from, to) == begun_before(bursts, to) - begun_before(bursts, from)
  }

  decreases to

  if from < to and are_all(bursts, burst => is_burst(log, limits, burst)) {
    bursts_are_counted(log, limits, bursts, from, to - 1)
    (earlier, later) = (begun_before(bursts, to - 1), begun_before(bursts, to))
    prove if earlier < later { bursts[earlier].first == to - 1 }
  }
}

// No line is unreadable and no row is missing in it or beside it, and the clock never stops in it.
pub spec fn is_logged_and_timed(log: Log, limits: Limits, span: Span) -> Bool {
  opaque

  is_logged_around(log, span, limits.longest_step)
    and not any stop: Span { is_stopped_clock(log, stop) and stop.overlaps(span) }
}

pub proof fn short_cycling_is_all_known(log: Log, limits: Limits, span: Span) {
  require is_short_cycling(log, limits, span)
  claim is_logged_and_timed(log, limits, span)

  prove every at in span.first..=span.last { is_timed_at(log, limits, at) } by {
    cycling_row_is_known(log, limits, at)
  }

  unbroken_is_fully_logged(
    log,
    Span { first: span.first - 1, last: span.last + 1 },
    limits.longest_step,
  )
}

spec fn is_timed_at(log: Log, limits: Limits, at: Int) -> Bool {
  is_known_after(log, at - 1, limits.longest_step)
    and is_known_after(log, at, limits.longest_step)
    and not any stop: Span { is_stopped_clock(log, stop) and stop.has(at) }
}

proof fn cycling_row_is_known(log: Log, limits: Limits, at: Int) {
  require is_cycling(log, limits, at)
  claim is_timed_at(log, limits, at)

  prove every row: Int {
    if is_in_burst(log, limits, row) { is_timed_at(log, limits, row) }
  }
}
