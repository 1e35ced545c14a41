// How long the machine runs and rests, and how often it defrosts. This only reads what was found,
// and no other rule reads it.
import ../reading/log { Log }
import ./activity { Activity, is_activity_of, is_cut_off }
import ./definitions {
  is_defrost, is_defrost_to_defrost, is_failed_start, is_idle, is_in_power_cut, is_power_cut,
  is_rest, is_rest_between_runs, is_run, is_unclear, is_whole_run, length_of, may_be_defrosting,
}
import ./limits { Limits }
import ./spans {
  Span, are_all, are_in_order, is_fully_logged, is_logged_around, span_at, touching,
  unbroken_is_fully_logged,
}

// The lines of "Rhythm", in order.
pub table Beat     | label: Str {
  run              | "Runs"
  rest             | "Rests between runs"
  between_defrosts | "Defrost to defrost"
}

// The lengths are in seconds, and the span is the longest one's.
pub data Measure { usual: Int, longest: Int, span: Span }

pub spec fn is_counted(log: Log, limits: Limits, beat: Beat, span: Span) -> Bool {
  match beat {
    :run => is_whole_run(log, limits, span)
    :rest => is_rest_between_runs(log, limits, span)
    :between_defrosts => is_defrost_to_defrost(log, limits, span)
  }
}

// Whether these are the middle length and the earliest of the longest.
pub spec fn sums_up(log: Log, limits: Limits, found: Measure, spans: [Span]) -> Bool {
  opaque

  lengths = spans.map(span => length_of(log, limits, span))
  spans.has(found.span)
    and found.longest == length_of(log, limits, found.span)
    and every span in spans {
      length_of(log, limits, span) < found.longest
        or (length_of(log, limits, span) == found.longest and span.first >= found.span.first)
    }
    and 2 * lengths.count(length => length < found.usual) < spans.size
    and 2 * lengths.count(length => length <= found.usual) >= spans.size
}

pub fn measure(log: Log, limits: Limits, activity: Activity, beat: Beat) -> Measure? {
  claim if result is some(found) {
    found.usual <= found.longest and found.longest == length_of(log, limits, found.span)
  }

  claim if is_activity_of(log, limits, activity) {
    spans = find_counted(log, limits, activity, beat)
    are_all(spans, span => is_counted(log, limits, beat, span))
      and if result is some(found) { sums_up(log, limits, found, spans) } else { spans.is_empty() }
  }

  summarize(log, limits, find_counted(log, limits, activity, beat))
}

fn find_counted(log: Log, limits: Limits, activity: Activity, beat: Beat) -> List<Span> {
  claim if is_activity_of(log, limits, activity) {
    are_all(result, span => is_counted(log, limits, beat, span))
  }

  match beat {
    :run => activity.runs.filter(run => not is_cut_off(log, limits, run))
    :rest => rests_between_runs(log, limits, activity)
    :between_defrosts => defrosts_to_defrosts(log, limits, activity.defrosts, activity.power_cuts)
  }
}

// Unknown time never passes for part of a run, a rest or a wait, up to the row that ends it.
pub proof fn no_unknown_time_is_counted(log: Log, limits: Limits, beat: Beat, span: Span) {
  require is_counted(log, limits, beat, span)
  claim is_fully_logged(log, Span { ..span, last: span.last + 1 }, limits.longest_step)

  unbroken_is_fully_logged(log, Span { ..span, last: span.last + 1 }, limits.longest_step)
}

// Nor does a power cut or any draw pass for a rest.
pub proof fn only_rest_is_counted(log: Log, limits: Limits, rest: Span, other: Span) {
  require is_counted(log, limits, :rest, rest)
  require is_power_cut(log, limits, other)
    or is_defrost(log, limits, other)
    or is_failed_start(log, limits, other)
    or is_unclear(log, limits, other)
  claim not rest.overlaps(other)
}

// A defrost timer may stop with the power, so no wait for a defrost has a cut in it.
pub proof fn no_cut_is_waited_through(log: Log, limits: Limits, wait: Span, cut: Span) {
  require is_counted(log, limits, :between_defrosts, wait) and is_power_cut(log, limits, cut)
  claim not wait.overlaps(cut)

  // If they shared a row, this would be one.
  prove if wait.overlaps(cut) { is_in_power_cut(log, limits, max(wait.first, cut.first)) }
}

// Every run that's measured was seen to start and to stop. It's fully logged from the row before it
// to the row after, and each of those is idle or may be the heater's.
pub proof fn only_whole_runs_are_counted(log: Log, limits: Limits, run: Span) {
  require is_counted(log, limits, :run, run)
  claim is_logged_around(log, run, limits.longest_step)
  claim is_idle(log, limits, run.first - 1) or may_be_defrosting(log, limits, run.first - 1)
  claim is_idle(log, limits, run.last + 1) or may_be_defrosting(log, limits, run.last + 1)

  unbroken_is_fully_logged(
    log,
    Span { first: run.first - 1, last: run.last + 1 },
    limits.longest_step,
  )
}

// Any other draw, a power cut or unknown time ends a rest, so one that reaches both runs has none.
fn rests_between_runs(log: Log, limits: Limits, activity: Activity) -> List<Span> {
  claim if is_activity_of(log, limits, activity) {
    are_all(result, span => is_rest_between_runs(log, limits, span))
  }

  activity.rests.filter(rest => joins_runs(log, limits, activity.runs, rest))
}

fn joins_runs(log: Log, limits: Limits, runs: [Span], rest: Span) -> Bool {
  claim if are_all(runs, span => is_run(log, limits, span)) and is_rest(log, limits, rest) {
    result == is_rest_between_runs(log, limits, rest)
  }

  not is_cut_off(log, limits, rest)
    and span_at(runs, Int(rest.first) - 1) is not none
    and span_at(runs, rest.last + 1) is not none
}

fn defrosts_to_defrosts(log: Log, limits: Limits, defrosts: [Span], cuts: [Span]) -> List<Span> {
  spec are_found = are_all(defrosts, span => is_defrost(log, limits, span))
    and are_all(cuts, span => is_power_cut(log, limits, span))
  claim if are_found {
    are_all(result, span => is_defrost_to_defrost(log, limits, span))
  }

  var spans = List<Span>()
  for at in 1..defrosts.size {
    invariant if are_found {
      are_all(
        spans,
        span => is_defrost_to_defrost(log, limits, span) and span.last < defrosts[at - 1].first,
      )
    }

    (first, next) = (defrosts[at - 1].first, defrosts[at].first)

    // Unknown time could hide a defrost, and the two lengths would then pass for one.
    if Span { first, last: next }.is_unbroken(log, limits.longest_step) {
      wait = Span { first, last: next - 1 }
      if not has_cut(log, limits, cuts, wait) { spans.push(wait) }
    }
  }

  spans
}

fn has_cut(log: Log, limits: Limits, cuts: [Span], wait: Span) -> Bool {
  claim if are_all(cuts, span => is_power_cut(log, limits, span)) {
    result == any at in wait.first..=wait.last { is_in_power_cut(log, limits, at) }
  }

  not touching(cuts, wait).is_empty()
}

fn summarize(log: Log, limits: Limits, spans: [Span]) -> Measure? {
  claim (result is none) == spans.is_empty()
  claim if result is some(found) {
    found.usual <= found.longest and found.longest == length_of(log, limits, found.span)
  }

  claim if result is some(found) and are_in_order(spans) { sums_up(log, limits, found, spans) }

  lengths = spans.map(span => span.known_seconds(log, limits.longest_step))
  longest = try lengths.max()
  earliest = lengths.find(longest) else panic("the longest is one of the lengths")
  Measure { usual: middle_of(lengths), longest, span: spans[earliest] }
}

fn middle_of(lengths: [Int]) -> Int {
  require not lengths.is_empty()
  claim lengths.has(result)
  claim 2 * lengths.count(length => length < result) < lengths.size
  claim 2 * lengths.count(length => length <= result) >= lengths.size

  (sorted, middle) = (lengths.sorted(), (lengths.size - 1) / 2)

  // No length up to the middle one is longer than it.
  prove sorted[..middle + 1].count(length => length <= sorted[middle]) == middle + 1
  sorted[middle]
}
