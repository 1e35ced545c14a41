// A stall is a chain of lulls with failed starts between them, and no run or unknown time.
import ../reading/log { Log }
import ./activity { Activity, is_activity_of }
import ./definitions { is_failed_start, is_idle, is_lull }
import ./limits { Limits }
import ./spans { Span, are_all, covers, is_known_after, touching }

// The failed starts in a stall, and the seconds for which the compressor was off after the last.
pub data Attempts { spikes: List<Span>, quiet_after: Int }

pub spec fn is_stall(log: Log, limits: Limits, span: Span) -> Bool {
  opaque

  is_idle(log, limits, span.first)
    and is_idle(log, limits, span.last)
    and every at in span.first..span.last {
      is_known_after(log, at, limits.longest_step)
        and (is_idle(log, limits, at) or is_failing_to_start(log, limits, at))
    }
}

pub spec fn is_failing_to_start(log: Log, limits: Limits, at: Int) -> Bool {
  opaque

  any span: Span {
    span.first <= at <= span.last and is_failed_start(log, limits, span)
  }
}

pub spec fn are_attempts_in(
  log: Log,
  limits: Limits,
  stall: Span,
  spikes: [Span],
  quiet_after: Int,
) -> Bool {
  opaque

  latest = spikes.last() else return false
  is_stall(log, limits, stall)
    and are_all(spikes, span => is_failed_start(log, limits, span) and span.overlaps(stall))
    and latest.last < stall.last < log.readings.size
    and every at in latest.last + 1..=stall.last { is_idle(log, limits, at) }
    and quiet_after == log.readings[stall.last].clock - log.readings[latest.last].clock
}

pub fn find_stalls(log: Log, limits: Limits, activity: Activity) -> List<Span> {
  proved require is_activity_of(log, limits, activity)
  claim every stall in result { is_stall(log, limits, stall) }

  var found = List<Span>()
  for spike in activity.failed_starts {
    around = with_its_lulls(log, limits, activity.lulls, spike)
    if found.last() is some(stall) and stall.overlaps(around) {
      joined = Span { first: stall.first, last: around.last }
      proof stalls_join(log, limits, stall, around, joined)
      found[found.size - 1] = joined
    } else {
      found.push(around)
    }
  }

  found
}

proof fn stalls_join(log: Log, limits: Limits, earlier: Span, later: Span, joined: Span) {
  require is_stall(log, limits, earlier)
    and is_stall(log, limits, later)
    and earlier.overlaps(later)
  require joined.first == earlier.first and joined.last == later.last
  claim is_stall(log, limits, joined)
}

fn with_its_lulls(log: Log, limits: Limits, lulls: [Span], spike: Span) -> Span {
  proved require are_all(lulls, span => is_lull(log, limits, span))
  proved require every at in 0..log.readings.size {
    if is_idle(log, limits, at) { covers(lulls, at) }
  }

  proved require is_failed_start(log, limits, spike)
  claim is_stall(log, limits, result)

  next = lulls.partition_point(lull => lull.first < spike.first)
  (before, after) = (lulls[next - 1], lulls[next])

  // A failed start has an idle row on each side, so these two lulls touch it.
  prove before.last + 1 == spike.first and after.first == spike.last + 1
  Span { first: before.first, last: after.last }
}

pub fn attempts_in(log: Log, limits: Limits, failed_starts: [Span], stall: Span) -> Attempts {
  proved require are_all(failed_starts, span => is_failed_start(log, limits, span))
  proved require is_stall(log, limits, stall)
  claim are_attempts_in(log, limits, stall, result.spikes, result.quiet_after)

  spikes = touching(failed_starts, stall)
  quiet = Span { first: spikes[spikes.size - 1].last, last: stall.last }
  Attempts { spikes, quiet_after: quiet.seconds_across(log) }
}
