// Tells a door that was used from one that was left open, and a defrost from a heater that's stuck
// on. Each lasts until a row shows that it's over, so a bad row in the night doesn't start it
// afresh. Only its known time counts.
import ../reading/log { Log }
import ./definitions {
  is_briefly_open, is_defrost, is_defrosting, is_defrosting_normally, is_door_open, is_heater_stuck,
  is_left_open, is_stuck_on, is_whole_heating, is_whole_opening,
}
import ./limits { Limits }
import ./spans { Span, are_all, are_in_order, covers, is_whole, span_at }

// Each list is in the order of the log.
pub data Openings { brief: List<Span>, overlong: List<Span> }
pub data Heatings { normal_defrosts: List<Span>, overlong: List<Span> }

pub spec fn are_openings_of(log: Log, limits: Limits, openings: Openings) -> Bool {
  are_in_order(openings.brief)
    and every at in 0..log.readings.size {
      covers(openings.brief, at) == is_briefly_open(log, limits, at)
    }
    and are_all(openings.overlong, span => is_left_open(log, limits, span))
    and every at in 0..log.readings.size {
      if is_door_open(log, at) {
        covers(openings.overlong, at) != is_briefly_open(log, limits, at)
      }
    }
}

pub spec fn are_heatings_of(log: Log, limits: Limits, heatings: Heatings) -> Bool {
  are_in_order(heatings.normal_defrosts)
    and every at in 0..log.readings.size {
      covers(heatings.normal_defrosts, at) == is_defrosting_normally(log, limits, at)
    }
    and are_all(heatings.overlong, span => is_stuck_on(log, limits, span))
}

pub fn classify_openings(log: Log, limits: Limits) -> Openings {
  claim are_openings_of(log, limits, result)

  (all, step) = (whole_openings(log), limits.longest_step)
  Openings {
    brief: all.filter(span => span.known_seconds(log, step) <= limits.longest_opening),
    overlong: all.filter(span => span.known_seconds(log, step) > limits.longest_opening),
  }
}

pub fn classify_heatings(log: Log, limits: Limits, defrosts: [Span]) -> Heatings {
  proved require are_all(defrosts, span => is_defrost(log, limits, span))
  claim are_heatings_of(log, limits, result)

  overlong = find_overlong_heatings(log, limits)
  proof defrosts_cover(log, limits, defrosts)
  prove every defrost in defrosts {
    every heating in overlong {
      if heating.overlaps(defrost) {
        heating.first <= defrost.first and defrost.last <= heating.last
      }
    }
  } by {
    defrost_is_within(log, limits, defrost, heating)
  }

  Heatings {
    normal_defrosts: defrosts.filter(span => span_at(overlong, span.first) is none),
    overlong,
  }
}

proof fn defrosts_cover(log: Log, limits: Limits, defrosts: [Span]) {
  require are_all(defrosts, span => is_defrost(log, limits, span))
  claim every at in 0..log.readings.size { covers(defrosts, at) == is_defrosting(log, limits, at) }
}

proof fn defrost_is_within(log: Log, limits: Limits, defrost: Span, heating: Span) {
  require is_defrost(log, limits, defrost) and is_whole_heating(log, limits, heating)
  claim if heating.overlaps(defrost) {
    heating.first <= defrost.first and defrost.last <= heating.last
  }
}

pub fn find_overlong_heatings(log: Log, limits: Limits) -> List<Span> {
  claim are_all(result, span => is_stuck_on(log, limits, span))
  claim every at in 0..log.readings.size { covers(result, at) == is_heater_stuck(log, limits, at) }

  whole_heatings(log, limits).filter(span => {
    // If the thresholds cross, a draw that's too short for a defrost still isn't the heater's.
    seconds = span.known_seconds(log, limits.longest_step)
    seconds > limits.longest_defrost and seconds >= limits.shortest_defrost
  })
}

fn whole_openings(log: Log) -> List<Span> {
  claim are_all(result, span => is_whole_opening(log, span))
  claim every at in 0..log.readings.size { covers(result, at) == is_door_open(log, at) }

  whole_spans(log.readings.map(reading => reading.is_door_open))
}

fn whole_heatings(log: Log, limits: Limits) -> List<Span> {
  claim are_all(result, span => is_whole_heating(log, limits, span))

  whole_spans(log.readings.map(reading => limits.fits_heater(reading.watts)))
}

// Groups the chosen readings into the longest spans, whatever unknown time is among them.
fn whole_spans(chosen: [Bool]) -> List<Span> {
  claim are_all(result, span => is_whole(span, at => chosen.get(at) == true))
  claim every at in 0..chosen.size { not chosen[at] or covers(result, at) }

  var spans = List<Span>(), first: Size = 0
  for at in 0..chosen.size {
    invariant first == at or (first < at < chosen.size and chosen[at])
    invariant every open in first..at { chosen[open] }
    invariant every done in 0..first { not chosen[done] or covers(spans, done) }

    if not chosen[at] {
      first = at + 1
    } else if at + 1 == chosen.size or not chosen[at + 1] {
      spans.push(Span { first, last: at })
      first = at + 1
    }
  }

  spans
}
