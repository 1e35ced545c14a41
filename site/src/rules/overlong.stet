// Finds where the door was left open, or the heater was stuck on. Each lasts until a row shows that
// it's over, so a bad row in the night doesn't start it afresh. Only its known time counts.
import ../reading/log { Log }
import ./definitions {
  is_briefly_open, is_door_open, is_heater_stuck, is_left_open, is_stuck_on, is_whole_heating,
  is_whole_opening,
}
import ./limits { Limits }
import ./spans { Span, are_all, covers, is_whole }

pub fn find_doors_left_open(log: Log, limits: Limits) -> List<Span> {
  claim are_all(result, span => is_left_open(log, limits, span))
  claim leave_brief_openings(log, limits, result)

  whole_openings(log)
    .filter(span => span.known_seconds(log, limits.longest_step) > limits.longest_opening)
}

// Whether the open readings outside these spans are just those of the brief openings.
pub spec fn leave_brief_openings(log: Log, limits: Limits, spans: [Span]) -> Bool {
  opaque

  every at in 0..log.readings.size {
    if is_door_open(log, at) { covers(spans, at) != is_briefly_open(log, limits, at) }
  }
}

pub fn find_stuck_heaters(log: Log, limits: Limits) -> List<Span> {
  claim are_all(result, span => is_stuck_on(log, limits, span))
  claim every at in 0..log.readings.size { covers(result, at) == is_heater_stuck(log, limits, at) }

  whole_heatings(log, limits).filter(span => {
    // If the thresholds cross, a draw that's too short for a defrost still isn't the heater's.
    seconds = span.known_seconds(log, limits.longest_step)
    seconds > limits.longest_defrost and seconds >= limits.shortest_defrost
  })
}

fn whole_openings(log: Log) -> List<Span> {
  claim are_all(result, span => is_whole_opening(log, span))
  claim every at in 0..log.readings.size { covers(result, at) == is_door_open(log, at) }

  whole_spans(log.readings.map(reading => reading.is_door_open))
}

fn whole_heatings(log: Log, limits: Limits) -> List<Span> {
  claim are_all(result, span => is_whole_heating(log, limits, span))

  whole_spans(log.readings.map(reading => limits.fits_heater(reading.watts)))
}

// Groups the chosen readings into the longest spans, whatever unknown time is among them.
fn whole_spans(chosen: [Bool]) -> List<Span> {
  claim are_all(result, span => is_whole(span, at => chosen.get(at) == true))
  claim every at in 0..chosen.size { not chosen[at] or covers(result, at) }

  var spans = List<Span>(), first: Size = 0
  for at in 0..chosen.size {
    invariant first == at or (first < at < chosen.size and chosen[at])
    invariant every open in first..at { chosen[open] }
    invariant every done in 0..first { not chosen[done] or covers(spans, done) }

    if not chosen[at] {
      first = at + 1
    } else if at + 1 == chosen.size or not chosen[at + 1] {
      spans.push(Span { first, last: at })
      first = at + 1
    }
  }

  spans
}
