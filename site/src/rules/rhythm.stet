// How long the machine runs and rests, and how often it defrosts. This only reads what was found,
// and no other rule reads it.
import ../reading/log { Log }
import ./activity { Activity, is_cut_off }
import ./limits { Limits }
import ./spans { Span, span_at }

// The lines of "Rhythm", in order.
pub table Beat     | label: Str {
  run              | "Runs"
  rest             | "Rests between runs"
  between_defrosts | "Defrost to defrost"
}

// The lengths are in seconds, and the span is the longest one's.
pub data Measure { usual: Int, longest: Int, span: Span }

pub fn measure(log: Log, limits: Limits, activity: Activity, beat: Beat) -> Measure? {
  summarize(log, limits, match beat {
    :run => inner_runs(log, activity)
    :rest => rests_between_runs(log, limits, activity)
    :between_defrosts => defrosts_to_defrosts(log, limits, activity.defrosts)
  })
}

fn inner_runs(log: Log, activity: Activity) -> List<Span> {
  activity.runs.filter(run => run.first > 0 and run.last + 1 < log.readings.size)
}

// Any other draw, a power cut or unknown time ends a rest, so one that reaches both runs has none.
fn rests_between_runs(log: Log, limits: Limits, activity: Activity) -> List<Span> {
  activity.rests.filter(
    rest => not is_cut_off(log, limits, rest)
      and span_at(activity.runs, Int(rest.first) - 1) is not none
      and span_at(activity.runs, rest.last + 1) is not none
  )
}

fn defrosts_to_defrosts(log: Log, limits: Limits, defrosts: [Span]) -> List<Span> {
  var spans = List<Span>()
  for at in 1..defrosts.size {
    (first, next) = (defrosts[at - 1].first, defrosts[at].first)

    // Unknown time could hide a defrost, and the two lengths would then pass for one.
    if Span { first, last: next }.is_unbroken(log, limits.longest_step) {
      spans.push(Span { first, last: next - 1 })
    }
  }

  spans
}

fn summarize(log: Log, limits: Limits, spans: [Span]) -> Measure? {
  lengths = spans.map(span => span.known_seconds(log, limits.longest_step))
  longest = try lengths.max()
  earliest = lengths.find(longest) else panic("the longest is one of the lengths")
  Measure { usual: lengths.sorted()[(lengths.size - 1) / 2], longest, span: spans[earliest] }
}
