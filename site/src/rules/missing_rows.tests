// Unknown time in logs whose rate changes, compared with a slow reading of the rule.
import ../testing/examine { Examined, examine }
import ./limits { Amount, Dial }

table Pace | seconds: Int {
  fast     | 60
  late     | 90
  later    | 91
  lagging  | 119
  halved   | 120
  slow     | 600
  slower   | 900
  silent   | 1300
  still    | 0
  set_back | -3600
}

table Length | steps: Int {
  one        | 1
  five       | 5
  nine       | 9
  ten        | 10
  many       | 25
}

type Ratio = Int where 10 <= it <= 30

fn text_of(parts: [(Pace, Length)]) -> Text {
  var clock = 1_799_071_500, text = "{clock},4,2,0"
  for (pace, length) in parts {
    for _ in 0..length.steps {
      clock += pace.seconds
      text.add("\n{clock},4,2,0")
    }
  }

  text
}

fn breaks_from(nearest_first: [Int], step: Int, tenths: Int) -> Bool {
  forward = nearest_first.filter(other => other > 0)
  if forward.size < 10 { return false }

  ten = forward[..10]
  ten.all(one => 10 * step > tenths * one and ten.all(other => one < 2 * other))
}

test "at any mix of rates, just the silences are unknown, and no rest or overdue defrost has one" (
  parts: [(Pace, Length); 8],
  ratio: Ratio?,
  is_mostly_slow: Bool,
) {
  text = text_of(List.filled(if is_mostly_slow { 4 } else { 0 }, (Pace.slow, Length.many)) + parts)
  var moved = List<(Dial, Amount)>()
  if ratio is some(chosen) { moved.push((:step_ratio, Amount.units(chosen))) }
  Examined { log, activity: found, .. } = examine(text, moved: moved)

  (readings, tenths) = (log.readings, ratio else 15)
  steps = List.filled_by(readings.size - 1, at => readings[at + 1].clock - readings[at].clock)
  for at, step in steps {
    is_unknown = readings[at + 1].follows_unreadable
      or not (0 <= step <= 20 * 60)
      or 10 * step > tenths * log.usual_step
      or breaks_from(steps[..at].reversed(), step, tenths)
      or breaks_from(steps[at + 1..], step, tenths)

    expect found.gaps.any(gap => gap.first == at) == is_unknown
    expect found.rests.any(rest => rest.first <= at < rest.last) != is_unknown
    expect not (is_unknown and found.overdue_defrosts.any(span => span.first <= at < span.last))
  }
}
