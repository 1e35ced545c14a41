// A logger may change its rate, so each step is also compared with those around it.
import ./log { Reading }

const steady_count = 10

// The seconds from one reading to a later one.
pub type Step = Int where 0 < it <= 1 << 51

// For the step after each reading, the longest of ten steady steps just before or just after it. If
// both sides are steady, the faster one counts. Steps that don't move the clock on are passed over.
pub fn find_paces(readings: [Reading]) -> List<Step?> {
  claim result.size == readings.size

  var steps = List<Step>(), starts = List<Size>()
  for at in 1..readings.size {
    step = Step.of(readings[at].clock - readings[at - 1].clock) else continue
    steps.push(step)
    starts.push(at - 1)
  }

  var paces: List<Step?> = List.filled(readings.size, none)
  for at, start in starts {
    before = steps[max(at - steady_count, 0)..at]
    after = steps[at + 1..min(at + 1 + steady_count, steps.size)]
    paces[start] = [before, after].filter_map(longest_if_steady).min()
  }

  paces
}

fn longest_if_steady(steps: [Step]) -> Step? {
  (shortest, longest) = (try steps.min(), try steps.max())
  if steps.size == steady_count and longest < 2 * shortest { longest } else { none }
}
