// The thin trace that runs down the page. Each row draws its own slice, so they stay in line.
import ../reading/log { Log }
import ../rules/limits { Limits }
import ../rules/spans { is_known_after }

pub data Axes { coldest: Int, warmest: Int, most_watts: Int }
  where coldest < warmest and most_watts > 0

// The axes take in every reading, and the warm limit, with half a degree to spare.
pub fn Axes.new(log: Log, limits: Limits) -> Axes {
  var coldest = limits.warm, warmest = limits.warm, most_watts = max(limits.running, 1)
  for reading in log.readings {
    coldest = min(coldest, reading.temperature)
    warmest = max(warmest, reading.temperature)
    most_watts = max(most_watts, reading.watts)
  }

  Axes { coldest: coldest - 5, warmest: warmest + 5, most_watts }
}

pub fn Axes.percent_warm(self, tenths: Int) -> F64 {
  100.0 * F64(tenths - @coldest) / F64(@warmest - @coldest)
}

pub fn Axes.percent_power(self, watts: Int) -> F64 { 100.0 * F64(watts) / F64(@most_watts) }

// An SVG path, 100 wide and 2 high, that goes halfway to each neighbor unless that time is unknown.
pub fn slice(log: Log, limits: Limits, axes: Axes, at: Size) -> Text {
  here = axes.percent_warm(log.readings[at].temperature)
  middle = "{here.to_fixed(1)} 1"
  top = if is_known_after(log, Int(at) - 1, limits.longest_step) {
    "{halfway(log, axes, at - 1)} 0"
  } else {
    middle
  }

  bottom = if is_known_after(log, at, limits.longest_step) {
    "{halfway(log, axes, at)} 2"
  } else {
    middle
  }

  "M{top}L{middle}L{bottom}"
}

fn halfway(log: Log, axes: Axes, at: Size) -> Text {
  (here, next) = (log.readings[at].temperature, log.readings[at + 1].temperature)
  ((axes.percent_warm(here) + axes.percent_warm(next)) / 2.0).to_fixed(1)
}
