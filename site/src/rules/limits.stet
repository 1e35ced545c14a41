// The thresholds, as the technician sets them and as the rules use them.
import json { Json }
import ../reading/log { Log }
import ../reading/stamps { hour, minute }
import ../reading/units { Scale }

// However slowly a logger writes, a longer silence than this is unknown time.
pub const longest_step_ever = 20 * minute

// A fridge that rests this long at 1 W or more isn't one that rests at 0 W.
pub const shortest_standby = 10 * minute

pub type Amount = Decimal(1)

pub table Dial         | start: Amount | least: Amount | most: Amount | step: Amount {
  warm_celsius         | 6.0           | -30.0         | 20.0         | 0.1
  warm_fahrenheit      | 43.0          | -22.0         | 68.0         | 0.1
  margin               | 0.3           | 0.0           | 5.0          | 0.1
  lead                 | 20.0          | 1.0           | 120.0        | 1.0
  recovery             | 45.0          | 1.0           | 240.0        | 1.0
  longest_opening      | 60.0          | 5.0           | 240.0        | 1.0
  running              | 50.0          | 5.0           | 1000.0       | 1.0
  long_run             | 3.0           | 0.5           | 24.0         | 0.1
  spike                | 300.0         | 20.0          | 4000.0       | 1.0
  longest_failed_start | 3.0           | 0.1           | 10.0         | 0.1
  heater_low           | 250.0         | 50.0          | 3000.0       | 1.0
  heater_high          | 600.0         | 50.0          | 4000.0       | 1.0
  shortest_defrost     | 10.0          | 2.0           | 60.0         | 1.0
  longest_defrost      | 60.0          | 10.0          | 240.0        | 1.0
  defrost_interval     | 14.0          | 2.0           | 96.0         | 0.1
  step_ratio           | 1.5           | 1.0           | 10.0         | 0.1
  shortest_cut         | 10.0          | 1.0           | 240.0        | 1.0
  fewest_bursts        | 5.0           | 2.0           | 50.0         | 1.0
  longest_burst        | 5.0           | 0.5           | 30.0         | 0.1
  longest_pause        | 10.0          | 1.0           | 60.0         | 1.0
}

pub fn Dial.warm(scale: Scale) -> Dial {
  match scale {
    :celsius => :warm_celsius
    :fahrenheit => :warm_fahrenheit
  }
}

// Only the dials that have been moved are kept, by name.
pub type Thresholds { moved: Map<Text, Amount> = Map() }
pub Thresholds is Json

pub fn Thresholds.new() -> Thresholds { Thresholds {} }

// What was saved may have been edited by hand, so the range is applied here.
pub fn Thresholds.get(self, dial: Dial) -> Amount {
  claim dial.least <= result <= dial.most

  min(max(@moved.get(dial.name) else dial.start, dial.least), dial.most)
}

pub fn Thresholds.set(edit self, dial: Dial, amount: Amount) { @moved[dial.name] = amount }

pub fn Thresholds.is_moved(self, dial: Dial) -> Bool { @get(dial) != dial.start }

// A step is a silence if it's over this many seconds, or over this many tenths of a steady pace
// beside it.
pub data StepLimit { seconds: Int, tenths_of_pace: u8 }

pub fn StepLimit.at_most(self, seconds: Int) -> StepLimit {
  StepLimit { ..self, seconds: min(@seconds, seconds) }
}

// The most seconds that may pass between this reading and the next.
pub fn StepLimit.after(self, log: Log, at: Int) -> Int {
  require 0 <= at < log.readings.size
  claim result <= @seconds
  claim if log.paces[at] is some(pace) { 10 * result <= @tenths_of_pace * pace }

  pace = log.paces[at] else return @seconds
  min(@seconds, @tenths_of_pace * pace / 10)
}

// Temperatures are in tenths of a degree, powers are in watts, and times are in seconds.
pub data Limits {
  scale: Scale,
  warm: Int,
  recovered: Int,
  lead: Int,
  recovery: Int,
  longest_opening: Int,
  running: Int,
  long_run: Int,
  spike: Int,
  longest_failed_start: Int,
  heater_low: Int,
  heater_high: Int,
  shortest_defrost: Int,
  longest_defrost: Int,
  defrost_interval: Int,
  shortest_cut: Int,
  fewest_bursts: Int,
  longest_burst: Int,
  longest_pause: Int,
  longest_step: StepLimit,
} where recovered <= warm and longest_step.seconds <= longest_step_ever

pub fn Limits.fits_heater(self, watts: Int) -> Bool {
  max(@running, @heater_low) <= watts <= @heater_high
}

// Openings and defrosts that come one after another excuse no more than one of each could.
pub fn Limits.longest_excused(self) -> Int { @longest_opening + @longest_defrost + @recovery }

pub fn Thresholds.limits(self, log: Log, scale: Scale) -> Limits {
  warm = @times(Dial.warm(scale), 10)
  Limits {
    scale,
    warm,
    recovered: warm - @times(:margin, 10),
    lead: @times(:lead, minute),
    recovery: @times(:recovery, minute),
    longest_opening: @times(:longest_opening, minute),
    running: @times(:running, 1),
    long_run: @times(:long_run, hour),
    spike: @times(:spike, 1),
    longest_failed_start: @times(:longest_failed_start, minute),
    heater_low: @times(:heater_low, 1),
    heater_high: @times(:heater_high, 1),
    shortest_defrost: @times(:shortest_defrost, minute),
    longest_defrost: @times(:longest_defrost, minute),
    defrost_interval: @times(:defrost_interval, hour),
    shortest_cut: @times(:shortest_cut, minute),
    // If he types 4.5, four bursts are too few.
    fewest_bursts: @times(:fewest_bursts, 10).ceil_div(10),
    longest_burst: @times(:longest_burst, minute),
    longest_pause: @times(:longest_pause, minute),
    longest_step: StepLimit {
      seconds: min(@times(:step_ratio, log.usual_step), longest_step_ever),
      tenths_of_pace: u8(@times(:step_ratio, 10)),
    },
  }
}

fn Thresholds.times(self, dial: Dial, factor: Int) -> Int { @get(dial).units * factor / 10 }
