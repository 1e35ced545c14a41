// Generated logs and thresholds, for tests. The thresholds are low, so that a short log can have
// every kind of finding.
import ../reading/log { Log }
import ../rules/limits { Amount, Dial, Limits }
import ../rules/spans { Span }
import ./examine { Examined, examine }
import ./sketch { Part, missing, rows, sketch }

pub table Power | watts: Int {
  idle          | 2
  off           | 0
  compressor    | 110
  heater        | 400
  surge         | 700
}

pub table Lasting | minutes: Int {
  instant         | 1
  brief           | 4
  middling        | 15
  long            | 31
}

pub data Rows { lasting: Lasting, power: Power, is_warm: Bool }

pub type Mishap = bad_row | silence | set_back | comment

pub type Step =
  | shut(Rows)
  | open(Rows)
  | failed_start(Lasting, Bool)
  | bursts(Bool)
  | mishap(Mishap)

// One dial may be at either end of its range, where it can cross another.
pub type Setting = low | least(Dial) | most(Dial)

pub data Visit { steps: [Step; 14], setting: Setting }

pub fn Visit.examine(self) -> Examined { examine(sketch(@parts()), moved: @dials()) }

pub fn Visit.parts(self) -> List<Part> { [Part.jump(1000)] + @steps.flat_map(parts_for) }

fn parts_for(step: Step) -> List<Part> {
  match step {
    :shut(stretch) => [stretch.part("shut")]
    :open(stretch) => [stretch.part("open")]
    :failed_start(lasting, is_warm) => {
      pause = Rows { lasting, power: :idle, is_warm }.part("shut")
      [pause, Rows { lasting: :instant, power: :surge, is_warm }.part("shut"), pause]
    }
    :bursts(is_warm) => {
      pause = Rows { lasting: :instant, power: :idle, is_warm }.part("shut")
      burst = Rows { lasting: :brief, power: :compressor, is_warm }.part("shut")
      [pause, burst, pause, burst, pause]
    }
    :mishap(:bad_row) => [:line("ERR")]
    :mishap(:silence) => [missing(7)]
    :mishap(:set_back) => [:jump(-60)]
    :mishap(:comment) => [:line("# Moved the probe.")]
  }
}

fn Rows.part(self, door: Str) -> Part {
  rows(@lasting.minutes, @power.watts, if @is_warm { "8" } else { "4" }, door)
}

const low_dials: List<(Dial, Amount)> = [
  (:lead, 5.0),
  (:recovery, 15.0),
  (:longest_opening, 15.0),
  (:long_run, 0.5),
  (:shortest_defrost, 4.0),
  (:longest_defrost, 15.0),
  (:defrost_interval, 2.0),
  (:shortest_cut, 4.0),
  (:fewest_bursts, 2.0),
]

pub fn Visit.dials(self) -> List<(Dial, Amount)> {
  match @setting {
    :low => low_dials
    :least(dial) => low_dials + [(dial, dial.least)]
    :most(dial) => low_dials + [(dial, dial.most)]
  }
}

// Whether a fault overlaps a spell, or ends shortly before it with no clock that goes back between.
// This is a slow model, so keep it apart from the code.
pub fn bears_on(log: Log, limits: Limits, fault: Span, warm: Span) -> Bool {
  if warm.first <= fault.last { return fault.first <= warm.last }
  clocks = log.readings[fault.last..warm.first + 1].map(reading => reading.clock)
  clocks == clocks.sorted() and clocks[clocks.size - 1] - clocks[0] <= limits.lead
}
