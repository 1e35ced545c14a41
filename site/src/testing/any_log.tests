// Generated logs and thresholds, for tests. The thresholds are low, so that a short log can have
// every kind of finding.
import ../reading/log { Log }
import ../rules/limits { Dial, Limits, Thresholds }
import ./sketch { stamp }

pub table Power | watts: Int {
  idle          | 2
  off           | 0
  compressor    | 110
  heater        | 400
  surge         | 700
}

pub table Lasting | minutes: Int {
  instant         | 1
  brief           | 4
  middling        | 15
  long            | 31
}

pub data Rows { lasting: Lasting, power: Power, is_warm: Bool }

pub type Mishap = bad_row | silence | set_back | comment

pub type Step =
  | shut(Rows)
  | open(Rows)
  | failed_start(Lasting, Bool)
  | bursts(Bool)
  | mishap(Mishap)

// One dial may be at either end of its range, where it can cross another.
pub type Setting = low | least(Dial) | most(Dial)

pub data Visit { steps: [Step; 14], setting: Setting }

pub fn Visit.log(self) -> Log {
  var lines = List<Text>(), minute = 1000
  for step in @steps {
    for cells in cells_for(step) {
      lines.push("{stamp(minute)},{cells}")
      minute += 1
    }

    :mishap(mishap) = step else continue
    match mishap {
      :bad_row => lines.push("ERR")
      :silence => minute += 7
      :set_back => minute -= 60
      :comment => lines.push("# Moved the probe.")
    }
  }

  Log(lines.join("\n"))
}

fn cells_for(step: Step) -> List<Text> {
  match step {
    :shut(rows) => rows.cells("shut")
    :open(rows) => rows.cells("open")
    :failed_start(lasting, is_warm) => {
      pause = Rows { lasting, power: :idle, is_warm }.cells("shut")
      pause + Rows { lasting: :instant, power: :surge, is_warm }.cells("shut") + pause
    }
    :bursts(is_warm) => {
      pause = Rows { lasting: :instant, power: :idle, is_warm }.cells("shut")
      burst = Rows { lasting: :brief, power: :compressor, is_warm }.cells("shut")
      pause + burst + pause + burst + pause
    }
    :mishap(_) => []
  }
}

fn Rows.cells(self, door: Str) -> List<Text> {
  List.filled(@lasting.minutes, "{if @is_warm { 8 } else { 4 }},{@power.watts},{door}")
}

pub fn Visit.limits(self, log: Log) -> Limits {
  var thresholds = Thresholds()
  thresholds.set(:lead, 5.0)
  thresholds.set(:recovery, 15.0)
  thresholds.set(:longest_opening, 15.0)
  thresholds.set(:long_run, 0.5)
  thresholds.set(:shortest_defrost, 4.0)
  thresholds.set(:longest_defrost, 15.0)
  thresholds.set(:defrost_interval, 2.0)
  thresholds.set(:shortest_cut, 4.0)
  thresholds.set(:fewest_bursts, 2.0)
  match @setting {
    :low => {}
    :least(dial) => thresholds.set(dial, dial.least)
    :most(dial) => thresholds.set(dial, dial.most)
  }

  thresholds.limits(log, :celsius)
}
