// A pasted log: its lines as they came, and the readings that were found in them.
import ./cells { Tenths, Watts }
import ./layout { Layout }
import ./lines { Line, is_read_from, read_lines, seconds_between }
import ./pace { Step, find_paces }
import ./stamps { Stamp, day, minute }

// The time on a row in seconds, with the midnights added if the log has no dates. The range is far
// wider than any date needs, and tells the prover that two times can always be subtracted.
pub type ClockTime = Int where -(1 << 50) <= it <= 1 << 50

pub data Reading {
  line: Size,
  clock: ClockTime,
  temperature: Tenths,
  watts: Watts,
  is_door_open: Bool,
  follows_unreadable: Bool,
}

// Other files can't change a Log, and nothing here changes one after it's made.
pub type Log {
  pub readonly text: Text,
  pub readonly lines: List<Line>,
  pub readonly readings: List<Reading>,
  // The median number of seconds from one reading to the next.
  pub readonly usual_step: Int,
  // How many readings in a row usually have one time. A fast logger writes many.
  pub readonly usual_repeats: Size,
  // For each reading, the logger's step around there, if that's steady.
  pub readonly paces: List<Step?>,
  pub readonly layout: Layout,
}
  claim @lines.map(line => line.text).join("\n") == @text
  claim every at, line in @lines {
    is_read_from(line.content, @text.split('\n').list(), at, @layout)
  }
  claim are_taken_from(@readings, @lines)
  claim are_timed_by(@readings, @lines)
  claim @paces.size == @readings.size

// The readings are all of the readable rows, in order, with those rows' values. Each one knows
// whether an unreadable line came between it and the one before.
pub spec fn are_taken_from(readings: [Reading], lines: [Line]) -> Bool {
  readings.size == lines.count(line => line.content is :row(_))
    and every reading in readings { is_on_its_line(reading, lines) }
    and every at in 1..readings.size { is_next(readings[at - 1], readings[at], lines) }
}

pub spec fn is_on_its_line(reading: Reading, lines: [Line]) -> Bool {
  reading.line < lines.size
    and lines[reading.line].content is :row(row)
    and row.temperature == reading.temperature
    and row.watts == reading.watts
    and row.is_door_open == reading.is_door_open
}

pub spec fn is_next(earlier: Reading, later: Reading, lines: [Line]) -> Bool {
  earlier.line < later.line < lines.size
    and every line in earlier.line + 1..later.line { lines[line].content is not :row(_) }
    and later.follows_unreadable
      == any line in earlier.line + 1..later.line { lines[line].content is :unreadable(_) }
}

// Each reading's clock is the time on its line.
pub spec fn are_timed_by(readings: [Reading], lines: [Line]) -> Bool {
  opaque

  every at, reading in readings {
    reading.line < lines.size
      and lines[reading.line].content is :row(row)
      and if at == 0 or row.stamp.has_date or is_dated(readings[at - 1], lines) {
        reading.clock == row.stamp.seconds
      } else {
        reading.clock == next_clock(readings[at - 1].clock, row.stamp.seconds)
      }
  }
}

pub spec fn is_dated(reading: Reading, lines: [Line]) -> Bool {
  reading.line < lines.size and lines[reading.line].content is :row(row) and row.stamp.has_date
}

// A time of day is on the same day as the clock before it, unless that's over half a day back.
pub spec fn next_clock(earlier: Int, time_of_day: Int) -> Int {
  same_day = earlier - earlier % day + time_of_day
  if same_day < earlier - day / 2 { same_day + day } else { same_day }
}

pub fn Log.new(text: Str, is_door_reversed: Bool = false) -> Log {
  claim result.text == text

  layout = Layout.guess(text.split('\n').list(), is_door_reversed: is_door_reversed)
  lines = read_lines(text, layout)
  readings = collect_readings(lines)
  Log {
    text,
    lines,
    readings,
    usual_step: median_step(readings),
    usual_repeats: median_repeats(readings),
    paces: find_paces(readings),
    layout,
  }
}

pub fn Log.has_date(self, at: Size) -> Bool {
  @lines[@readings[at].line].content is :row(row) and row.stamp.has_date
}

fn collect_readings(lines: [Line]) -> List<Reading> {
  claim are_taken_from(result, lines)
  claim are_timed_by(result, lines)

  var readings = List<Reading>()
  var latest = Stamp { seconds: 0, has_date: false }, clock = 0, follows_unreadable = false
  for line in 0..lines.size {
    invariant if latest.has_date {
      clock == latest.seconds
    } else {
      clock >= 0 and clock % day == latest.seconds
    }

    invariant if readings.last() is some(last) {
      last.clock == clock
        and last.line < line
        and lines[last.line].content is :row(last_row)
        and last_row.stamp == latest
    } else {
      clock == 0
    }

    match lines[line].content {
      :note => {}
      :unreadable(_) => follows_unreadable = true
      :row(row) => {
        // A date overrules the midnights that were counted without one.
        stamp = row.stamp
        clock = if stamp.has_date { stamp.seconds } else { clock + seconds_between(latest, stamp) }
        (temperature, watts, is_door_open) = (row.temperature, row.watts, row.is_door_open)
        readings.push(Reading { line, clock, temperature, watts, is_door_open, follows_unreadable })
        latest = stamp
        follows_unreadable = false
      }
    }
  }

  readings
}

fn median_step(readings: [Reading]) -> Int {
  var steps = List<Int>()
  for at in 1..readings.size {
    step = readings[at].clock - readings[at - 1].clock
    if step > 0 { steps.push(step) }
  }

  if steps.is_empty() { minute } else { steps.sorted()[(steps.size - 1) / 2] }
}

// The largest count is left out, so that a clock that's stopped throughout isn't its own measure.
fn median_repeats(readings: [Reading]) -> Size {
  var counts = List<Size>(), first: Size = 0
  for at, reading in readings {
    if readings.get(at + 1)?.clock == reading.clock { continue }
    counts.push(at + 1 - first)
    first = at + 1
  }

  if counts.size < 2 { 1 } else { counts.sorted()[(counts.size - 1) / 2] }
}
