// Builds logs for tests. A log is a list of parts, and `sketch` writes it out.
import time
import ../rules/spans { Span }

pub type Part =
  // Rows that each have the time, and then these cells.
  | timed(count: Int, cells: Text)
  // Lines that only say ERR, each in a row's place.
  | junk(count: Int)
  // A line that takes no time, such as a heading or a comment.
  | line(Text)
  // The clock moves on, or back, with no row to show for it.
  | jump(minutes: Int)
  // The rows from here on are this far apart.
  | apart(minutes: Int)

pub fn rows(count: Int, watts: Int = 2, degrees: Str = "4.0", door: Str = "shut") -> Part {
  :timed(count, "{degrees},{watts},{door}")
}

// Unlike junk, these rows have their times.
pub fn garbled(count: Int) -> Part { :timed(count, "ERR,,") }

pub fn missing(minutes: Int) -> Part { :jump(minutes) }

// Unless a part says otherwise, the rows are a minute apart from midnight on Monday 2027-01-04.
pub fn sketch(parts: [Part]) -> Text {
  var lines = List<Text>(), minute = 0, step = 1
  for part in parts {
    match part {
      :timed(count, cells) => for _ in 0..count {
        lines.push("{stamp(minute)},{cells}")
        minute += step
      }
      :junk(count) => for _ in 0..count {
        lines.push("ERR")
        minute += step
      }
      :line(text) => lines.push(text)
      :jump(minutes) => minute += minutes
      :apart(minutes) => step = minutes
    }
  }

  lines.join("\n")
}

fn stamp(minute: Int) -> Text {
  date = time.Date.of(2027, 1, 4)?.plus_days(minute.floor_div(1440)) else panic("no such date")
  of_day = minute.floor_mod(1440)
  "{date} {(of_day / 60).zero_pad(2)}:{(of_day % 60).zero_pad(2)}"
}

expect [-1, 28 * 1440, 56 * 1440 + 65].map(stamp)
  == ["2027-01-03 23:59", "2027-02-01 00:00", "2027-03-01 01:05"]

pub fn ends(spans: [Span]) -> List<(Int, Int)> {
  spans.map(span => (Int(span.first), Int(span.last)))
}
