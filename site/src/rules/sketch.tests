// Builds small logs for tests, with a row for each minute from midnight.
import ./spans { Span }

pub data Part { minutes: Int, cells: Text? }

pub fn rows(minutes: Int, watts: Int = 2, degrees: Str = "4.0", door: Str = "shut") -> Part {
  Part { minutes, cells: "{degrees},{watts},{door}" }
}

pub fn garbled(minutes: Int) -> Part { Part { minutes, cells: "ERR,," } }

pub fn missing(minutes: Int) -> Part { Part { minutes, cells: none } }

pub fn sketch(parts: [Part]) -> Text {
  var lines = List<Text>(), minute = 0
  for part in parts {
    for _ in 0..part.minutes {
      date = "2027-01-{(4 + minute / 1440).zero_pad(2)}"
      time = "{(minute / 60 % 24).zero_pad(2)}:{(minute % 60).zero_pad(2)}"
      if part.cells is some(cells) { lines.push("{date} {time},{cells}") }
      minute += 1
    }
  }

  lines.join("\n")
}

pub fn ends(spans: [Span]) -> List<(Int, Int)> {
  spans.map(span => (Int(span.first), Int(span.last)))
}
