// Unreadable lines before the first reading, or after the last. They're unknown time, like a gap,
// but with a reading on only one side, nothing says how long they lasted.
import ../reading/log { Log }
import ./spans { LineRange }

pub type End = start | end

// Its lines run from the first unreadable one to the last. Notes among them aren't counted.
pub data UnreadableEnd { end: End, lines: LineRange, count: Size }

pub spec fn is_unreadable_end(log: Log, stretch: UnreadableEnd) -> Bool {
  opaque

  not log.readings.is_empty() and match stretch.end {
    :start => spans_unreadable(log, stretch, 0, log.readings[0].line)
    :end =>
      spans_unreadable(log, stretch, log.readings[log.readings.size - 1].line + 1, log.lines.size)
  }
}

// Whether it runs from the first unreadable one of these lines to the last, and counts them.
pub spec fn spans_unreadable(log: Log, stretch: UnreadableEnd, from: Int, to: Int) -> Bool {
  0 <= from <= stretch.lines.first <= stretch.lines.last < to <= log.lines.size
    and log.lines[stretch.lines.first].content is :unreadable(_)
    and log.lines[stretch.lines.last].content is :unreadable(_)
    and every line in from..to {
      log.lines[line].content is not :unreadable(_) or stretch.lines.has(line)
    }
    and stretch.count == log.lines[from..to].count(line => line.content is :unreadable(_))
}

pub fn find_unreadable_ends(log: Log) -> List<UnreadableEnd> {
  claim every stretch: UnreadableEnd { result.has(stretch) == is_unreadable_end(log, stretch) }
  claim log.readings.is_empty() or every line in 0..log.lines.size {
    log.lines[line].content is not :unreadable(_)
      or log.readings[0].line <= line <= log.readings[log.readings.size - 1].line
      or result.any(stretch => stretch.lines.has(line))
  }

  End.all.filter_map(end => unreadable_at(log, end))
}

pub fn unreadable_at(log: Log, end: End) -> UnreadableEnd? {
  match end {
    :start => unreadable_among(log, end, 0, (try log.readings.first()).line)
    :end => unreadable_among(log, end, (try log.readings.last()).line + 1, log.lines.size)
  }
}

fn unreadable_among(log: Log, end: End, from: Size, to: Size) -> UnreadableEnd? {
  claim if result is some(stretch) {
    stretch.end == end and spans_unreadable(log, stretch, from, to)
  }

  claim every line in from..to {
    log.lines[line].content is not :unreadable(_)
      or (result is some(stretch) and stretch.lines.has(line))
  }

  var first = from, last = from, count: Size = 0
  for line in from..to {
    if log.lines[line].content is not :unreadable(_) { continue }
    if count == 0 { first = line }
    last = line
    count += 1
  }

  if count == 0 {
    none
  } else {
    UnreadableEnd { end, lines: LineRange { first, last }, count }
  }
}
