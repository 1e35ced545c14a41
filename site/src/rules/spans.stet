// Stretches of readings, and the unknown time between them. What `stretches` finds never reaches
// across unknown time. The spans that may are found in overlong.stet, clock.stet and spells.stet.
import ../reading/log { Log, Reading }
import ./limits { StepLimit }

// The positions of a first and a last reading, both included.
pub data Span { first: Size, last: Size } where first <= last

pub fn Span.only(at: Size) -> Span { Span { first: at, last: at } }

pub fn Span.has(self, at: Int) -> Bool { @first <= at <= @last }

pub fn Span.overlaps(self, other: Span) -> Bool {
  claim result == any at in @first..=@last { other.first <= at <= other.last }

  // The later of their first readings is one that they share.
  prove if @first <= other.last and other.first <= @last { other.has(max(@first, other.first)) }
  @first <= other.last and other.first <= @last
}

pub fn Span.readings(self, log: Log) -> [Reading] { log.readings[@first..@last + 1] }

// A first and a last line of the text, both included. Unlike a Span, it needs no readings.
pub data LineRange { first: Size, last: Size }

pub fn LineRange.has(self, line: Int) -> Bool { @first <= line <= @last }

pub fn Span.lines(self, log: Log) -> LineRange {
  claim every line: Int {
    result.has(line) == (log.readings[@first].line <= line <= log.readings[@last].line)
  }

  LineRange { first: log.readings[@first].line, last: log.readings[@last].line }
}

pub fn Span.peak_watts(self, log: Log) -> Int {
  @readings(log).map(reading => reading.watts).max() else panic("a span is never empty")
}

pub fn Span.mean_watts(self, log: Log) -> Int {
  @readings(log).sum(reading => Int(reading.watts)) / @readings(log).size
}

// The time from the first reading to the last, whether or not all of it is known.
pub fn Span.seconds_across(self, log: Log) -> Int {
  log.readings[@last].clock - log.readings[@first].clock
}

// Whether the log says what happened between this reading and the next. It doesn't if they're too
// far apart, if the clock went back, or if there's an unreadable line between them.
pub fn is_known_after(log: Log, at: Int, longest_step: StepLimit) -> Bool {
  if at < 0 or at >= log.readings.size - 1 { return false }
  next = log.readings[at + 1]
  not next.follows_unreadable
    and 0 <= next.clock - log.readings[at].clock <= longest_step.after(log, at)
}

pub fn Span.is_unbroken(self, log: Log, longest_step: StepLimit) -> Bool {
  claim result == every at in @first..@last { is_known_after(log, at, longest_step) }

  for at in @first..@last {
    if not is_known_after(log, at, longest_step) { return false }
  }

  true
}

// The same idea in the technician's terms: no line here is unreadable, and no rows are missing.
pub spec fn is_fully_logged(log: Log, span: Span, longest_step: StepLimit) -> Bool {
  span.last < log.readings.size
    and every line in log.readings[span.first].line..=log.readings[span.last].line {
      log.lines[line].content is not :unreadable(_)
    }
    and every at in span.first..span.last {
      0 <= log.readings[at + 1].clock - log.readings[at].clock <= longest_step.after(log, at)
    }
}

pub spec fn is_logged_around(log: Log, span: Span, longest_step: StepLimit) -> Bool {
  opaque

  span.first > 0
    and span.last + 1 < log.readings.size
    and is_fully_logged(log, Span { first: span.first - 1, last: span.last + 1 }, longest_step)
}

pub proof fn unbroken_is_fully_logged(log: Log, span: Span, longest_step: StepLimit) {
  require span.last < log.readings.size and span.is_unbroken(log, longest_step)
  claim is_fully_logged(log, span, longest_step)
  decreases span.last

  if span.first < span.last {
    unbroken_is_fully_logged(log, Span { first: span.first, last: span.last - 1 }, longest_step)
  }
}

pub proof fn fully_logged_is_unbroken(log: Log, span: Span, longest_step: StepLimit) {
  require span.last < log.readings.size
  claim log.readings[span.first].line <= log.readings[span.last].line
  claim if is_fully_logged(log, span, longest_step) { span.is_unbroken(log, longest_step) }
  decreases span.last

  if span.first < span.last {
    fully_logged_is_unbroken(log, Span { first: span.first, last: span.last - 1 }, longest_step)
  }
}

// A reading stands for the time until the next one, if that time is known.
pub fn seconds_after(log: Log, at: Size, longest_step: StepLimit) -> Int {
  if is_known_after(log, at, longest_step) {
    log.readings[at + 1].clock - log.readings[at].clock
  } else {
    0
  }
}

pub fn Span.known_seconds(self, log: Log, longest_step: StepLimit) -> Int {
  claim result == known_time(log, @first, @last + 1, longest_step)

  var seconds = 0
  for at in @first..@last + 1 { seconds += seconds_after(log, at, longest_step) }
  seconds
}

// The time by the clock from one reading to another, leaving out each step that's unknown.
pub spec fn known_time(log: Log, from: Int, to: Int, longest_step: StepLimit) -> Int {
  claim result >= 0
  decreases max(to, 0)

  if not (0 <= from < to) { return 0 }
  is_known = to < log.readings.size and is_known_after(log, to - 1, longest_step)
  step = if is_known { log.readings[to].clock - log.readings[to - 1].clock } else { 0 }
  known_time(log, from, to - 1, longest_step) + step
}

// Whether two neighboring readings have an unreadable line between them, a clock that goes back, or
// too long a silence.
pub spec fn is_gap(log: Log, span: Span, longest_step: StepLimit) -> Bool {
  opaque

  if not (span.first + 1 == span.last < log.readings.size) { return false }
  (earlier, later) = (log.readings[span.first], log.readings[span.last])
  later.clock < earlier.clock
    or later.clock > earlier.clock + longest_step.after(log, span.first)
    or any line in earlier.line + 1..later.line { log.lines[line].content is :unreadable(_) }
}

// Each gap is given as the readings on either side of it.
pub fn find_gaps(log: Log, longest_step: StepLimit) -> List<Span> {
  claim every span: Span { result.has(span) == is_gap(log, span, longest_step) }
  claim never_go_back(result)
  claim every gap in result {
    gap.first + 1 == gap.last < log.readings.size
      and not is_known_after(log, gap.first, longest_step)
  }

  claim every at in 1..log.readings.size {
    is_known_after(log, at - 1, longest_step) or result.any(gap => gap.last == at)
  }

  claim log.readings.is_empty() or covers_unreadable(log, result, log.readings.size - 1)

  var gaps = List<Span>()
  for at in 1..log.readings.size {
    if not is_known_after(log, at - 1, longest_step) { gaps.push(Span { first: at - 1, last: at }) }
  }

  gaps
}

// Nothing says how long passed if the clock was set back, or if only one side has a date.
pub fn gap_seconds(log: Log, gap: Span) -> Int? {
  seconds = gap.seconds_across(log)
  if seconds < 0 or log.has_date(gap.first) != log.has_date(gap.last) { none } else { seconds }
}

// Whether the gaps take in every unreadable line from the first reading to this one.
spec fn covers_unreadable(log: Log, gaps: [Span], last: Int) -> Bool {
  every line in log.readings[0].line..=log.readings[last].line {
    log.lines[line].content is not :unreadable(_) or gaps.any(gap => gap.lines(log).has(line))
  }
}

pub spec fn covers(spans: [Span], at: Int) -> Bool {
  spans.any(span => span.first <= at <= span.last)
}

// Each span ends before the next begins, so no reading is in two of them.
pub spec fn are_in_order(spans: [Span]) -> Bool {
  every later in 0..spans.size {
    every earlier in 0..later { spans[earlier].last < spans[later].first }
  }
}

// Two gaps may share a reading, so they're only in order in this looser way.
pub spec fn never_go_back(spans: [Span]) -> Bool {
  every later in 0..spans.size {
    every earlier in 0..later { spans[earlier].last <= spans[later].first }
  }
}

// Whether the list has every span that's wanted, once and in order, and no other.
pub spec fn are_all(spans: [Span], is_wanted: fn(Span) -> Bool) -> Bool {
  are_in_order(spans) and every span in spans { is_wanted(span) } and every span: Span {
    if is_wanted(span) { spans.has(span) }
  }
}

// Whether all of a span's readings are chosen, and those on either side of it aren't.
pub spec fn is_whole(span: Span, is_chosen: fn(Int) -> Bool) -> Bool {
  not is_chosen(span.first - 1)
    and not is_chosen(span.last + 1)
    and every at in span.first..=span.last { is_chosen(at) }
}

// Whether all of a span's readings are chosen, with no unknown time among them, and it couldn't be
// any longer.
pub spec fn is_stretch(
  log: Log,
  span: Span,
  longest_step: StepLimit,
  is_chosen: fn(Int) -> Bool,
) -> Bool {
  opaque

  span.last < log.readings.size
    and every at in span.first..=span.last { is_chosen(at) }
    and every at in span.first..span.last { is_known_after(log, at, longest_step) }
    and not (is_known_after(log, span.first - 1, longest_step) and is_chosen(span.first - 1))
    and not (is_known_after(log, span.last, longest_step) and is_chosen(span.last + 1))
}

pub proof fn same_stretches(
  log: Log,
  longest_step: StepLimit,
  chosen: [Bool],
  is_chosen: fn(Int) -> Bool,
) {
  require chosen.size == log.readings.size
  require every at in 0..chosen.size { chosen[at] == is_chosen(at) }
  claim every span: Span {
    is_stretch(log, span, longest_step, at => chosen.get(at) == true)
      == is_stretch(log, span, longest_step, is_chosen)
  }
}

// Groups the chosen readings into the longest spans that have no unknown time in them.
pub fn stretches(log: Log, longest_step: StepLimit, chosen: [Bool]) -> List<Span> {
  require chosen.size == log.readings.size
  claim every span in result {
    span.last < chosen.size
      and span.is_unbroken(log, longest_step)
      and every at in span.first..=span.last { chosen[at] }
  }

  claim every span in result { is_fully_logged(log, span, longest_step) }
  claim every at in 0..chosen.size { not chosen[at] or covers(result, at) }
  claim are_all(result, span => is_stretch(log, span, longest_step, at => chosen.get(at) == true))

  var spans = List<Span>(), first: Size = 0
  for at in 0..chosen.size {
    invariant first == at or (first < at < chosen.size and chosen[at])
    invariant every open in first..at { chosen[open] and is_known_after(log, open, longest_step) }
    invariant every done in 0..first { not chosen[done] or covers(spans, done) }
    invariant every span in spans { span.last < first }

    if not chosen[at] {
      first = at + 1
    } else if not is_known_after(log, at, longest_step) or not chosen[at + 1] {
      span = Span { first, last: at }

      // Every step in it is known, so no line in it is unreadable.
      proof unbroken_is_fully_logged(log, span, longest_step)
      spans.push(span)
      first = at + 1
    }
  }

  spans
}

// Finds the span that has a reading, among spans that are in order.
pub fn span_at(spans: [Span], at: Int) -> Span? {
  claim result is none or covers(spans, at)
  claim if are_in_order(spans) and covers(spans, at) { result is not none }

  span = try spans.get(spans.partition_point(earlier => earlier.last < at))
  if span.has(at) { span } else { none }
}

pub fn touching(spans: [Span], other: Span) -> List<Span> {
  claim if never_go_back(spans) {
    every span: Span {
      result.has(span) == (spans.has(span) and span.overlaps(other))
    }
  }

  claim if never_go_back(spans) {
    every span in result { spans.has(span) and span.overlaps(other) }
  }

  claim if are_in_order(spans) { are_in_order(result) }

  from = spans.partition_point(span => span.last < other.first)
  to = spans.partition_point(span => span.first <= other.last)
  spans[from..to]
}
