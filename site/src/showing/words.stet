// How times, temperatures and rows are written on the page.
import time
import ../reading/log { Log }
import ../reading/stamps { day, hour, minute }
import ../reading/units { Scale }
import ../rules/ends { UnreadableEnd }
import ../rules/spans { LineRange }

const weekdays = ["Mon", "Tue", "Wed", "Thu", "Fri", "Sat", "Sun"]

const no_break_space = "\u{a0}"

// A length is never broken across lines.
pub fn duration(seconds: Int) -> Text { in_units(seconds).replace(" ", no_break_space) }

// Text that leaves the page has ordinary spaces, so that a search for "1 h" finds it.
pub fn with_plain_spaces(text: Str) -> Text { text.replace(no_break_space, " ") }

fn in_units(seconds: Int) -> Text {
  if seconds >= hour {
    return two_units(seconds / hour, "h", seconds % hour / minute, "min")
  }

  if seconds >= minute {
    return two_units(seconds / minute, "min", seconds % minute, "s")
  }

  "{seconds} s"
}

pub fn length(seconds: Int, is_cut_off: Bool) -> Text {
  if is_cut_off { "≥ {duration(seconds)}" } else { duration(seconds) }
}

fn two_units(large: Int, large_unit: Str, small: Int, small_unit: Str) -> Text {
  if small == 0 { "{large} {large_unit}" } else { "{large} {large_unit} {small} {small_unit}" }
}

pub fn degrees(tenths: Int, scale: Scale) -> Text {
  "{(F64(tenths) / 10.0).to_fixed(1)} {scale.symbol}"
}

pub fn day_of(log: Log, at: Size) -> Text {
  number = log.readings[at].clock.floor_div(day)
  if log.has_date(at) and time.DayNumber.of(number) is some(day_number) {
    date = time.Date.from_day_number(day_number)
    "{weekdays[date.weekday() - 1]} {date.day} {time.month_names[date.month - 1].first_bytes(3)}"
  } else {
    "Day {number + 1}"
  }
}

pub fn time_of(log: Log, at: Size) -> Text {
  seconds = log.readings[at].clock.floor_mod(day)
  "{(seconds / hour).zero_pad(2)}:{(seconds % hour / minute).zero_pad(2)}"
}

pub fn moment(log: Log, at: Size) -> Text { "{day_of(log, at)}, {time_of(log, at)}" }

// Rows are numbered as an editor would number the pasted text's lines.
pub fn rows(lines: LineRange) -> Text {
  (first, last) = (lines.first + 1, lines.last + 1)
  if first == last { "row {first}" } else { "rows {first}–{last}" }
}

pub fn unreadable_rows(stretch: UnreadableEnd) -> Text {
  "{stretch.count.with_noun("unreadable row", "unreadable rows")} at the {stretch.end.name}"
}
