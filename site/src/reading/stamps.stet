// Reads the time on a row, in the forms that loggers and spreadsheets write.
import time

pub const minute = 60
pub const hour = 3600
pub const day = 86_400

// How to take a date such as 03/04/2027.
pub type DateOrder = day_first | month_first

// A time as the logger's clock showed it. It counts from 1970, or from midnight if it has no date.
pub data Stamp { seconds: Int, has_date: Bool } where has_date or 0 <= seconds < day

const date_marks = ascii_set("-/.")
const date_endings = ascii_set(" t")
const zone_marks = ascii_set("z+-")

pub fn read_stamp(cell: Str, order: DateOrder) -> Stamp? {
  text = cell.trim().lower_ascii()
  if read_unix_time(text) is some(seconds) { return Stamp { seconds, has_date: true } }
  if read_time_of_day(text) is some(seconds) { return Stamp { seconds, has_date: false } }

  (date_text, some(rest)) = text.cut_in(date_endings) else return none
  date = try read_date(date_text.trim_suffix(","), order)

  // The zone is dropped, so that the page names the same times as the rows do.
  (time_text, _) = rest.cut_in(zone_marks)
  Stamp { seconds: date.day_number() * day + try read_time_of_day(time_text), has_date: true }
}

pub fn is_time(text: Str) -> Bool {
  DateOrder.all.any(order => read_stamp(text, order) is not none)
}

fn read_unix_time(text: Str) -> Int? {
  match text.size {
    10 => text.parse_digits(10)
    13 => text.parse_digits(10).map(milliseconds => milliseconds / 1000)
    else => none
  }
}

fn read_date(text: Str, order: DateOrder) -> time.Date? {
  [left, middle, right] = text.split_in(date_marks) else return none
  first = try left.parse_digits(10)
  second = try middle.parse_digits(10)
  third = try right.parse_digits(10)
  if left.size == 4 { return time.Date.of(first, second, third) }

  year = match right.size {
    2 => 2000 + third
    4 => third
    else => return none
  }

  match order {
    :day_first => time.Date.of(year, second, first)
    :month_first => time.Date.of(year, first, second)
  }
}

fn read_time_of_day(text: Str) -> Int? {
  if text.strip_suffix("am") is some(clock) { return read_half_day(clock) }
  if text.strip_suffix("pm") is some(clock) { return 12 * hour + try read_half_day(clock) }
  read_clock(text)
}

fn read_half_day(text: Str) -> Int? {
  seconds = try read_clock(text)
  if hour <= seconds < 13 * hour { seconds % (12 * hour) } else { none }
}

fn read_clock(text: Str) -> Int? {
  (whole, fraction) = text.trim().cut('.')
  if fraction is some(digits) and digits.parse_digits(10) is none { return none }

  (hours, some(rest)) = whole.cut(':') else return none
  (minutes, seconds) = rest.cut(':')
  whole_hours = try two_digits(hours.pad_start(2, '0'), 24)
  whole_hours * hour
    + (try two_digits(minutes, 60)) * minute
    + try two_digits(seconds else "00", 60)
}

fn two_digits(text: Str, limit: Int) -> Int? {
  number = try text.parse_digits(10)
  if text.size == 2 and number < limit { number } else { none }
}
