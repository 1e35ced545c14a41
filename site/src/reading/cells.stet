// Reads the three measurements on a row. Whatever is doubtful is none, and never a zero.
import ./units { PowerUnit, cut_power_unit, without_scale }

// A temperature in tenths of a degree, on whichever scale the log uses. Probes report a fault by a
// number such as -88.8, -127 or 999, which is outside this range.
pub type Tenths = Int where -600 <= it <= 2000

pub type Watts = Int where 0 <= it <= 50_000

pub fn read_temperature(cell: Str) -> Tenths? {
  degrees = try read_number(without_scale(cell))
  Tenths.of(try (degrees * 10.0).round().to_int())
}

// A unit in the cell wins over the one in the column's heading.
pub fn read_power(cell: Str, column_unit: PowerUnit, decimal_mark: u8? = none) -> Watts? {
  (number, unit) = cut_power_unit(cell)
  watts = match unit else column_unit {
    :kilowatts => 1000.0 * try read_number(number)
    :watts => try read_number(without_thousands_mark(number, decimal_mark))
  }

  Watts.of(try watts.round().to_int())
}

const point_or_comma = ascii_set(".,")
const digits = ascii_set("0123456789")

// The mark in 1,200 or 1.200 is for thousands, unless it's the log's decimal mark.
pub fn without_thousands_mark(number: Str, decimal_mark: u8?) -> Text {
  (thousands, some(rest)) = number.cut_in(point_or_comma) else return number
  is_grouped =
    1 <= thousands.size <= 3 and thousands[0] is '1'..='9' and rest.bytes.skip(0, digits) == 3
  if is_grouped and number[thousands.size] != decimal_mark { thousands + rest } else { number }
}

// Returns whether the door is open.
pub fn read_door(cell: Str) -> Bool? {
  match cell.trim().lower_ascii() {
    "open" | "opened" | "ajar" | "o" | "1" | "true" | "yes" | "on" => true
    "closed" | "close" | "shut" | "c" | "0" | "false" | "no" | "off" => false
    else => none
  }
}

const number_marks = ascii_set("0123456789+-.")

fn read_number(cell: Str) -> F64? {
  text = cell.trim().replace(",", ".").replace("−", "-")
  if text.bytes.all(byte => number_marks.has(byte)) { text.to_float() } else { none }
}
