// Which scale a log's temperatures are on.
import unicode
import ./log { Log }
import ./units { respell }

pub table Scale | symbol: Str | sign: Str {
  celsius       | "°C"        | "℃"
  fahrenheit    | "°F"        | "℉"
}

// The scale that's written after a row's temperature, or else in a cell by itself.
pub fn Scale.of_row(cells: [Text], temperature: Size) -> Scale? {
  last = try respell(cells[temperature].trim()).bytes.last()
  if last == 'c' { return :celsius }
  if last == 'f' { return :fahrenheit }
  Scale.all.first_where(scale => cells.any(cell => scale.is_spelled(cell.trim())))
}

fn Scale.is_spelled(self, text: Str) -> Bool {
  text == @sign
    or text.bytes.equals_no_case_ascii(@symbol)
    or text.bytes.equals_no_case_ascii(@name)
}

const word_breaks = ascii_set(" _-/.,")

// The scale that a heading names. A bare letter only counts at its end, or else straight after
// "temp".
fn Scale.named_in(text: Str) -> Scale? {
  name = respell(text.trim())
  if ["°f", "ºf", "(f)", "[f]", "fahr"].any(clue => name.contains(clue)) { return :fahrenheit }
  if ["°c", "ºc", "(c)", "[c]", "cels"].any(clue => name.contains(clue)) { return :celsius }

  last = try name.trim_suffix(")").trim_suffix("]").split_in(word_breaks).last()
  match last.trim_prefix("temperature").trim_prefix("temp").trim_prefix("deg") {
    "f" => :fahrenheit
    "c" => :celsius
    _ if has_after_temp(name, "c") => :celsius
    _ if has_after_temp(name, "f") => :fahrenheit
    else => none
  }
}

fn has_after_temp(name: Str, letter: Str) -> Bool {
  name.split_text("temp")[1..].any(after => {
    rest = after.trim_prefix("erature").trim_start_chars(word_breaks).strip_prefix(letter)
      else return false
    not starts_with_letter_or_digit(rest)
  })
}

fn starts_with_letter_or_digit(text: Str) -> Bool {
  for first in text.chars { return unicode.is_letter(first) or first.is_digit() }
  false
}

// Whether the temperature's heading names it, or any of its cells does.
pub fn Scale.is_named_by(self, log: Log) -> Bool {
  log.layout.headings.names_with_units(:temperature)
        .filter_map(name => Scale.named_in(name))
        .first()
      == self
    or log.lines.any(line => line.content is :row(row) and row.scale == self)
}

// If both are named, Celsius wins, since on that scale no warm reading looks cold. If neither is, a
// fridge that's never below 28 degrees is more likely in Fahrenheit than broken from start to
// finish.
pub fn Scale.guess(log: Log) -> Scale {
  claim every line in log.lines {
    if line.content is :row(row) and row.scale == :celsius { result == :celsius }
  }

  if log.readings.is_empty() or Scale.celsius.is_named_by(log) { return :celsius }
  if Scale.fahrenheit.is_named_by(log) { return :fahrenheit }
  if log.readings.all(reading => reading.temperature >= 280) { :fahrenheit } else { :celsius }
}
