// The ways that a unit may be spelled, in a cell or in a name.
import unicode

pub table Scale | symbol: Str | sign: Str {
  celsius       | "°C"        | "℃"
  fahrenheit    | "°F"        | "℉"
}

pub type PowerUnit = watts | kilowatts

// The longer is first, so that it's replaced whole.
const kilowatt_words = ["kilowatts", "kilowatt"]

// A name in lower case that has one of these in it is in degrees, or in watts or kilowatts.
pub const degree_clues: List<Str> = ["°", Scale.celsius.sign, Scale.fahrenheit.sign]
pub const watt_clues: List<Str> = ["watt", "(w)", "(kw)"]

// The text in lower case, with °c, °f and kw for their other spellings.
fn respell(text: Str) -> Text {
  var spelled =
    text.lower_ascii().replace(Scale.celsius.sign, "°c").replace(Scale.fahrenheit.sign, "°f")
  for word in kilowatt_words { spelled = spelled.replace(word, "kw") }
  spelled
}

// These two take a word in lower case.
pub fn is_symbol(word: Str) -> Bool {
  word is "°c" | "°f" | "w" | "kw" or word == Scale.celsius.sign or word == Scale.fahrenheit.sign
}

pub fn is_kilowatts_in_full(word: Str) -> Bool { kilowatt_words.has(word) }

pub fn without_scale(cell: Str) -> Text {
  respell(cell.trim()).trim_suffix("c").trim_suffix("f").trim_suffix("°")
}

// A cell's number, and the unit that's written after it.
pub fn cut_power_unit(cell: Str) -> (Text, PowerUnit?) {
  text = respell(cell.trim())
  unit: PowerUnit? = if not text.ends_with("w") {
    none
  } else if text.ends_with("kw") {
    :kilowatts
  } else {
    :watts
  }

  (text.trim_suffix("kw").trim_suffix("w").trim(), unit)
}

// The scale that's written after a row's temperature, or else in a cell by itself.
pub fn Scale.of_row(cells: [Text], temperature: Size) -> Scale? {
  last = try respell(cells[temperature].trim()).bytes.last()
  if last == 'c' { return :celsius }
  if last == 'f' { return :fahrenheit }
  Scale.all.first_where(scale => cells.any(cell => scale.is_spelled(cell.trim())))
}

fn Scale.is_spelled(self, text: Str) -> Bool {
  text == @sign
    or text.bytes.equals_no_case_ascii(@symbol)
    or text.bytes.equals_no_case_ascii(@name)
}

const word_breaks = ascii_set(" _-/.,")

// The scale that a heading names. A bare letter only counts at its end, or else straight after
// "temp".
pub fn Scale.named_in(text: Str) -> Scale? {
  name = respell(text.trim())
  if ["°f", "ºf", "(f)", "[f]", "fahr"].any(clue => name.contains(clue)) { return :fahrenheit }
  if ["°c", "ºc", "(c)", "[c]", "cels"].any(clue => name.contains(clue)) { return :celsius }

  last = try name.trim_suffix(")").trim_suffix("]").split_in(word_breaks).last()
  match last.trim_prefix("temperature").trim_prefix("temp").trim_prefix("deg") {
    "f" => :fahrenheit
    "c" => :celsius
    _ if has_after_temp(name, "c") => :celsius
    _ if has_after_temp(name, "f") => :fahrenheit
    else => none
  }
}

fn has_after_temp(name: Str, letter: Str) -> Bool {
  name.split_text("temp")[1..].any(after => {
    rest = after.trim_prefix("erature").trim_start_chars(word_breaks).strip_prefix(letter)
      else return false
    not starts_with_letter_or_digit(rest)
  })
}

fn starts_with_letter_or_digit(text: Str) -> Bool {
  for first in text.chars { return unicode.is_letter(first) or first.is_digit() }
  false
}

const not_letters = ascii_set_where(byte => byte is not 'a'..='z')

const energy_units = [
  "kwh", "wh ", "whr", " w h ", " kw h ", " w hr", " kw hr", " kw hour", "watthour", "watt hour",
  "watt hr",
]

// Whether a column is in Wh or kWh, however that's spelled.
pub fn is_energy(name: Str) -> Bool {
  text = respell(name).replace("kw", " kw").replace("·", " ").split_in(not_letters).join(" ")
  energy_units.any(unit => " {text} ".contains(unit))
}

pub fn PowerUnit.named_in(name: Str) -> PowerUnit? {
  text = respell(name)
  if text.contains("kw") { return :kilowatts }
  if text.contains("watt") or text.split_in(not_letters).has("w") { :watts } else { none }
}
