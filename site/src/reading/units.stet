// The ways that a unit may be spelled.

// The text in lower case, with °c, °f and kw for their other spellings.
pub fn respell(text: Str) -> Text {
  text.lower_ascii()
    .replace("℃", "°c")
    .replace("℉", "°f")
    .replace("kilowatts", "kw")
    .replace("kilowatt", "kw")
}

const not_letters = ascii_set_where(byte => byte is not 'a'..='z')

const energy_units = [
  "kwh", "wh ", "whr", " w h ", " kw h ", " w hr", " kw hr", " kw hour", "watthour", "watt hour",
  "watt hr",
]

// Whether a column is in Wh or kWh, however that's spelled.
pub fn is_energy(name: Str) -> Bool {
  text = respell(name).replace("kw", " kw").replace("·", " ").split_in(not_letters).join(" ")
  energy_units.any(unit => " {text} ".contains(unit))
}

pub type PowerUnit = watts | kilowatts

pub fn PowerUnit.named_in(name: Str) -> PowerUnit? {
  text = respell(name)
  if text.contains("kw") { return :kilowatts }
  if text.contains("watt") or text.split_in(not_letters).has("w") { :watts } else { none }
}
