expect guess_scale(Log("10:00,4,2,0\n10:01,31,2,0")) == :celsius
expect guess_scale(Log("10:00,38,2,0")) == :fahrenheit
expect guess_scale(Log("10:00,2°F,2,0")) == :fahrenheit
expect guess_scale(Log("time,temp_f,power,door\n10:00,0,2,0")) == :fahrenheit
expect guess_scale(Log("time,Temp (C),power,door\n10:00,30,2,0")) == :celsius
expect guess_scale(Log("time,Temp F1,power,door\n10:00,11,2,0")) == :celsius
expect guess_scale(Log("time,Temp 1F,power,door\n10:00,11,2,0")) == :celsius

test "another column's unit doesn't make a fridge at 11 °C look cold" {
  expect guess_scale(Log("time,Temp (°C),power,door,room\n10:00,11,2,0,70°F")) == :celsius
}

test "a dead fridge at 30 °C isn't taken for a cold one" {
  expect guess_scale(Log("time,Temp [C],power,door\n10:00,30,2,0")) == :celsius
}

test "rows at 12 °C aren't taken for cold because the first row is in °F" {
  expect guess_scale(Log("10:00,39°F,2,0\n10:01,12°C,2,0")) == :celsius
}

type Degrees = Int where -30 <= it <= 70

test "the temperature's own unit decides, however it's written" (scale: Scale, degrees: Degrees) {
  (letter, other) = if scale == :celsius { ("C", "°F") } else { ("F", "°C") }
  names = ["Temp °#", "Temp (#)", "Temp [#]", "temp_#", "Temp#", "Temp deg#", "Temp/#", "Temp º#"]
  forms = names.map(name => (Text(name), ""))
    + [("Temp in {scale.name}", ""), ("Shelf C temp (#)", ""), ("Shelf F temp °#", "")]
    + ["#", " #", "°#", " °#"].map(unit => (Text("Temp"), unit))

  for (name, unit) in forms {
    for separator in [",", ";", "\t"] {
      text = "time,room {other},{name},power,door\n10:00,21{other},{degrees}{unit},2,c"
      log = Log(text.replace("#", letter).replace(",", separator))
      expect log.readings.size == 1 and guess_scale(log) == scale
    }
  }
}

test "the unit may have a column to itself" (scale: Scale, degrees: Degrees) {
  for unit in [scale.symbol, scale.name] {
    expect guess_scale(Log("time,temp,unit,power,door\n10:00,{degrees},{unit},2,c")) == scale
    expect guess_scale(Log("time,temp,power,door,unit\n10:00,{degrees},2,c, {unit}")) == scale
  }
}
