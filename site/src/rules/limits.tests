test "dials become tenths of a degree, watts and seconds" {
  var thresholds = Thresholds()
  thresholds.set(:warm_celsius, -15.5)
  thresholds.set(:longest_failed_start, 0.5)
  thresholds.set(:running, 99_999.0)
  log = Log("10:00,4,2,0\n10:02,4,2,0")

  limits = thresholds.limits(log, :celsius)
  expect (limits.warm, limits.recovered) == (-155, -158)
  expect (limits.longest_failed_start, limits.defrost_interval) == (30, 50_400)
  expect (limits.running, limits.longest_step) == (1000, 180)
  expect thresholds.limits(log, :fahrenheit).warm == 430
}

// Several dials start at the same amount, which would hide a mix-up.
test "each limit follows its own dial" {
  var thresholds = Thresholds()
  for at, dial in Dial.all {
    thresholds.set(dial, dial.start + Amount.units(10 * (at % 7 + 1)))
  }

  expect thresholds.limits(Log("10:00,4,2,0\n10:02,4,2,0"), :celsius) == Limits {
    scale: :celsius,
    warm: 70,
    recovered: 37,
    lead: 24 * 60,
    recovery: 50 * 60,
    longest_opening: 66 * 60,
    running: 57,
    long_run: 4 * 3600,
    spike: 302,
    longest_failed_start: 6 * 60,
    heater_low: 254,
    heater_high: 605,
    shortest_defrost: 16 * 60,
    longest_defrost: 67 * 60,
    defrost_interval: 15 * 3600,
    longest_step: 420,
  }
}

test "rows that are always hours apart still have unknown time between them" {
  expect Thresholds().limits(Log("01:00,4,2,0\n05:00,4,2,0"), :celsius).longest_step == 1200
}

test "every dial starts within its range" (dial: Dial) { expect not Thresholds().is_moved(dial) }

expect Scale.guess(Log("10:00,4,2,0\n10:01,31,2,0")) == :celsius
expect Scale.guess(Log("10:00,38,2,0")) == :fahrenheit
expect Scale.guess(Log("10:00,2°F,2,0")) == :fahrenheit
expect Scale.guess(Log("time,temp_f,power,door\n10:00,0,2,0")) == :fahrenheit
expect Scale.guess(Log("time,Temp (C),power,door\n10:00,30,2,0")) == :celsius

test "another column's unit doesn't make a fridge at 11 °C look cold" {
  expect Scale.guess(Log("time,Temp (°C),power,door,room\n10:00,11,2,0,70°F")) == :celsius
}

test "a dead fridge at 30 °C isn't taken for a cold one" {
  expect Scale.guess(Log("time,Temp [C],power,door\n10:00,30,2,0")) == :celsius
}

test "rows at 12 °C aren't taken for cold because the first row is in °F" {
  expect Scale.guess(Log("10:00,39°F,2,0\n10:01,12°C,2,0")) == :celsius
}

type Degrees = Int where -30 <= it <= 70

test "the temperature's own unit decides, however it's written" (scale: Scale, degrees: Degrees) {
  (letter, other) = if scale == :celsius { ("C", "°F") } else { ("F", "°C") }
  names = ["Temp °#", "Temp (#)", "Temp [#]", "temp_#", "Temp#", "Temp deg#", "Temp/#", "Temp º#"]
  forms = names.map(name => (Text(name), ""))
    + [("Temp in {scale.name}", ""), ("Shelf C temp (#)", ""), ("Shelf F temp °#", "")]
    + ["#", " #", "°#", " °#"].map(unit => (Text("Temp"), unit))

  for (name, unit) in forms {
    for separator in [",", ";", "\t"] {
      text = "time,room {other},{name},power,door\n10:00,21{other},{degrees}{unit},2,c"
      log = Log(text.replace("#", letter).replace(",", separator))
      expect log.readings.size == 1 and Scale.guess(log) == scale
    }
  }
}
