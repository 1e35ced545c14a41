// The same readings, with their units spelled in each way and put in each place.
import ../testing/outcome { Mark, outcome_of }
import ./log { Log }
import ./scale { guess_scale }
import ./units { Scale }

test "℃ and ℉ count wherever °C and °F do" (mark: Mark) {
  (sign, usual) = each(("℃", "°C"), ("℉", "°F"))
  for text in [
    "time,temp #,power,door\n10:00,30,2,0",
    "time,power,Shelf(#),door\n10:00,2,30,0",
    "time,Shelf(#),draw,switch\n10:00,30,2,0",
    "10:00,30,2,0\ntime,draw,Shelf(#),switch\n10:02,2,30,0",
    "10:00,30#,2,0",
    "10:00,30 #,2,0",
    "time,temp,unit,power,door\n10:00,30,#,2,0",
  ] {
    expect outcome_of(text.replace("#", sign), mark).unquoted()
      == outcome_of(text.replace("#", usual), mark).unquoted()
  }
}

test "kilowatts count wherever kW does" (mark: Mark) {
  word = each("kilowatt", "kilowatts", "KiloWatts")
  for text in [
    "time,temp,power (#),door\n10:00,4,0.11,0",
    "time,temp,power #,door\n10:00,4,0.11,0",
    "time,temp,power_#_avg,switch\n10:00,4,0.11,0",
    "time,load (#),temp,door\n10:00,0.11,4,0",
    "10:00,4,0.11#,0",
    "time,temp,power (W),door\n10:00,4,0.11 #,0",
    "time,temp,power (#),door\n10:00,4,110 W,0",
  ]
      + ["#h", "#·h", "#-hr", "#_hours", "#hours"].map(
        unit => "time,temp,power_{unit},door\n10:00,4,1,0"
      ) {
    expect outcome_of(text.replace("#", word), mark).unquoted()
      == outcome_of(text.replace("#", "kW"), mark).unquoted()
  }

  expect Log("time,temp,{word},door\n10:00,4,0.11,0".replace(",", mark.symbol)).readings[0].watts
    == 110
}

table Lead | text: Str {
  short    | "temp"
  long     | "Temperature"
  named    | "fridge_temp"
  joined   | "FridgeTemp"
}

table Break | text: Str {
  nothing   | ""
  space     | " "
  line      | "_"
  slash     | "/"
  point     | ". "
  dash      | " - "
}

// What follows the letter.
table Tail | text: Str   | is_lone: Bool {
  nothing  | ""          | true
  mean     | "_avg"      | true
  place    | " (fridge)" | true
  close    | "[2]"       | true
  colon    | ": top"     | true
  dash     | "–top"      | true
  word     | "ridge"     | false
  accented | "ühler"     | false
  channel  | "1"         | false
}

test "a lone C or F straight after “temp” names the scale, unless the name has the other" (
  lead: Lead,
  between: Break,
  scale: Scale,
  tail: Tail,
  other: Scale?,
) {
  letter = scale.symbol.trim_prefix("°")
  name = "{lead.text}{between.text}{letter}{tail.text} {other?.symbol else ""}"
  expected: List<Scale> = if other is some(named) {
    [named]
  } else if tail.is_lone {
    [scale]
  } else {
    []
  }

  expect outcome_of("time,{name},power,door\n10:00,30,2,0").named_scales == expected
}

table Probe | name: Str {
  bare      | "temp"
  celsius   | "temp_c"
  other     | "Temp (°F)"
}

table Meter | name: Str {
  bare      | "power"
  watts     | "power_w"
  large     | "Power (kW)"
}

// What else is in the log, around the heading.
table Setting | above: Str                       | below: Str {
  alone       | ""                               | ""
  titled      | "Log time,temp F,kW power,etc\n" | ""
  late        | "09:58,30,1,0\n"                 | ""
  restarted   | ""                               | "\ntime,temp,power,door\n10:02,30,1,0"
  changed     | ""                               | "\ntime,temp_c,power_kw,switch\n10:02,30,1,0"
}

test "the units in three names count as they do in four" (
  probe: Probe,
  meter: Meter,
  setting: Setting,
  is_comment: Bool,
) {
  (time, door) = each(("time", "switch"), ("when", "door"))
  if is_comment and (time != "time" or setting == :titled) { return }

  start = "{setting.above}{if is_comment { "# " } else { "" }}"
  end = "\n10:00,30,1,0{setting.below}"
  three = outcome_of("{start}{time},{probe.name},{meter.name},{door}{end}")
  four = outcome_of("{start}time,{probe.name},{meter.name},door{end}")
  expect three.named_scales == four.named_scales
  expect three.contents.filter(content => content is :row(_))
    == four.contents.filter(content => content is :row(_))

  // What's above both the first row and a full heading is never counted as unreadable.
  expect (three.contents[setting.above.count("\n")] is :unreadable(_))
    == (not is_comment and setting != :restarted)
}

test "so do the temperature's or the power's, if it's the other that has no name" {
  expect outcome_of("time,temp_f,load,door\n10:00,4,2,0").named_scales == [:fahrenheit]
  expect Log("date,time,probe,power_kw,door\n2027-01-04,10:00,4,2,0").readings[0].watts == 2000
}

test "a title's units don't count, and a later heading's still do if three names gave none" {
  expect outcome_of("time,temp_f,power_kw,etc\n# time,temp,power,door\n10:00,4,2,0").named_scales
    .is_empty()

  log = Log("time,temp,power,switch\n10:00,30,1,0\ntime,temp_c,power_kw,door\n10:02,30,1,0")
  expect guess_scale(log) == :celsius and log.readings[1].watts == 1000
}
