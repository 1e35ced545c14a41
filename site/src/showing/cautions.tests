import ../rules/limits { Amount, Dial }
import ../samples { Sample }
import ../testing/examine { Examined, examine }

fn said_of(text: Str, moved: [(Dial, Amount)] = []) -> Text {
  Examined { log, limits, activity, .. } = examine(text, moved: moved)
  cautions(log, limits, activity, none).join(" ")
}

test "the samples need no caution" { expect said_of(each(Sample.all).text()) == "" }

expect said_of("10:02,4,2,0\n10:01,4,2,0\n10:00,4,2,0").contains("newest to oldest")
expect said_of("10:00,4,0.9,0\n10:05,4,0.9,0").contains("No compressor run")

expect said_of("10:00,4,110,0\n10:15,4,110,0").starts_with("The rows are 15\u{a0}min apart")

expect said_of("10:00,39°F,110,0\n10:05,12°C,110,0")
  == "The log gives temperatures in both °C and °F, and all were read as °C. Paste each part by itself."

expect said_of("10:00,4°C,110,0\n10:05,4,110,0") == ""

test "heater thresholds that cross are pointed out" {
  expect said_of("10:00,4,110,0\n10:05,4,110,0", moved: [(:heater_low, 700.0)])
    .starts_with("No power fits")
}

table Column  | title: Str         | fits: Str {
  freezer     | "Freezer Temp"     | "temperature"
  shelf       | "shelf °C"         | "temperature"
  indoor      | "Indoor temp"      | "temperature"
  door_shelf  | "door shelf °C"    | "temperature"
  drawer      | "Drawer temp"      | "temperature"
  drawer_door | "Drawer door"      | "door"
  draw        | "Draw"             | "power"
  indoor_draw | "Indoor unit (W)"  | "power"
  outdoor     | "Outdoor humidity" | ""
  factor      | "power factor"     | "power"
  watts       | "Watts"            | "power"
  door        | "door"             | "door"
  main_door   | "MainDoor"         | "door"
  lower_door  | "Lower door"       | "door"
  room        | "Room temp"        | ""
  ambient     | "ambient °C"       | ""
  humidity    | "humidity"         | ""
}

test "of the columns that fit a measurement, the first is read and any others are named" (
  before: List<Column>,
  after: List<Column>,
) {
  columns = before + [Column.door, :watts, :shelf] + after

  // Only the first column for each measurement holds a 1.
  var heading = "time", row = "10:00"
  for at, column in columns {
    is_first = column.fits != "" and columns[..at].all(earlier => earlier.fits != column.fits)
    heading.add(", {column.title}")
    row.add(if is_first { ",1" } else { ",0" })
  }

  text = "{heading}\n{row}"
  reading = Log(text).readings[0]
  expect reading.temperature == 10 and reading.watts == 1 and reading.is_door_open

  said = said_of(text)
  for measurement in ["temperature", "power", "door"] {
    names = columns.filter(column => column.fits == measurement).map(column => "“{column.title}”")
    expect said.contains("fits the {measurement}") == (names.size > 1)

    passed_over =
      "{names[1..].join(" and ")} {if names.size == 2 { "was" } else { "were" }} passed over."
    expect names.size == 1 or said.contains("{measurement}: {names[0]} was read, and {passed_over}")
  }
}

type Rate = Int where 1 <= it <= 60
type Minute = Int where 0 <= it <= 9

test "at any rate of logging, a clock that stops for a quarter of an hour is pointed out" (
  rate: Rate,
  stop: Minute?,
) {
  var text = ""
  for minute in 0..10 {
    // No logger keeps quite to its rate.
    count = if stop == minute { 15 * rate } else { rate + minute % 2 }
    text.add("10:0{minute},4,110,0\n".repeat(count))
  }

  said = said_of(text)
  if stop is some(minute) {
    first = minute * rate + minute / 2
    expect said.starts_with("The clock stands still in rows {first + 1}–{first + 15 * rate}.")
  } else {
    expect said == ""
  }
}

expect said_of("10:00,4,110,0\n".repeat(50)).contains("stands still in rows 1–50.")
