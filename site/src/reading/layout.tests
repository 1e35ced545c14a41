import ./rows { Row }
import ./stamps { Stamp, read_stamp }
import ./units { Scale }

fn last_row(text: Str) -> Row {
  lines = text.split_inclusive('\n')
  Layout.guess(lines).format.read_row(lines[lines.size - 1])
}

test "the same row is read from each kind of logger" {
  text = each(
    "2027-01-04 14:05,4.5,110,open",
    "\u{feff}2027-01-04 14:05, 4.5, 110, open\r\n",
    "2027-01-04,14:05,4.5,110,1",
    "2027-01-04 14:05,4.5,110,open,",
    "Temperature, power and door over time\ntime,temp,power,door\n2027-01-04 14:05,4.5,110,open",
    "04.01.2027 14:05;4,5;110;open",
    "2027-01-04 14:05\t4.5\t110\tOPEN",
    "2027-01-04 14:05 | 4.5 | 110 | open",
    "2027-01-04  2:05 PM   4.5 °C   110 W   open",
    `"2027-01-04 14:05","4,5","110","open"`,
    "Logger 7\nDoor,Power (kW),Room temp,Temp,Time,Date\nopen,0.11,21.0,4.5,14:05,2027-01-04",
    "Date Time Power (W) Temp Door\n2027-01-04 14:05 110 4.5 open",
    "Date/Time,Temp,Watts,Door,Note\n2027-01-04 14:05,4.5,110,open,",
  )
  stamp = Stamp { seconds: 1_799_071_500, has_date: true }
  scale: Scale? = if text.contains("°C") { :celsius } else { none }
  expect last_row(text) == Row { stamp, temperature: 45, watts: 110, is_door_open: true, scale }
}

test "an indoor temperature isn't taken for the door's column" {
  row = last_row("time,power,indoor temp,door\n14:05,2,11.0,shut")
  expect (row.temperature, row.watts) == (110, 2)
}

test "a date that reads either way is taken so that the days follow each other" {
  expected = read_stamp("2027-01-05 00:00", :day_first)
  expect last_row("01/04/2027 23:59,4,2,0\n01/05/2027 00:00,4,2,0").stamp == expected
  expect last_row("04/01/2027 23:59,4,2,0\n05/01/2027 00:00,4,2,0").stamp == expected
}

fn clock_at(minute: Int) -> Text { "{minute / 60 % 24}:{(minute % 60).zero_pad(2)}" }

test "a log from midnight to midnight doesn't leap a month at its last row" {
  rows = List.filled_by(1440, minute => "01/04/2027 {clock_at(minute)},4,2,0\n").join("")
  expect last_row(rows + "01/05/2027 0:00,4,2,0").stamp
    == read_stamp("2027-01-05 00:00", :day_first)
}

type DayOfMonth = Int where 1 <= it <= 27
type Month = Int where 1 <= it <= 12
type FewRows = Int where 1 <= it <= 4

test "any log that passes midnight gets its own dates, however few rows are on one side" (
  order: DateOrder,
  month: Month,
  first_day: DayOfMonth,
  few: FewRows,
  starts_late: Bool,
) {
  start = 1440 - if starts_late { Int(few) } else { 250 - few }
  var lines: List<Text> = ["time,temp,power,door"]
  for minute in start..start + 250 {
    today = first_day + minute / 1440
    date = if order == :day_first { "{today}/{month}" } else { "{month}/{today}" }
    lines.push("{date}/2027 {clock_at(minute)},4,2,0")
  }

  lines.push("End of log")
  expect Layout.guess(lines.map(line => line[..])).format.read_row(lines[1]).stamp
    == read_stamp("2027-{month}-{first_day} {clock_at(start)}", order)
}

test "one damaged date doesn't decide the order of the rest" {
  first = each("23:58", "2/04/2027 23:58", "21/04/2027 23:58")
  rest = "12/04/2027 23:59,4,2,0\n12/05/2027 12:00,4,2,0\n12/06/2027 00:00,4,2,0"
  expect last_row("{first},4,2,0\n{rest}").stamp == read_stamp("2027-12-06 00:00", :day_first)
}

test "a damaged row says what's wrong with it" {
  good = "14:04,4.5,110,open\n"
  expect last_row(good + "14:05,4.5,11") fails :columns
  expect last_row(good + `14:05,"4.5,110,open`) fails :columns
  expect last_row(good + "14:0,4.5,110,open") fails :time
  expect last_row(good + "14:05,ERR,110,open") fails :temperature
  expect last_row(good + "14:05,4.5,,open") fails :power
  expect last_row(good + "14:05,4.5,110,clo") fails :door
}

test "a row with a cell too many isn't read askew" {
  expect last_row("14:04,4,0,0\n14:05,4,5,1,0") fails :columns
  expect last_row("time,temp,power,door\n14:04,4,0,0\n14:05,4,5,1,0") fails :columns
}

test "a time zone doesn't swallow the fridge's temperature" {
  good = "2027-01-04T14:04Z,4.5,110,shut\n"
  expect last_row(good + "2027-01-04T14:05Z,11.0,-18.0,110,shut") fails _
}

test "with no heading, an extra cell is never dropped, wherever it is" {
  time = each(
    "14:05",
    "1799071500",
    "2027-01-04 2:05 PM",
    "2027-01-04,14:05Z",
    "2027-01-04T14:05:00Z",
    "01/24/2027 14:05-05:00",
    "2027-01-04 14:05:00 +0100 CET",
  )
  var cells: List<Text> = [time, "4", "1", "0"]
  good = cells.join(",")
  expect last_row(good).temperature == 40

  cells.insert(each(0..5), each("1", "11.0", "ERR", "14:06"))
  expect last_row("{good}\n{cells.join(",")}") fails _
}

expect last_row("14:05\t4.5\t1,200\tshut").watts == 1200
expect last_row("14:05\t4,5\t1,200\tshut").watts == 1
expect last_row("14:04,38,0,shut\n14:05,38,2.437,shut").watts == 2

test "a spike isn't a rest because its row's temperature is a whole number" {
  expect last_row("14:04\t3.9\t2\tshut\n14:05\t4\t1,200\tshut").watts == 1200
}

test "a spike isn't a rest because a point marks its thousands" {
  expect last_row("14:04;3,9;2;shut\n14:05;4,1;1.200;shut").watts == 1200
}

table Marks | point: Str | thousands: Str {
  dot       | "."        | ""
  comma     | ","        | ""
  english   | "."        | ","
  german    | ","        | "."
}

type Places = Int where 0 <= it <= 3
type Milliwatts = Int where 0 <= it <= 4_000_000

data Style { marks: Marks, drops_zeros: Bool, has_tenths: Bool, places: Places, is_large: Bool }

fn Style.write(self, units: Int, places: Int) -> Text {
  whole = (units / 10.pow(places)).with_commas().replace(",", @marks.thousands)
  all = if places == 0 { "" } else { (units % 10.pow(places)).zero_pad(places) }
  digits = if @drops_zeros { all.trim_end_chars(ascii_set("0")) } else { all[..] }
  if digits.is_empty() { whole } else { "{whole}{@marks.point}{digits}" }
}

test "each power is read to the nearest watt, however the log writes its numbers" (
  style: Style,
  drawn: [(u8, Milliwatts); 4],
) {
  // Every fridge rests at some time.
  rows = [(40, 2500)] + drawn.map(((tenths, power)) => (Int(tenths), Int(power)))
  var lines: List<Text> = ["time;temp;power ({if style.is_large { "kW" } else { "W" }});door"]
  for (tenths, milliwatts) in rows {
    temperature = if style.has_tenths {
      style.write(tenths, 1)
    } else {
      style.write(tenths / 10, 0)
    }

    power = style.write(
      milliwatts / 10.pow(3 - style.places),
      style.places + if style.is_large { 3 } else { 0 },
    )
    lines.push("14:05;{temperature};{power};shut")
  }

  layout = Layout.guess(lines.map(line => line[..]))
  for at, (_, milliwatts) in rows {
    written = milliwatts - milliwatts % 10.pow(3 - style.places)
    expect (1000 * layout.format.read_row(lines[at + 1]).watts - written).abs() <= 500
  }
}

test "a few good rows are read, wherever they are among many bad ones" {
  bad = each("14:05,-127,110,open", "ERR")
  good = "14:05,4.5,110,open"
  place = each(1, 2, 3, 200, 399)
  lines = List.filled_by(400, at => if at == place { good } else { bad })
  expect Layout.guess(lines).format.read_row(good).temperature == 45
}
