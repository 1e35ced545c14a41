import ./lack { Lack, find_lack }
import ./log { Log }
import ./places { Needed }

// Each measurement could be read as any other, so only the heading tells them apart.
table Column  | title: Str  | cell: Str {
  time        | "Time"      | "10:00"
  temperature | "Temp (°C)" | "1"
  power       | "Watts"     | "0"
  door        | "Door"      | "0"
}

table Style | mark: Str | prefix: Str        | suffix: Str {
  commas    | ","       | ""                 | ""
  trailing  | ","       | ""                 | ","
  comment   | ";"       | "# "               | ""
  titled    | "\t"      | "Kitchen logger\n" | "\r"
  spaces    | " "       | ""                 | ""
}

fn Style.log(self, names: [Str], cells: [Str]) -> Log {
  Log("{@prefix}{names.join(@mark)}{@suffix}\n{cells.join(@mark)}{@suffix}")
}

test "with one name missing, a log is read just if the others are in their usual places" (
  ranks: [u8; 4],
  unnamed: Column,
  style: Style,
) {
  columns = Column.all.sorted_by(column => ranks[Int(column)])
  log = style.log(
    columns.map(column => if column == unnamed { "Other" } else { column.title }),
    columns.map(column => column.cell),
  )

  // A comment that doesn't name the time is no heading.
  if style == :comment and unnamed == :time {
    expect log.readings.is_empty() == (columns[0] != :time) and find_lack(log) is none
    return
  }

  expect log.readings.is_empty() == (columns != Column.all)
  expect find_lack(log)
    == if columns == Column.all { none } else { some(Lack.column(Needed.all[Int(unnamed)])) }
}

const energy_names = [
  "Power (kWh)", "Energy (Wh)", "kWh", "power_wh", "PowerWh", "Watt-hours", "Draw (kW·h)",
  "Power (kWhr)",
]

test "energy is never read as power, wherever it is and however it's written" (style: Style) {
  for name in energy_names {
    for place in 1..4 {
      var names: List<Str> = ["Time", "Temp", "Door"], cells: List<Str> = ["10:00", "1", "0"]
      names.insert(place, name)
      cells.insert(place, "1")
      expect style.log(names, cells).readings.is_empty()
      expect find_lack(style.log(names, cells)) == :only_energy(name)

      log = style.log(names + ["Watts"], cells + ["110"])
      expect log.readings[0].watts == 110 and log.layout.headings.names_for(:power) == ["Watts"]
    }
  }
}

test "a name isn't energy just for having “wh” or an hour in it" {
  name = each("Whole fridge power", "Power (white lead)", "Power when on", "Draw H", "Hourly power")
  expect Log("time,{name},temp,door\n10:00,110,4,0").readings[0].watts == 110
}

test "a column is missed among more or fewer than four, too" {
  text = each(
    "time,temp,door\n10:00,4,0",
    "no,time,temp,load,door\n7,10:00,4,2,0",
    "date,time,load,temp,door\n2027-01-04,10:00,2,4,0",
    "time,load,temp,door\n2027-01-04,10:00,2,4,0",
    "time,load,temp,door\n10:00,2,4,0\ntime,temp,power,door\n10:02,4,2,0",
  )
  expect find_lack(Log(text)) == :column(:power)
}

expect find_lack(Log("time,state,temp,power,\n10:00,0,11,0,")) == :column(:door)
expect find_lack(Log("t,T1,kWh,state\n10:00,4,1,0")) == :only_energy("kWh")
expect find_lack(Log("time,temp,load,door\n10:00,-127,2,0")) is none

test "neither a title nor a heading in the usual order has a log refused" {
  text = each(
    "Log of temperature, power, door\n10:00,4,2,0",
    "Kitchen temperature power and door log\n10:00 4 2 0",
    "Total,,3.2 kWh,\n10:00,4,2,0",
    "Door,temp,power,all week\ntime,power,temp,door\n10:00,2,4,0",
    "day,time,temp,load,door\n2027-01-04,10:00,4,2,0",
    "time,temp,energy,power,door\nhh:mm,°C,kWh,W,state\n10:00,4,1,2,0",
  )
  log = Log(text)
  expect find_lack(log) is none and (log.readings[0].temperature, log.readings[0].watts) == (40, 2)
}

test "either of two headings may leave a name out, and the second's rows still aren't misread" {
  first = each("time,temp,power,door", "time,temp,load,door")
  (second, problem) = each(
    ("time,power,temp,door", Problem.reordered),
    ("time,load,temp,door", Problem.reordered),
    ("time,temp,Power (kWh),door", Problem.energy),
  )
  log = Log("{first}\n10:00,4,2,0\n{second}\n10:01,2,4,0\n{first}\n10:02,4,2,0")
  expect find_lack(log) is none and log.lines[3].content == :unreadable(problem)
  expect log.readings.map(reading => (reading.line, reading.temperature)) == [(1, 40), (5, 40)]
}

const full = "time,temp,power,door"
const partial = "time,temp,power,switch"
const row = "10:00,4,2,0"

fn chosen_among(lines: [Text]) -> List<Size> {
  Log(lines.join("\n")).layout.headings.chosen.map(heading => heading.line)
}

test "above the rows, the last heading wins, but not as a comment over one that names as much" {
  expect chosen_among([full, partial, full, row]) == [2]
  expect chosen_among([full, partial, partial, row]) == [2, 0]
  expect chosen_among([full, "# {full}", "# {partial}", row]) == [0]
  expect chosen_among([partial, "# {partial}", row]) == [0]
  expect chosen_among([partial, "# {full}", row]) == [1]
}

test "among the rows, the first heading wins, and the first full one ends the search" {
  expect chosen_among([row, partial, partial, full, full, row]) == [1, 3]
  expect chosen_among([row, full, partial, row]) == [1]
  expect chosen_among([full, row, full, row]) == [0]
}
