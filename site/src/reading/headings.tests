import ./log { Log }

// Each measurement could be read as any other, so only the heading tells them apart.
table Column  | title: Str  | cell: Str {
  time        | "Time"      | "10:00"
  temperature | "Temp (°C)" | "1"
  power       | "Watts"     | "0"
  door        | "Door"      | "0"
}

table Style | mark: Str | prefix: Str        | suffix: Str {
  commas    | ","       | ""                 | ""
  trailing  | ","       | ""                 | ","
  comment   | ";"       | "# "               | ""
  titled    | "\t"      | "Kitchen logger\n" | "\r"
  spaces    | " "       | ""                 | ""
}

fn Style.log(self, names: [Str], cells: [Str]) -> Log {
  Log("{@prefix}{names.join(@mark)}{@suffix}\n{cells.join(@mark)}{@suffix}")
}

test "with one name missing, a log is read just if the others are in their usual places" (
  ranks: [u8; 4],
  unnamed: Column,
  style: Style,
) {
  columns = Column.all.sorted_by(column => ranks[Int(column)])
  log = style.log(
    columns.map(column => if column == unnamed { "Other" } else { column.title }),
    columns.map(column => column.cell),
  )
  expect log.readings.is_empty() == (columns != Column.all)
}

const energy_names = [
  "Power (kWh)", "Energy (Wh)", "kWh", "power_wh", "PowerWh", "Watt-hours", "Draw (kW·h)",
  "Power (kWhr)",
]

test "energy is never read as power, wherever it is and however it's written" (style: Style) {
  for name in energy_names {
    for place in 1..4 {
      var names: List<Str> = ["Time", "Temp", "Door"], cells: List<Str> = ["10:00", "1", "0"]
      names.insert(place, name)
      cells.insert(place, "1")
      expect style.log(names, cells).readings.is_empty()

      log = style.log(names + ["Watts"], cells + ["110"])
      expect log.readings[0].watts == 110 and log.layout.names_for(:power) == ["Watts"]
    }
  }
}

test "a name isn't energy just for having “wh” or an hour in it" {
  name = each("Whole fridge power", "Power (white lead)", "Power when on", "Draw H", "Hourly power")
  expect Log("time,{name},temp,door\n10:00,110,4,0").readings[0].watts == 110
}
