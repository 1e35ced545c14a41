// Reads one line as a row, and tells a damaged row from a line that was never meant as one.
import ./cells { Tenths, Watts, read_door, read_power, read_temperature }
import ./splitting { Separator, is_comment, split }
import ./stamps { DateOrder, Stamp, is_time, read_stamp }
import ./units { PowerUnit, Scale }

// A row only has a scale if it names one itself.
pub data Row {
  stamp: Stamp,
  temperature: Tenths,
  watts: Watts,
  is_door_open: Bool,
  scale: Scale? = none,
}

pub table Problem | label: Str {
  columns         | "not a whole row"
  time            | "can't read the time"
  temperature     | "can't read the temperature"
  power           | "can't read the power"
  door            | "can't read the door"
  out_of_order    | "time is out of order"
  reordered       | "reordered heading"
  energy          | "energy, not power"
}

// The time may be spread over two columns, with the date in the first.
pub data Columns { count: Size, time: List<Size>, temperature: Size, power: Size, door: Size }

pub const usual_columns = Columns { count: 4, time: [0], temperature: 1, power: 2, door: 3 }
pub const dated_columns = Columns { count: 5, time: [0, 1], temperature: 2, power: 3, door: 4 }

pub data Cells { time: Text, temperature: Text, power: Text, door: Text, scale: Scale? }

// How a log's rows are written.
pub data RowFormat {
  separator: Separator,
  // This is none if no heading gives them, and they're then in the usual order.
  columns: Columns?,
  date_order: DateOrder = :day_first,
  power_unit: PowerUnit = :watts,
  is_door_reversed: Bool = false,
  // This is none if nothing in the log shows what it is.
  decimal_mark: u8? = none,
}

pub fn RowFormat.read_row(self, line: Str) -> Row {
  cells = @cells_of(line) else fail Problem.columns
  watts = read_power(cells.power, @power_unit, decimal_mark: @decimal_mark)
  Row {
    stamp: read_stamp(cells.time, @date_order) else fail Problem.time,
    temperature: read_temperature(cells.temperature) else fail Problem.temperature,
    watts: watts else fail Problem.power,
    is_door_open: (read_door(cells.door) else fail Problem.door) != @is_door_reversed,
    scale: cells.scale,
  }
}

pub fn RowFormat.cells_of(self, line: Str) -> Cells? {
  var values = try split(line, @separator)

  // Some loggers end each row with a separator.
  if values.size > (@columns?.count else 4) and values[values.size - 1].is_blank() { values.pop() }

  columns = @columns else try unnamed_columns(values)
  if values.size != columns.count { return none }

  Cells {
    time: columns.time.map(at => values[at].trim()).join(" "),
    temperature: values[columns.temperature],
    power: values[columns.power],
    door: values[columns.door],
    scale: Scale.of_row(values, columns.temperature),
  }
}

// A fifth cell is only expected if the first needs the second to make a time.
fn unnamed_columns(values: [Text]) -> Columns? {
  match values.size {
    4 => usual_columns
    5 if not is_time(values[0]) => dated_columns
    else => none
  }
}

// The columns that a row may be read by.
pub fn RowFormat.orders(self) -> List<Columns> {
  if @columns is some(columns) { [columns] } else { [usual_columns, dated_columns] }
}

// However damaged, a line is a row if it has a time where a row would, and more besides. A title
// such as "Started,2027-01-04 10:00" isn't one, even if a spreadsheet pads it with blank cells.
pub fn RowFormat.is_meant_as_row(self, line: Str) -> Bool {
  if is_comment(line) { return false }
  if @cells_of(line) is some(cells)
      and is_time(cells.time)
      and filled_cells(line, @separator).size > 2 {
    return true
  }

  // Any title has spaces in it, so those only count where they're the log's own separator.
  Separator.all.any(separator => {
    (separator != :spaces or @separator == :spaces) and begins_with_time(line, separator)
  })
}

fn begins_with_time(line: Str, separator: Separator) -> Bool {
  values = filled_cells(line, separator)
  (values.size > 1 and is_time(values[0])) or (values.size > 2 and is_time(values[..2].join(" ")))
}

fn filled_cells(line: Str, separator: Separator) -> List<Text> {
  values = split(line, separator) else return []
  values.filter(value => not value.is_blank())
}

// Whether there's a time anywhere among three cells or more. Only `is_meant_as_row` says what's a
// row, but it goes by the heading, so the search for that has just this to narrow it down.
pub fn has_a_time(cells: [Text]) -> Bool {
  cells.size > 2 and (cells.any(cell => is_time(cell)) or is_time(cells[..2].join(" ")))
}
