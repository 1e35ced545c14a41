// Works out which columns a log has, and reads one line at a time by them.
import csv
import ./cells { Tenths, Watts, read_door, read_power, read_temperature, without_thousands_mark }
import ./comments { find_heading_comments, is_comment }
import ./headings { has_headed_rows, rule_on }
import ./scale { Scale }
import ./stamps { DateOrder, Stamp, day, read_stamp }
import ./units { PowerUnit, is_energy }

// A heading below some rows has to come within this many lines. A layout is tried on about as many.
const lines_to_try = 120

// If the day is taken for the month, the clock moves by more than this at midnight.
const leap = 20 * day

// A row only has a scale if it names one itself.
pub data Row {
  stamp: Stamp,
  temperature: Tenths,
  watts: Watts,
  is_door_open: Bool,
  scale: Scale? = none,
}

pub table Problem | label: Str {
  columns         | "not a whole row"
  time            | "can't read the time"
  temperature     | "can't read the temperature"
  power           | "can't read the power"
  door            | "can't read the door"
  out_of_order    | "time is out of order"
  reordered       | "reordered heading"
  energy          | "energy, not power"
}

pub type Measurement = temperature | power | door

pub type Separator = tab | semicolon | comma | bar | spaces

// The time may be spread over two columns, with the date in the first.
pub data Columns { count: Size, time: List<Size>, temperature: Size, power: Size, door: Size }

pub const usual_columns = Columns { count: 4, time: [0], temperature: 1, power: 2, door: 3 }
pub const dated_columns = Columns { count: 5, time: [0, 1], temperature: 2, power: 3, door: 4 }

data Cells { time: Text, temperature: Text, power: Text, door: Text, scale: Scale? }

data Heading { line: Size, names: List<Text>, columns: Columns }

pub type Layout {
  pub readonly separator: Separator,
  order: DateOrder,
  heading: Heading? = none,
  // The cells of a heading that leaves a name out. It gives units, but no order.
  three_names: List<Text> = [],
  heading_comments: Set<Size>,
  power_unit: PowerUnit = :watts,
  is_door_reversed: Bool = false,
  // This is none if nothing in the log shows what it is.
  decimal_mark: u8? = none,
}

// The layout that takes the columns in their usual order.
pub fn Layout.unnamed(lines: [Str], separator: Separator) -> Layout {
  Layout { separator, order: :day_first, heading_comments: find_heading_comments(lines, separator) }
}

// Chooses the layout that reads the most lines. Dates such as 03/04 read either way, and then the
// right order is the one that doesn't leap a month at midnight.
pub fn Layout.guess(lines: [Str], is_door_reversed: Bool = false) -> Layout {
  top = top_of(lines)
  var layouts = List<Layout>()
  for separator in Separator.all {
    var layout = Layout.unnamed(lines, separator)
    layout.find_headings(top)
    power_unit = layout.names_with_units(:power)
        .filter_map(name => PowerUnit.named_in(name))
        .first()
      else :watts
    for order in DateOrder.all {
      layouts.push(Layout { ..layout, order, power_unit, is_door_reversed })
    }
  }

  // The first and last rows are always tried, since the others may all be bad, or all on one day.
  filled = lines.filter(line => not line.is_blank() and not is_comment(line))
  first =
    filled.find_where(line => layouts.any(layout => layout.can_read(line))) else return layouts[0]
  last = filled.find_last_where(line => layouts.any(layout => layout.can_read(line)))
    else panic("there's a first")
  var sample = List<Str>()
  for at in first..last by (last - first) / lines_to_try + 1 { sample.push(filled[at]) }
  sample.push(filled[last])

  for edit layout in layouts { layout.decimal_mark = layout.find_decimal_mark(sample) }
  layouts.min_by(layout => layout.misfit(sample)) else panic("there's always a layout")
}

fn Layout.can_read(self, line: Str) -> Bool {
  _ = @read_row(line) catch _ { return false }
  true
}

// One row may not show what the comma in 1,200 W means, so the whole sample decides.
fn Layout.find_decimal_mark(self, sample: [Str]) -> u8? {
  rows = sample.filter_map(line => @cells_of(line)).filter(cells => is_time(cells.time))
  certain =
    rows.map(cells => cells.temperature + without_thousands_mark(cells.power.trim(), none)).join("")
  if certain.count(",") > certain.count(".") { return ',' }
  if certain.has('.') or @separator == :comma { return '.' }

  // No fridge draws over a kilowatt all the time, so a mark that's never left out is a decimal one.
  for mark in ".,".bytes {
    if rows.all(cells => cells.power.has(mark) or read_power(cells.power, false) is none) {
      return mark
    }
  }

  none
}

// How many lines it can't read or has to leap to, and then how long it makes the log.
fn Layout.misfit(self, sample: [Str]) -> (Int, Int) {
  var times = List<Int>()
  for line in sample {
    row = @read_row(line) catch _ { continue }
    times.push(row.stamp.seconds)
  }

  var leaps = 0
  for at in 1..times.size {
    if (times[at] - times[at - 1]).abs() > leap { leaps += 1 }
  }

  (sample.size - times.size + leaps, (times.max() else 0) - (times.min() else 0))
}

fn Layout.cells_of(self, line: Str) -> Cells? {
  var values = try split(line, @separator)

  // Some loggers end each row with a separator.
  if values.size > (@heading?.columns.count else 4) and values[values.size - 1].is_blank() {
    values.pop()
  }

  columns = @heading?.columns else try unnamed_columns(values)
  if values.size != columns.count { return none }

  Cells {
    time: columns.time.map(at => values[at].trim()).join(" "),
    temperature: values[columns.temperature],
    power: values[columns.power],
    door: values[columns.door],
    scale: Scale.of_row(values, columns.temperature),
  }
}

pub fn Layout.read_row(self, line: Str) -> Row {
  cells = @cells_of(line) else fail Problem.columns
  watts = read_power(cells.power, @power_unit == :kilowatts, decimal_mark: @decimal_mark)
  Row {
    stamp: read_stamp(cells.time, @order) else fail Problem.time,
    temperature: read_temperature(cells.temperature) else fail Problem.temperature,
    watts: watts else fail Problem.power,
    is_door_open: (read_door(cells.door) else fail Problem.door) != @is_door_reversed,
    scale: cells.scale,
  }
}

pub fn Layout.has_heading(self) -> Bool { @heading is not none }

pub fn Layout.is_as_wide_as_a_row(self, line: Str) -> Bool {
  @cells_of(line.trim_prefix("# ")) is not none
}

pub fn Layout.is_in_heading(self, line: Size) -> Bool {
  @heading is some(heading) and line <= heading.line
}

// However damaged, a line is a row if it has a time where a row would, and more besides. A title
// such as "Started,2027-01-04 10:00" isn't one, even if a spreadsheet pads it with blank cells.
pub fn Layout.is_meant_as_row(self, line: Str) -> Bool {
  if is_comment(line) { return false }
  if @cells_of(line) is some(cells)
      and is_time(cells.time)
      and filled_cells(line, @separator).size > 2 {
    return true
  }

  // Any title has spaces in it, so those only count where they're the log's own separator.
  Separator.all.any(separator => {
    (separator != :spaces or @separator == :spaces) and begins_with_time(line, separator)
  })
}

fn begins_with_time(line: Str, separator: Separator) -> Bool {
  values = filled_cells(line, separator)
  (values.size > 1 and is_time(values[0])) or (values.size > 2 and is_time(values[..2].join(" ")))
}

// Whether a line has a time and more besides, for when its columns aren't known.
pub fn looks_like_row(cells: [Text]) -> Bool {
  cells.size > 2 and (cells.any(cell => is_time(cell)) or is_time(cells[..2].join(" ")))
}

fn is_time(text: Str) -> Bool {
  DateOrder.all.any(order => read_stamp(text, order) is not none)
}

fn filled_cells(line: Str, separator: Separator) -> List<Text> {
  values = split(line, separator) else return []
  values.filter(value => not value.is_blank())
}

// The names that may give a measurement's unit. The first that gives one counts.
pub fn Layout.names_with_units(self, measurement: Measurement) -> List<Text> {
  [@three_names, @heading?.names else []].filter_map(
    names => columns_for(names, measurement).first().map(at => names[at])
  )
}

// The headings of the columns that fit a measurement, as they're written. The first is read.
pub fn Layout.names_for(self, measurement: Measurement) -> List<Text> {
  heading = @heading else return []
  columns_for(heading.names, measurement).map(at => Text(heading.names[at].trim()))
}

// The columns that its rows may be read by.
pub fn Layout.orders(self) -> List<Columns> {
  if @heading is some(heading) { [heading.columns] } else { [usual_columns, dated_columns] }
}

// A fifth cell is only expected if the first needs the second to make a time.
fn unnamed_columns(values: [Text]) -> Columns? {
  match values.size {
    4 => usual_columns
    5 if not is_time(values[0]) => dated_columns
    else => none
  }
}

// The lines that a log's first heading may be among. Neither comments nor titles can use them up.
pub fn top_of(lines: [Str]) -> [Str] {
  first_row = lines.find_where(
    line => not is_comment(line)
      and Separator.all.any(
        separator => split(line, separator) is some(cells) and looks_like_row(cells)
      )
  )

  var count = 0
  for at, line in lines {
    if not is_comment(line) { count += 1 }
    if count >= lines_to_try and at >= (first_row else 0) { return lines[..at + 1] }
  }

  lines
}

// Finds the first line that names all four, and any that comes first with three. Until the rows
// begin, a later one that isn't a comment takes its place.
fn Layout.find_headings(edit self, lines: [Str]) {
  var has_rows = false
  for at, line in lines {
    if @is_meant_as_row(line) {
      has_rows = true
      continue
    }

    may_replace = not has_rows and not is_comment(line)
    if @has_heading() and not may_replace { continue }
    names = @names_on(lines, at) else continue
    is_followed = rule_on(self, lines, at) == :followed
    columns = named_columns(names) else {
      if is_followed and (may_replace or @three_names.is_empty()) { @three_names = names }
      continue
    }

    // It can't reorder the rows above it that have a heading of their own, with a name left out.
    if has_rows and not is_followed and has_headed_rows(self, lines[..at]) { return }

    // Three names above it are then a title.
    if not has_rows { @three_names = [] }
    @heading = Heading { line: at, names, columns }
  }
}

// The cells of a line that may be a heading. This is none for a comment that isn't one.
pub fn Layout.names_on(self, lines: [Str], at: Size) -> List<Text>? {
  if is_comment(lines[at]) and not @heading_comments.has(at) { return none }
  names_in(lines[at], @separator)
}

pub fn names_in(line: Str, separator: Separator) -> List<Text>? {
  split(line.trim_prefix("# "), separator)
}

fn named_columns(names: [Text]) -> Columns? {
  time = time_columns(names)
  if time.is_empty() { return none }

  temperature = try columns_for(names, :temperature).first()
  power = try columns_for(names, :power).first()
  door = try columns_for(names, :door).first()

  // A title may have all the same words, but not a column for each.
  if Set.of(time + [temperature, power, door]).size < time.size + 3 { return none }
  Columns { count: names.size, time, temperature, power, door }
}

pub fn time_columns(names: [Text]) -> List<Size> {
  date = find_columns(names, ["date"]).first()
  clock = find_columns(names, ["time"]).first()
  [date, if clock == date { none } else { clock }].filter_map(at => at)
}

const temperature_clues = ["temp", "°", "℃", "℉"]
const power_clues = ["power", "watt", "draw", "(w)", "(kw)"]

// A probe may be named for where it is, as "door shelf temp" is, so its name fits nothing else.
pub fn columns_for(names: [Text], measurement: Measurement) -> List<Size> {
  probes = find_columns(names, temperature_clues)
  found = match measurement {
    :temperature => return probes
    :power => find_columns(names, power_clues).filter(at => not is_energy(names[at]))
    :door => find_columns(names, ["door"])
  }

  found.filter(at => not probes.has(at))
}

// A quick test that rules out most damaged rows. Any three of the four take in the temperature or
// the door, and every unit of energy has a W.
pub fn may_be_heading(line: Str) -> Bool {
  text = line.lower_ascii()
  temperature_clues.any(clue => text.contains(clue)) or text.contains("door") or text.has('w')
}

fn find_columns(names: [Text], clues: [Str]) -> List<Size> {
  var found = List<Size>()
  for at, name in names {
    if mentions(name, clues) and not mentions(name, ["ambient", "room"]) { found.push(at) }
  }

  found
}

fn mentions(name: Str, clues: [Str]) -> Bool {
  // These words only have a clue in them by chance.
  text =
    name.trim().lower_ascii().trim_prefix("indoor").trim_prefix("outdoor").replace("drawer", " ")
  clues.any(clue => text.contains(clue))
}

// Each line is split by itself, so that a stray quote spoils only the row that it's in.
fn split(line: Str, separator: Separator) -> List<Text>? {
  text = line.trim_prefix("\u{feff}").trim_suffix("\r")
  mark: csv.Separator = match separator {
    :tab => '\t'
    :semicolon => ';'
    :comma => ','
    :bar => '|'
    :spaces => return split_at_spaces(text)
  }

  var rows = csv.rows(text, mark) catch _ { return none }
  rows.pop()
}

fn split_at_spaces(line: Str) -> List<Text> {
  var values = List<Text>()
  for word in line.words() {
    if values.last() is some(previous) and continues(previous.lower_ascii(), word.lower_ascii()) {
      values[values.size - 1].add(" {word}")
    } else {
      values.push(word)
    }
  }

  values
}

// Whether a word belongs to the one before it, as a time does to its date or a unit to its number.
fn continues(previous: Str, word: Str) -> Bool {
  if previous == "date" and word == "time" { return true }

  // Unlike kW, this may be a column's whole name.
  if word is "kilowatt" | "kilowatts" {
    return read_power(previous, true) is not none or mentions(previous, power_clues)
  }

  word.has(':')
    or word.starts_with("(")
    or word is "am" | "pm" | "°c" | "°f" | "℃" | "℉" | "w" | "kw"
}
