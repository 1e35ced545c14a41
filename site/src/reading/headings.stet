// A log is read in one order throughout. This says whether a heading keeps to it, and what's
// missing from one that doesn't name all four columns.
import ./layout {
  Columns, Layout, Problem, Separator, columns_for, dated_columns, may_be_heading, time_columns,
  top_of, usual_columns,
}
import ./log { Log }
import ./units { is_energy }

// What a heading means for the rows below it, as far as the next heading.
pub type Ruling = followed | refused(Problem)

pub type Needed = time | temperature | power | door

pub type Lack = column(Needed) | only_energy(name: Text)

// Where a line puts those of the four that it names, each in a column of its own.
data Places { time: List<Size>, temperature: Size?, power: Size?, door: Size?, energy: Size? }

fn Places.new(names: [Text]) -> Places {
  temperature = columns_for(names, :temperature).first()
  power = columns_for(names, :power).first()
  door = columns_for(names, :door).first_where(at => at != power)
  time = time_columns(names).filter(at => at != temperature and at != power and at != door)

  // Beside a column of power, one of energy does no harm.
  energy: Size? = if power is none { names.find_where(name => is_energy(name)) } else { none }
  Places { time, temperature, power, door, energy }
}

fn Places.missing(self) -> List<Needed> {
  Needed.all.filter(needed => match needed {
    :time => @time.is_empty()
    :temperature => @temperature is none
    :power => @power is none
    :door => @door is none
  })
}

fn Places.keep_to(self, order: Columns) -> Bool {
  // One that leaves a name out may also name just the date, or just the time of day.
  (@time == order.time or (not @missing().is_empty() and @time.all(at => order.time.has(at))))
    and (@temperature is none or @temperature == order.temperature)
    and (@power is none or @power == order.power)
    and (@door is none or @door == order.door)
}

// A heading names at least three of the four, or has energy among three names or more.
fn as_heading(names: [Text]) -> Places? {
  places = Places(names)
  filled = names.filter(name => not name.is_blank())
  are_names = filled.size >= 3 and filled.all(name => not name.trim()[0].is_digit())
  if places.missing().size <= 1 or (places.energy is not none and are_names) {
    places
  } else {
    none
  }
}

pub fn is_heading(names: [Text]) -> Bool { as_heading(names) is not none }

pub fn names_the_time(names: [Text]) -> Bool { not Places(names).time.is_empty() }

// This is none for a line that leaves things as they were.
pub fn rule_on(layout: Layout, lines: [Str], index: Size) -> Ruling? {
  line = lines[index]
  if not may_be_heading(line) or layout.is_meant_as_row(line) { return none }
  names = try layout.names_on(lines, index)
  places = try as_heading(names)

  // A title may have some of the same words, but seldom as many cells as a row.
  missing = places.missing().size
  if missing > 0 and not layout.is_as_wide_as_a_row(line) { return none }

  // A separator at the end doesn't make a fifth column.
  filled = if names[names.size - 1].is_blank() { names.size - 1 } else { names.size }
  width = max(filled, usual_columns.count)
  orders = layout.orders().filter(order => order.door < width and places.keep_to(order))
  if orders.is_empty() { return :refused(:reordered) }
  if places.energy is some(at) and (not layout.has_heading() or at == orders[0].power) {
    return :refused(:energy)
  }

  if missing <= 1 { :followed } else { none }
}

// Whether some of these lines are rows with a heading above them.
pub fn has_headed_rows(layout: Layout, lines: [Str]) -> Bool {
  for at in 0..lines.size {
    if rule_on(layout, lines, at) is not none {
      return lines[at..].any(line => layout.is_meant_as_row(line))
    }
  }

  false
}

// What the heading lacks, if that kept the log's first rows from being read.
pub fn find_lack(log: Log) -> Lack? {
  first = log.lines.find_where(line => line.content is :row(_) | :unreadable(:reordered | :energy))
  if first is some(at) and log.lines[at].content is :row(_) { return none }

  lines = log.text.split('\n').list()
  end = first else top_of(lines).size

  // With no readable row, nothing has shown which separator is the log's.
  for separator in Separator.all {
    layout = Layout.unnamed(lines, separator)
    for at in reverse 0..end {
      names = layout.names_on(lines, at) else continue
      if as_heading(names) is some(places) { return places.lack(names) }
    }
  }

  none
}

fn Places.lack(self, names: [Text]) -> Lack? {
  if @energy is some(at) { return :only_energy(names[at].trim()) }
  if @keep_to(if @time.size == 2 { dated_columns } else { usual_columns }) { return none }
  :column(try @missing().first())
}
