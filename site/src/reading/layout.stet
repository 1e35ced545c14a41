// Guesses how a log is written, by trying each separator and order of dates on some of its lines.
import ./cells { read_power, without_thousands_mark }
import ./headings { Headings, choose_headings }
import ./rows { RowFormat }
import ./splitting { is_comment }
import ./stamps { DateOrder, day, is_time }
import ./units { PowerUnit }

const lines_to_try = 120

// If the day is taken for the month, the clock moves by more than this at midnight.
const leap = 20 * day

pub type Layout { pub readonly headings: Headings, pub readonly format: RowFormat }

// Chooses the layout that reads the most lines. Dates such as 03/04 read either way, and then the
// right order is the one that doesn't leap a month at midnight.
pub fn Layout.guess(lines: [Str], is_door_reversed: Bool = false) -> Layout {
  var layouts = List<Layout>()
  for headings in choose_headings(lines) {
    units = headings.names_with_units(:power).filter_map(name => PowerUnit.named_in(name))
    power_unit = units.first() else :watts
    for date_order in DateOrder.all {
      format = RowFormat { ..headings.row_format(), date_order, power_unit, is_door_reversed }
      layouts.push(Layout { headings, format })
    }
  }

  // The first and last rows are always tried, since the others may all be bad, or all on one day.
  filled = lines.filter(line => not line.is_blank() and not is_comment(line))
  first = filled.find_where(line => can_any_read(layouts, line)) else return layouts[0]
  last = filled.find_last_where(line => can_any_read(layouts, line)) else panic("there's a first")
  var sample = List<Str>()
  for at in first..last by (last - first) / lines_to_try + 1 { sample.push(filled[at]) }
  sample.push(filled[last])

  for edit layout in layouts {
    layout.format.decimal_mark = find_decimal_mark(layout.format, sample)
  }

  layouts.min_by(layout => misfit(layout.format, sample)) else panic("there's always a layout")
}

fn can_any_read(layouts: [Layout], line: Str) -> Bool {
  for layout in layouts {
    _ = layout.format.read_row(line) catch _ { continue }
    return true
  }

  false
}

// One row may not show what the comma in 1,200 W means, so the whole sample decides.
fn find_decimal_mark(format: RowFormat, sample: [Str]) -> u8? {
  rows = sample.filter_map(line => format.cells_of(line)).filter(cells => is_time(cells.time))
  certain =
    rows.map(cells => cells.temperature + without_thousands_mark(cells.power.trim(), none)).join("")
  if certain.count(",") > certain.count(".") { return ',' }
  if certain.has('.') or format.separator == :comma { return '.' }

  // No fridge draws over a kilowatt all the time, so a mark that's never left out is a decimal one.
  for mark in ".,".bytes {
    if rows.all(cells => cells.power.has(mark) or read_power(cells.power, :watts) is none) {
      return mark
    }
  }

  none
}

// How many lines it can't read or has to leap to, and then how long it makes the log.
fn misfit(format: RowFormat, sample: [Str]) -> (Int, Int) {
  var times = List<Int>()
  for line in sample {
    row = format.read_row(line) catch _ { continue }
    times.push(row.stamp.seconds)
  }

  var leaps = 0
  for at in 1..times.size {
    if (times[at] - times[at - 1]).abs() > leap { leaps += 1 }
  }

  (sample.size - times.size + leaps, (times.max() else 0) - (times.min() else 0))
}
