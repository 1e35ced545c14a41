// A log is read in one order throughout. This says whether a heading keeps to it.
import ./layout { Columns, Layout, Problem, named_columns, names_in }

// What a heading means for the rows below it, as far as the next heading.
pub type Ruling = followed | refused(Problem)

// This is none for a line that isn't a heading.
pub fn rule_on(layout: Layout, line: Str) -> Ruling? {
  if layout.is_meant_as_row(line) { return none }

  named = try named_columns(try names_in(line, layout.separator))
  if layout.orders().any(order => keeps_to(named, order)) { :followed } else { :refused(:reordered) }
}

fn keeps_to(named: Columns, order: Columns) -> Bool {
  named.time == order.time
    and named.temperature == order.temperature
    and named.power == order.power
    and named.door == order.door
}
