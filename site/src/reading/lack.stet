// What's missing from a heading that kept a log's first rows from being read.
import ./headings { Heading, Headings, top_of }
import ./log { Log }
import ./places { Needed }
import ./rows { dated_columns, usual_columns }
import ./splitting { Separator }

pub type Lack = column(Needed) | only_energy(name: Text)

pub fn find_lack(log: Log) -> Lack? {
  first = log.lines.find_where(line => line.content is :row(_) | :unreadable(:reordered | :energy))
  if first is some(at) and log.lines[at].content is :row(_) { return none }

  lines = log.text.split('\n').list()
  end = first else top_of(lines).size

  // With no readable row, nothing has shown which separator is the log's.
  for separator in Separator.all {
    headings = Headings(lines, separator)
    for at in reverse 0..end {
      if headings.heading_on(lines, at) is some(heading) { return lack_of(heading) }
    }
  }

  none
}

fn lack_of(heading: Heading) -> Lack? {
  places = heading.places
  if places.energy is some(at) { return :only_energy(heading.names[at].trim()) }
  if places.keep_to(if places.time.size == 2 { dated_columns } else { usual_columns }) {
    return none
  }

  :column(try places.missing().first())
}
