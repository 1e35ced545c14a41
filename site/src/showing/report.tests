import ../testing/any_log { Visit }
import ../testing/examine { examine }
import ../testing/sketch { sketch }
import ./events { list_events }
import ./margin { annotate }
import ./timeline { Timeline }
import ./trace { Axes }

const stray_marks = "0129,.:-+ \t\r\n\"#zF"

// The claims leave out a call that panics.
test "however a log is damaged, it's reported and drawn" (visit: Visit, slips: List<(u16, u8)>) {
  var bytes = List<u8>()
  bytes.extend("time,temp,power,door\n{sketch(visit.parts())}")
  for (place, mark) in slips {
    bytes[place % bytes.size] = stray_marks[mark % stray_marks.size]
  }

  found = examine(bytes.utf8_lossy(), moved: visit.dials())
  (log, limits, stories) = (found.log, found.limits, found.stories())

  report = write_report("Damaged", log, none, Thresholds(), limits, found.activity, stories)
  notes = annotate(log, stories)
  for story in stories {
    expect report.contains("({words.rows(story.span.lines(log))})")
    expect notes.get(story.span.first)?.text == story.title
  }

  expect list_events(log, limits, found.activity).all(event => event.last_line < log.lines.size)
  expect Timeline(log).curve(log, limits, Axes(log, limits)).is_empty() == log.readings.is_empty()
}
