import ../testing/any_log { Visit }
import ../testing/examine { Examined, examine }

test "a bracket covers just its own lines, and closes at an unreadable one" {
  Examined { log, activity, .. } = examine("""
    10:00,4,2,0
    10:02,4,110,0
    # Sounds normal.
    10:04,4,110,0
    10:06,4,110,0
    10:08,4,
    10:10,4,2,0
    10:12,4,700,0
    10:14,4,2,0
    """)
  brackets = List.filled_by(
    9,
    line => bracket_on(log, activity, line).map(found => "{found.kind.name} {found.place.name}")
      else "",
  )
  expect brackets
    == ["", "run top", "run middle", "run middle", "run bottom", "", "", "failed_start only", ""]

  expect reading_on(log, 5) is none and reading_on(log, 6) == 4
  expect gap_notice(log, activity, 3) is none
    and gap_notice(log, activity, 4) == "Unknown time: 4\u{a0}min"
}

test "each row that isn't resting has its own bracket, and each gap has a notice" (visit: Visit) {
  Examined { log, limits, activity: found, .. } = visit.examine()
  all = found.runs.map(span => (Kind.run, span))
    + found.defrosts.map(span => (Kind.defrost, span))
    + found.failed_starts.map(span => (Kind.failed_start, span))
    + found.unclear.map(span => (Kind.unclear, span))
    + found.power_cuts.map(span => (Kind.power_cut, span))

  for at, reading in log.readings {
    shown = bracket_on(log, found, reading.line).map(bracket => (bracket.kind, bracket.span))
    expect shown == all.first_where(((_, span)) => span.has(at))
    is_in_cut = found.power_cuts.any(cut => cut.has(at))
    expect (shown is none) == (reading.watts < limits.running and not is_in_cut)
    expect reading_on(log, reading.line) == at
    expect (gap_notice(log, found, at) is not none) == found.gaps.any(gap => gap.last == at)
  }
}
