import ../testing/any_log { Visit }
import ../testing/examine { Examined, examine }
import ../testing/sketch { Part, garbled, missing, rows, sketch }
import ../testing/usual_log { Change, four_defrosts, four_runs, up_to_row }

// The usual and the longest length in minutes, and the longest's first and last row on the page.
fn figures(parts: [Part], beat: Beat) -> (Int, Int, Int, Int)? {
  Examined { log, limits, activity, .. } = examine(sketch(parts))
  found = try measure(log, limits, activity, beat)
  lines = found.span.lines(log)
  (found.usual / 60, found.longest / 60, lines.first + 1, lines.last + 1)
}

test "the usual length is the shorter middle one, and the longest is the earliest on a tie" {
  parts =
    up_to_row(101, [:draw(12, 16, 110), :draw(27, 36, 110), :draw(57, 66, 110), :draw(87, 91, 110)])
  expect figures(parts, :run) == (10, 20, 27, 36)
  expect figures(parts, :rest) == (40, 40, 37, 56)
}

test "a run at an end of the log isn't measured, but the rest beside it is" {
  parts = up_to_row(61, [:draw(2, 21, 110), :draw(32, 36, 110), :draw(52, 61, 110)])
  expect figures(parts, :run) == (10, 10, 32, 36)
  expect figures(parts, :rest) == (20, 30, 37, 51)
}

test "unreadable rows beyond a run don't keep it from being at the log's end" {
  parts = up_to_row(61, [:draw(2, 21, 110), :draw(42, 61, 110), :bad(2, 3), :bad(61, 61)])
  expect figures(parts, :run) is none
}

test "a rest with a failed start, an unclear draw or a defrost in it is left out" {
  parts = four_runs([each(Change.draw(70, 70, 750), :draw(70, 70, 110), :draw(70, 79, 400))])
  expect figures(parts, :run) == (20, 30, 42, 56)
  expect figures(parts, :rest) == (30, 40, 22, 41)
}

test "so is one with a power cut or an unreadable row anywhere in it" {
  parts = four_runs([
    each(Change.draw(70, 74, 0), :draw(57, 86, 0), :bad(57, 57), :bad(70, 70), :bad(86, 86)),
  ])
  expect figures(parts, :rest) == (30, 40, 22, 41)
}

test "rows at 0 W that are no power cut are part of a rest" {
  expect figures(four_runs([:draw(70, 73, 0)]), :rest) == (40, 60, 57, 86)
}

test "rows that are missing between two runs are no rest" {
  (run, rest, hole) = (rows(10, 110), rows(20), missing(5))
  between = each<List<Part>>([hole], [hole, rest], [rest, hole, rest], [rest, hole])
  expect figures([rest, run][..] + between + [run, rest], :rest) is none
}

test "a run is left out if a bad row splits it, or is just before or just after it" {
  row = each(41, 42, 49, 56, 57)
  expect figures(four_runs([:bad(row, row)]), :run) == (20, 20, 12, 21)
}

test "but not for a bad row that's any further off" {
  expect figures(four_runs([:bad(40, 40), :bad(58, 58)]), :run) == (20, 30, 42, 56)
}

test "defrost to defrost is counted through rows at 0 W that are no power cut" {
  expect figures(four_defrosts([:draw(300, 303, 0)]), :between_defrosts) == (480, 600, 272, 571)
}

test "but not through a power cut, anywhere in the wait" {
  parts = four_defrosts([each(Change.draw(300, 400, 0), :draw(282, 286, 0), :draw(567, 571, 0))])
  expect figures(parts, :between_defrosts) == (480, 480, 32, 271)
}

test "nor through unknown time, which could hide a defrost" {
  parts = four_defrosts([each(Change.bad(400, 400), :bad(571, 571))])
  expect figures(parts, :between_defrosts) == (480, 480, 32, 271)

  (defrost, rest) = (rows(20, 400), rows(60))
  hidden = [rest, defrost, rest, each(missing(20), garbled(20)), rest, defrost, rest]
  expect figures(hidden, :between_defrosts) is none
}

// What README.md says to count, going by what Events lists.
fn counted_slowly(log: Log, found: Activity, beat: Beat) -> List<Span> {
  var spans = List<Span>()
  match beat {
    :run => for run in found.runs {
      if found.gaps.any(gap => gap.overlaps(run)) { continue }
      if not run.has(0) and not run.has(log.readings.size - 1) { spans.push(run) }
    }
    :rest => for at in 1..found.runs.size {
      (first, last) = (found.runs[at - 1].last + 1, found.runs[at].first - 1)
      if found.gaps.any(gap => first <= gap.last <= last + 1) { continue }
      others = found.defrosts + found.failed_starts + found.unclear + found.power_cuts
      if not others.any(other => first <= other.first <= last) { spans.push(Span { first, last }) }
    }
    :between_defrosts => for at in 1..found.defrosts.size {
      span = Span { first: found.defrosts[at - 1].first, last: found.defrosts[at].first - 1 }
      if not (found.gaps + found.power_cuts).any(other => span.has(other.first)) {
        spans.push(span)
      }
    }
  }

  spans
}

test "the rhythm agrees with a slow model" (visit: Visit) {
  Examined { log, limits, activity: found, .. } = visit.examine()
  for beat in Beat.all {
    var timed = counted_slowly(log, found, beat)
      .map(span => (log.readings[span.last + 1].clock - log.readings[span.first].clock, span))
    timed.sort_by(((seconds, span)) => (-seconds, span.first))
    expected = timed.first()
      .map(((longest, span)) => Measure { usual: timed[timed.size / 2].0, longest, span })
    expect measure(log, limits, found, beat) == expected
  }
}
