import ../testing/any_log { Visit, bears_on }
import ../testing/examine { Examined, examine }
import ../testing/sketch { Part, ends, garbled, missing, rows, sketch }

type Found = List<(Sign, List<(Int, Int)>)>

fn evidence_of(parts: [Part]) -> Found {
  examine(sketch(parts)).accounts[0].evidence.map(item => (item.sign, ends(item.spans)))
}

test "the spikes behind a spell are those since the last run, however long before it" {
  (spike, pause, run) = (rows(1, watts: 700), rows(4), rows(10, watts: 110))
  found = evidence_of([
    pause,
    spike,
    pause,
    run,
    pause,
    spike,
    pause,
    spike,
    pause,
    spike,
    rows(60),
    rows(30, degrees: "8.0"),
    run,
  ])
  expected: Found = [
    (:failed_starts(5400), [(23, 23), (28, 28), (33, 33)]),
    (:rested, [(94, 123)]),
    (:no_cause, [(74, 94)]),
    (:recovered, [(124, 124)]),
  ]
  expect found == expected
}

test "a spike isn't tied to a spell across unknown time, which may hold a run" {
  hole = each(missing(30), garbled(30))
  found =
    evidence_of([rows(4), rows(1, watts: 700), rows(5), hole, rows(20, degrees: "8.0"), rows(1)])
  expected: Found = [(:rested, [(10, 29)]), (:unknown_time, [(9, 10)]), (:recovered, [(30, 30)])]
  expect found == expected
}

test "unknown time in a spell doesn't make two short rests a long one" {
  warm = rows(10, degrees: "8.0")
  expect evidence_of([rows(30), warm, missing(120), warm, rows(1)])
    .all(((sign, _)) => sign != :rested)
}

test "a rest is evidence from 15 minutes, and a run after 3 hours" {
  expect evidence_of([rows(30), rows(15, 2, "8.0"), rows(1)])[0].0 == :rested
  expect evidence_of([rows(30), rows(14, 2, "8.0"), rows(1)])[0].0 == :no_cause
  expect evidence_of([rows(30), rows(181, 110, "8.0"), rows(1)])[0].0 == :long_run
  expect evidence_of([rows(30), rows(180, 110, "8.0"), rows(1)])[0].0 == :no_cause
}

test "an iced-up fridge runs on, without a defrost, until the log ends" {
  expected: Found = [
    (:long_run, [(600, 899)]),
    (:overdue_defrost, [(0, 899)]),
    (:no_cause, [(780, 800)]),
    (:log_ends, [(899, 899)]),
  ]
  expect evidence_of([rows(600), rows(200, watts: 110), rows(100, 110, "8.0")]) == expected
}

test "a spell that fades still shows its cause and its recovery" {
  expected: Found = [(:door_open, [(30, 31)]), (:recovered, [(42, 42)])]
  expect evidence_of([rows(30), rows(2, door: "open"), rows(10, degrees: "8.0"), rows(1)])
    == expected
}

fn is_in(spans: [Span], at: Int) -> Bool { spans.any(span => span.first <= at <= span.last) }

fn seconds_in(log: Log, found: Activity, span: Span) -> Int {
  next = min(span.last + 1, log.readings.size - 1)
  unknown = found.gaps
    .filter(gap => span.has(gap.first))
    .sum(gap => log.readings[gap.last].clock - log.readings[gap.first].clock)
  log.readings[next].clock - log.readings[span.first].clock - unknown
}

// Whether there's nothing but rests, cuts and failed starts from a spike to a spell's nearest row.
fn is_tied_to(found: Activity, spike: Span, warm: Span) -> Bool {
  nearest = spike.first.clamp(warm.first, warm.last)
  (from, to) = (min(spike.first, nearest), max(spike.first, nearest))
  for at in from..=to {
    if not is_in(found.rests + found.power_cuts + found.failed_starts, at) { return false }
  }

  not found.gaps.any(gap => from <= gap.first < to)
}

fn cited(account: Account, is_wanted: fn(Sign) -> Bool) -> List<Span> {
  account.evidence.filter(item => is_wanted(item.sign)).flat_map(item => item.spans)
}

// The claims say that the evidence is true. This is the other half.
test "no evidence is left out, or given twice" (visit: Visit) {
  Examined { log, limits, activity: found, accounts } = visit.examine()
  for account in accounts {
    spell = account.spell
    (warm, near) = (spell.span, Span { first: spell.lead_up.first, last: spell.span.last })
    expect cited(account, sign => sign is :failed_starts(_))
      == found.failed_starts.filter(spike => is_tied_to(found, spike, warm))

    rests = found.rests
      .filter(rest => rest.overlaps(warm))
      .map(rest => Span { first: max(rest.first, warm.first), last: min(rest.last, warm.last) })
    faults = rests.filter(rest => seconds_in(log, found, rest) >= 15 * 60)
      + found.runs.filter(run => seconds_in(log, found, run) > limits.long_run)
      + found.overdue_defrosts
    expect cited(account, sign => sign is :rested | :long_run | :overdue_defrost)
      == faults.filter(span => spell.needs_explaining() and span.overlaps(warm))

    expect cited(account, sign => sign is :power_cut | :short_cycling(_))
      == (found.power_cuts + found.short_cycling).filter(
        span => spell.needs_explaining() and bears_on(log, limits, span, warm)
      )

    expect cited(account, sign => sign == :door_left_open) == spell.doors_left_open
    expect cited(account, sign => sign == :door_open) == found.openings.filter(
      span => span.overlaps(near) and not is_in(spell.doors_left_open, span.last)
    )
    expect cited(account, sign => sign == :heater_stuck_on) == spell.stuck_heaters
    expect cited(account, sign => sign == :defrost) == found.defrosts.filter(
      span => span.overlaps(near) and not is_in(spell.stuck_heaters, span.last)
    )
    expect cited(account, sign => sign == :no_cause).is_empty()
      == (spell.verdict.reason() != :no_cause)

    expect cited(account, sign => sign == :unknown_time)
      == found.gaps.filter(gap => gap.overlaps(near))
    bounds =
      cited(account, sign => sign is :log_starts | :log_ends | :unreadable_end(_) | :recovered)
    expect bounds.size == if near.first == 0 { 2 } else { 1 }
  }
}
