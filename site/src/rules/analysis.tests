import ./limits { Thresholds }
import ./sketch { Part, ends, garbled, missing, rows, sketch }

type Found = List<(Sign, List<(Int, Int)>)>

fn evidence_of(parts: [Part]) -> Found {
  log = Log(sketch(parts))
  accounts = analyze(log, Thresholds().limits(log, :celsius)).accounts
  accounts[0].evidence.map(item => (item.sign, ends(item.spans)))
}

test "the spikes behind a spell are those since the last run, however long before it" {
  (spike, pause, run) = (rows(1, watts: 700), rows(4), rows(10, watts: 110))
  found = evidence_of([
    pause,
    spike,
    pause,
    run,
    pause,
    spike,
    pause,
    spike,
    pause,
    spike,
    rows(60),
    rows(30, degrees: "8.0"),
    run,
  ])
  expected: Found = [
    (:failed_starts(5400), [(23, 23), (28, 28), (33, 33)]),
    (:rested, [(94, 123)]),
    (:no_cause, [(74, 94)]),
    (:recovered, [(124, 124)]),
  ]
  expect found == expected
}

test "a spike isn't tied to a spell across unknown time, which may hold a run" {
  hole = each(missing(30), garbled(30))
  found =
    evidence_of([rows(4), rows(1, watts: 700), rows(5), hole, rows(20, degrees: "8.0"), rows(1)])
  expected: Found = [(:rested, [(10, 29)]), (:unknown_time, [(9, 10)]), (:recovered, [(30, 30)])]
  expect found == expected
}

test "unknown time in a spell doesn't make two short rests a long one" {
  warm = rows(10, degrees: "8.0")
  expect evidence_of([rows(30), warm, missing(120), warm, rows(1)])
    .all(((sign, _)) => sign != :rested)
}

test "an iced-up fridge runs on, without a defrost, until the log ends" {
  expected: Found = [
    (:long_run, [(600, 899)]),
    (:skipped_defrost, [(0, 899)]),
    (:no_cause, [(780, 800)]),
    (:log_ends, [(899, 899)]),
  ]
  expect evidence_of([rows(600), rows(200, watts: 110), rows(100, 110, "8.0")]) == expected
}

test "a spell that fades still shows its cause and its recovery" {
  expected: Found = [(:door_open, [(30, 31)]), (:recovered, [(42, 42)])]
  expect evidence_of([rows(30), rows(2, door: "open"), rows(10, degrees: "8.0"), rows(1)])
    == expected
}
