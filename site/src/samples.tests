import ./reading/log { Log }
import ./rules/analysis { Analysis, analyze }
import ./rules/limits { Thresholds }
import ./rules/spells { Verdict }

fn analysis_of(sample: Sample) -> Analysis {
  log = Log(sample.text())
  analyze(log, Thresholds().limits(log, :celsius))
}

fn open_verdicts(analysis: Analysis) -> List<Verdict> {
  analysis.accounts
    .map(account => account.spell.verdict)
    .filter(verdict => verdict is not :accounted(_))
}

test "the healthy fridge gets warm, but leaves nothing to explain" {
  found = analysis_of(:healthy)
  expect found.accounts.size > 5 and open_verdicts(found).is_empty()
  expect found.activity.failed_starts.is_empty()

  // It defrosts nine times in three days, once while the logger is off.
  expect found.activity.defrosts.size == 8 and found.activity.skipped_defrosts.is_empty()
}

test "the fridge with a bad relay stalls twice, and a gap hides why it warmed a third time" {
  found = analysis_of(:start_relay)
  expect open_verdicts(found) == [:no_cause, :no_cause, :uncertain]
  expect found.activity.failed_starts.size == 3 + 1 + 3
  expect found.activity.skipped_defrosts.is_empty()
}

test "the fridge with a dead heater stops defrosting, and then can't keep cold" {
  found = analysis_of(:defrost_heater)
  expect found.activity.defrosts.size == 2 and found.activity.skipped_defrosts.size == 1
  expect found.accounts.last() is some(last) and last.evidence.any(item => item.sign == :long_run)
}
