import ./rules/spells { Verdict }
import ./testing/examine { Examined, examine }

fn open_verdicts(found: Examined) -> List<Verdict> {
  found.accounts
    .map(account => account.spell.verdict)
    .filter(verdict => verdict is not :accounted(_))
}

test "the healthy fridge gets warm, but leaves nothing to explain" {
  found = examine(Sample.healthy.text())
  expect found.accounts.size > 5 and open_verdicts(found).is_empty()
  expect found.activity.failed_starts.is_empty()

  // It defrosts nine times in three days, once while the logger is off.
  expect found.activity.defrosts.size == 8 and found.activity.overdue_defrosts.is_empty()
}

test "the fridge with a bad relay stalls twice, and a gap hides why it warmed a third time" {
  found = examine(Sample.start_relay.text())
  expect open_verdicts(found)
    == [:unaccounted(:no_cause), :unaccounted(:no_cause), :unaccounted(:uncertain)]
  expect found.activity.failed_starts.size == 3 + 1 + 3
  expect found.activity.overdue_defrosts.is_empty()
}

test "the fridge with a dead heater stops defrosting, and then can't keep cold" {
  found = examine(Sample.defrost_heater.text())
  expect found.activity.defrosts.size == 2 and found.activity.overdue_defrosts.size == 1
  expect found.accounts.last() is some(last) and last.evidence.any(item => item.sign == :long_run)
}
