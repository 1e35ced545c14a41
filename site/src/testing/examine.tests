// Reads a log for a test, and finds all that's in it.
import ../reading/log { Log }
import ../rules/activity { Activity }
import ../rules/analysis { Account, Analysis, analyze }
import ../rules/limits { Amount, Dial, Limits, Thresholds }
import ../showing/story { Story, tell }

pub data Examined { log: Log, limits: Limits, activity: Activity, accounts: List<Account> }

// It's taken to be in °C, with the starting thresholds but for the dials that are moved.
pub fn examine(text: Str, moved: [(Dial, Amount)] = []) -> Examined {
  var thresholds = Thresholds()
  for (dial, amount) in moved { thresholds.set(dial, amount) }

  log = Log(text)
  limits = thresholds.limits(log, :celsius)
  Analysis { activity, accounts } = analyze(log, limits)
  Examined { log, limits, activity, accounts }
}

pub fn Examined.stories(self) -> List<Story> {
  @accounts.map(account => tell(@log, @limits, account))
}
