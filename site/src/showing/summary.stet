// What the whole log comes to, in a few sentences.
import ../reading/log { Log }
import ../rules/activity { Activity, Fault, Kind, is_activity_of }
import ../rules/harms { has_fault, is_mostly_unreadable }
import ../rules/limits { Limits }
import ../rules/spans { Span }
import ./story { Remark, Story, unknown_length }
import ./words

// Whether the headline is green.
pub fn is_all_clear(log: Log, activity: Activity, stories: [Story]) -> Bool {
  claim every limits: Limits {
    if is_activity_of(log, limits, activity) {
      result
        == (not has_fault(log, limits)
          and not is_mostly_unreadable(log)
          and every story in stories { story.tone == :faded })
    }
  }

  Fault.all.all(fault => activity.faults(fault).is_empty())
    and count_unreadable(log) <= log.readings.size
    and stories.all(story => story.tone == :faded)
}

fn count_unreadable(log: Log) -> Size { log.lines.count(line => line.content is :unreadable(_)) }

pub fn headline(log: Log, activity: Activity, stories: [Story]) -> Text {
  // Neither all-clear is given while a spell is highlighted, or there's a fault.
  claim (result == "No warm spells in these rows")
    == (stories.is_empty() and is_all_clear(log, activity, stories))
  claim (result == "Every warm spell is accounted for")
    == (not stories.is_empty() and is_all_clear(log, activity, stories))

  open = stories.count(story => story.tone != :faded)
  if open > 0 {
    return "{open.with_noun("warm spell needs", "warm spells need")} explaining"
  }

  spells = if stories.is_empty() {
    "No warm spells in these rows"
  } else {
    "Every warm spell is accounted for"
  }

  if is_all_clear(log, activity, stories) { spells } else { "{spells}, but there's more to check" }
}

// These matter even if the fridge stayed cold, and unknown time qualifies a clean result.
pub fn other_findings(log: Log, activity: Activity) -> List<Remark> {
  claim activity.unknown_stretches.is_empty()
    or any remark in result { remark.rows == activity.unknown_stretches }

  faults = Fault.all.map(fault => {
    spans = activity.faults(fault)
    Remark.about(log, spans, count_of(fault, spans.size))
  })

  unknown = Remark {
    text: "Unknown time: {unknown_in_all(log, activity)}",
    rows: activity.unknown_stretches,
  }

  (faults + [unknown]).filter(remark => not remark.rows.is_empty())
}

fn count_of(fault: Fault, count: Size) -> Text {
  stretches = count.with_noun("stretch", "stretches")
  match fault {
    :power_cut => count.with_noun("power cut", "power cuts")
    :failed_start => count.with_noun("failed start", "failed starts")
    :short_cycling => "{stretches} with short cycling"
    :overdue_defrost => "{stretches} with a defrost overdue"
    :heater_stuck_on => "{stretches} with the heater stuck on"
    :door_left_open => "{stretches} with the door left open"
  }
}

pub fn unknown_in_all(log: Log, activity: Activity) -> Text {
  unknown_length(log, activity.gaps, ends: activity.unreadable_ends)
}

pub fn coverage(log: Log) -> Text {
  read = "{log.readings.size.with_noun("row", "rows")} read, {count_unreadable(log)} unreadable"
  if log.readings.is_empty() { return read }
  "{words.moment(log, 0)} to {words.moment(log, log.readings.size - 1)} · {read}"
}

pub fn tallies(log: Log, limits: Limits, activity: Activity) -> List<(Kind, Text)> {
  var counts: List<(Kind, Text)> = [
    (
      :run,
      "{activity.runs.size.with_noun("run", "runs")}, {percent_running(log, limits, activity)}% of known time",
    ),
    (:defrost, activity.defrosts.size.with_noun("defrost", "defrosts")),
    (:failed_start, count_of(:failed_start, activity.failed_starts.size)),
    (:door, activity.openings.size.with_noun("door opening", "door openings")),
    (:unknown, activity.unknown_stretches.size.with_noun("unknown stretch", "unknown stretches")),
  ]

  // This is the key to the overview's mark. "0 power cuts" would say too much without a standby
  // draw.
  cuts = activity.power_cuts.size
  if cuts > 0 { counts.push((:power_cut, count_of(:power_cut, cuts))) }

  counts
}

// Unknown time is left out of the whole, since there it would count as rest.
fn percent_running(log: Log, limits: Limits, activity: Activity) -> Int {
  running = activity.runs.sum(run => run.known_seconds(log, limits.longest_step))
  if running == 0 { return 0 }
  known = Span { first: 0, last: log.readings.size - 1 }.known_seconds(log, limits.longest_step)
  (100 * running + known / 2) / known
}
