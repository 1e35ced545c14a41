// Everything that's found in a log, with the evidence for each warm spell.
import ../reading/log { Log }
import ../reading/stamps { minute }
import ./activity { Activity, find_activity }
import ./ends { End, UnreadableEnd }
import ./harms {
  faded_defrost_was_brief, follows_brief_heating, lasting_warmth_never_fades, stays_warm_by_itself,
}
import ./limits { Limits }
import ./spans { LineRange, Span, are_in_order, covers, span_at, touching }
import ./spells { Spell, find_spells, is_judged_fairly, should_fade }

// Controllers wait a few minutes before they restart, so a shorter rest while warm is no sign.
const telling_rest = 15 * minute

pub type Sign =
  | failed_starts(quiet_after: Int)
  | rested
  | long_run
  | skipped_defrost
  | door_left_open
  | door_open
  | heater_stuck_on
  | defrost
  | no_cause
  | unknown_time
  | unreadable_end(UnreadableEnd)
  | log_starts
  | log_ends
  | recovered

// Evidence is never just said. It always comes with the readings that show it.
pub type Evidence { pub readonly sign: Sign, pub readonly spans: List<Span> }
  claim @spans.size > 0

// An unreadable end points to its own lines, and not to the readings beside them.
pub fn Evidence.rows(self, log: Log) -> List<LineRange> {
  claim result.size > 0

  match @sign {
    :unreadable_end(stretch) => [stretch.lines]
    else => @spans.map(span => span.lines(log))
  }
}

pub data Account { spell: Spell, evidence: List<Evidence> }

pub data Analysis { activity: Activity, accounts: List<Account> }

pub fn analyze(log: Log, limits: Limits) -> Analysis {
  // Every warm reading is in just one spell.
  spec spans = result.accounts.map(account => account.spell.span)
  claim every at in 0..log.readings.size {
    log.readings[at].temperature <= limits.warm or covers(spans, at)
  }

  claim are_in_order(spans)

  // Each spell fades if it should, and only then.
  claim every account in result.accounts {
    account.spell.needs_explaining() != should_fade(log, limits, account.spell.span)
  }

  claim every account in result.accounts { is_judged_fairly(log, limits, account.spell) }

  // No spell is put down to a heater that was on for too long.
  claim every account in result.accounts {
    if account.spell.verdict == :accounted(:defrost) {
      follows_brief_heating(log, limits, account.spell)
    }
  } by {
    faded_defrost_was_brief(log, limits, account.spell)
  }

  // A fridge that stays warm by itself is always highlighted, whatever came before.
  claim every account in result.accounts {
    if stays_warm_by_itself(log, limits, account.spell.span) { account.spell.needs_explaining() }
  } by {
    lasting_warmth_never_fades(log, limits, account.spell.span)
  }

  activity = find_activity(log, limits)
  spells = find_spells(log, limits, activity.defrosts)
  accounts =
    spells.map(spell => Account { spell, evidence: gather_evidence(log, limits, activity, spell) })
  prove accounts.map(account => account.spell.span) == spells.map(spell => spell.span)
  Analysis { activity, accounts }
}

fn gather_evidence(log: Log, limits: Limits, activity: Activity, spell: Spell) -> List<Evidence> {
  var evidence = List<Evidence>()
  add_failed_starts(edit evidence, log, activity, spell.span)
  if spell.needs_explaining() { add_faults(edit evidence, log, limits, activity, spell.span) }
  add_circumstances(edit evidence, log, activity, spell)
  evidence
}

fn add(edit evidence: List<Evidence>, sign: Sign, take spans: List<Span>) {
  if not spans.is_empty() { evidence.push(Evidence { sign, spans }) }
}

// A fridge takes a while to warm, so the failed starts behind a spell may be well before it.
fn add_failed_starts(edit evidence: List<Evidence>, log: Log, activity: Activity, warm: Span) {
  for stall in stalls(activity) {
    if not stall.overlaps(warm) { continue }
    spikes = touching(activity.failed_starts, stall)
    quiet = Span { first: spikes[spikes.size - 1].last, last: stall.last }
    add(edit evidence, :failed_starts(quiet.seconds_across(log)), spikes)
  }
}

// A stall is a chain of rests with failed starts between them, and no run or unknown time.
fn stalls(activity: Activity) -> List<Span> {
  var found = List<Span>()
  for spike in activity.failed_starts {
    next = activity.rests.partition_point(rest => rest.first < spike.first)
    (before, after) = (activity.rests[next - 1], activity.rests[next])
    if found.last() is some(stall) and stall.overlaps(before) {
      found[found.size - 1] = Span { first: stall.first, last: after.last }
    } else {
      found.push(Span { first: before.first, last: after.last })
    }
  }

  found
}

fn add_faults(
  edit evidence: List<Evidence>,
  log: Log,
  limits: Limits,
  activity: Activity,
  warm: Span,
) {
  step = limits.longest_step
  rests = touching(activity.rests, warm)
    .map(rest => Span { first: max(rest.first, warm.first), last: min(rest.last, warm.last) })
  runs = touching(activity.runs, warm)

  add(edit evidence, :rested, rests.filter(rest => rest.known_seconds(log, step) >= telling_rest))
  add(edit evidence, :long_run, runs.filter(run => run.known_seconds(log, step) > limits.long_run))
  add(edit evidence, :skipped_defrost, touching(activity.skipped_defrosts, warm))
}

fn add_circumstances(edit evidence: List<Evidence>, log: Log, activity: Activity, spell: Spell) {
  whole = Span { first: spell.lead_up.first, last: spell.span.last }
  for opening in spell.overlong_openings { add(edit evidence, :door_left_open, [opening]) }
  brief = touching(activity.openings, whole)
    .filter(opening => span_at(spell.overlong_openings, opening.first) is none)
  add(edit evidence, :door_open, brief)

  for heating in spell.overlong_heatings { add(edit evidence, :heater_stuck_on, [heating]) }
  normal = touching(activity.defrosts, whole)
    .filter(defrost => span_at(spell.overlong_heatings, defrost.first) is none)
  add(edit evidence, :defrost, normal)
  if spell.verdict == :no_cause { add(edit evidence, :no_cause, [spell.lead_up]) }

  add(edit evidence, :unknown_time, touching(activity.gaps, whole))
  if whole.first == 0 {
    add(edit evidence, sign_at(activity, :start), [spell.lead_up])
  }

  if whole.last + 1 < log.readings.size {
    add(edit evidence, :recovered, [Span.only(whole.last + 1)])
  } else {
    add(edit evidence, sign_at(activity, :end), [Span.only(whole.last)])
  }
}

// Why nothing is known beyond the reading at this end.
fn sign_at(activity: Activity, end: End) -> Sign {
  match activity.unreadable_ends.first_where(stretch => stretch.end == end) {
    some(stretch) => :unreadable_end(stretch)
    none if end == :start => :log_starts
    none => :log_ends
  }
}
