// Everything that's found in a log, with the evidence for each warm spell.
import ../reading/log { Log }
import ./activity { Activity, find_activity, is_activity_of }
import ./clock { is_stopped_clock }
import ./cycling { count_bursts }
import ./definitions { is_rest }
import ./ends { End }
import ./harms {
  faded_defrost_was_brief, faded_spell_was_short, follows_brief_heating, lasting_warmth_never_fades,
  stays_warm_by_itself,
}
import ./limits { Limits }
import ./signs { Sign, rests_throughout, shows, telling_rest }
import ./spans { LineRange, Span, are_all, are_in_order, covers, span_at, touching }
import ./spells { Spell, find_spells, in_or_shortly_before, is_judged_fairly, should_fade }
import ./stalls { Attempts, are_attempts_in, attempts_in, find_stalls }

// Evidence is never just said. It always comes with the readings that show it.
pub type Evidence { pub readonly sign: Sign, pub readonly spans: List<Span> }
  claim @spans.size > 0

// An unreadable end points to its own lines, and not to the readings beside them.
pub spec fn Evidence.points_to(self, log: Log, rows: [LineRange]) -> Bool {
  opaque

  if @sign is :unreadable_end(stretch) { return rows == [stretch.lines] }
  rows.size == @spans.size and every at, span in @spans {
    span.last < log.readings.size
      and rows[at].first == log.readings[span.first].line
      and rows[at].last == log.readings[span.last].line
  }
}

pub fn Evidence.rows(self, log: Log) -> List<LineRange> {
  claim result.size > 0
  claim @points_to(log, result)

  match @sign {
    :unreadable_end(stretch) => [stretch.lines]
    else => @spans.map(span => span.lines(log))
  }
}

pub spec fn is_borne_out(log: Log, limits: Limits, spell: Spell, evidence: [Evidence]) -> Bool {
  opaque

  every item in evidence {
    every span in item.spans { shows(log, limits, spell, item.sign, span) }
      and if item.sign is :failed_starts(quiet_after) {
        any stall: Span {
          stall.overlaps(spell.span)
            and are_attempts_in(log, limits, stall, item.spans, quiet_after)
        }
      }
  }
}

pub data Account { spell: Spell, evidence: List<Evidence> }

pub data Analysis { activity: Activity, accounts: List<Account> }

pub fn analyze(log: Log, limits: Limits) -> Analysis {
  claim is_activity_of(log, limits, result.activity)

  // Every warm reading is in just one spell.
  spec spans = result.accounts.map(account => account.spell.span)
  claim every at in 0..log.readings.size {
    log.readings[at].temperature <= limits.warm or covers(spans, at)
  }

  claim are_in_order(spans)

  // Each spell fades if it should, and only then.
  claim every account in result.accounts {
    account.spell.needs_explaining() != should_fade(log, limits, account.spell.span)
  }

  claim every account in result.accounts { is_judged_fairly(log, limits, account.spell) }

  // No spell is put down to a heater that was on for too long.
  claim every account in result.accounts {
    if account.spell.verdict == :accounted(:defrost) {
      follows_brief_heating(log, limits, account.spell)
    }
  } by {
    faded_defrost_was_brief(log, limits, account.spell)
  }

  // A fridge that stays warm by itself is always highlighted, whatever came before.
  claim every account in result.accounts {
    if stays_warm_by_itself(log, limits, account.spell.span) { account.spell.needs_explaining() }
  } by {
    lasting_warmth_never_fades(log, limits, account.spell.span)
  }

  // Whatever the door and the heater do, no spell fades that outlasts an opening, a defrost and a
  // recovery, end to end.
  claim every account in result.accounts {
    account.spell.needs_explaining()
      or account.spell.span.seconds_across(log)
        <= limits.longest_opening + limits.longest_defrost + limits.recovery
  } by {
    faded_spell_was_short(log, limits, account.spell.span)
  }

  // No warm row fades while the clock stands still.
  claim every account in result.accounts {
    account.spell.needs_explaining() or not any stop: Span {
      is_stopped_clock(log, stop) and stop.overlaps(account.spell.span)
    }
  }

  // The rows of each piece of evidence show what it says.
  claim every account in result.accounts {
    is_borne_out(log, limits, account.spell, account.evidence)
  }

  activity = find_activity(log, limits)
  spells = find_spells(log, limits, activity)
  accounts =
    spells.map(spell => Account { spell, evidence: gather_evidence(log, limits, activity, spell) })
  prove accounts.map(account => account.spell.span) == spells.map(spell => spell.span)
  Analysis { activity, accounts }
}

fn gather_evidence(log: Log, limits: Limits, activity: Activity, spell: Spell) -> List<Evidence> {
  proved require is_activity_of(log, limits, activity) and is_judged_fairly(log, limits, spell)
  claim is_borne_out(log, limits, spell, result)

  faults: List<Evidence> = if spell.needs_explaining() {
    cite_faults(log, limits, activity, spell)
  } else {
    []
  }

  cite_failed_starts(log, limits, activity, spell)
    + faults
    + cite_causes(log, limits, activity, spell)
    + cite_bounds(log, limits, activity, spell)
}

fn cite(sign: Sign, take spans: List<Span>) -> List<Evidence> {
  claim every item in result { item.sign == sign and item.spans == spans }

  if spans.is_empty() { [] } else { [Evidence { sign, spans }] }
}

// A fridge takes a while to warm, so the failed starts behind a spell may be well before it.
fn cite_failed_starts(
  log: Log,
  limits: Limits,
  activity: Activity,
  spell: Spell,
) -> List<Evidence> {
  proved require is_activity_of(log, limits, activity) and is_judged_fairly(log, limits, spell)
  claim is_borne_out(log, limits, spell, result)

  var evidence = List<Evidence>()
  for stall in find_stalls(log, limits, activity) {
    if not stall.overlaps(spell.span) { continue }
    Attempts { spikes, quiet_after } = attempts_in(log, limits, activity.failed_starts, stall)
    evidence += cite(:failed_starts(quiet_after), spikes)
  }

  evidence
}

fn cite_faults(log: Log, limits: Limits, activity: Activity, spell: Spell) -> List<Evidence> {
  proved require is_activity_of(log, limits, activity) and is_judged_fairly(log, limits, spell)
  claim is_borne_out(log, limits, spell, result)

  (warm, step) = (spell.span, limits.longest_step)
  rests = rests_within(log, limits, activity.rests, warm)
  runs = touching(activity.runs, warm)
  cuts = in_or_shortly_before(log, limits, activity.power_cuts, warm)
  cycling = in_or_shortly_before(log, limits, activity.short_cycling, warm)

  cuts.map(cut => Evidence { sign: :power_cut, spans: [cut] })
    + cycling.map(span => Evidence {
      sign: :short_cycling(count_bursts(log, limits, activity.bursts, span)),
      spans: [span],
    })
    + cite(:rested, rests.filter(rest => rest.known_seconds(log, step) >= telling_rest))
    + cite(:long_run, runs.filter(run => run.known_seconds(log, step) > limits.long_run))
    + cite(:overdue_defrost, touching(activity.overdue_defrosts, warm))
}

fn rests_within(log: Log, limits: Limits, rests: [Span], warm: Span) -> List<Span> {
  proved require are_all(rests, span => is_rest(log, limits, span))
  claim every rest in result {
    warm.has(rest.first) and warm.has(rest.last) and rests_throughout(log, limits, rest)
  }

  touching(rests, warm)
    .map(rest => Span { first: max(rest.first, warm.first), last: min(rest.last, warm.last) })
}

fn cite_causes(log: Log, limits: Limits, activity: Activity, spell: Spell) -> List<Evidence> {
  proved require is_activity_of(log, limits, activity) and is_judged_fairly(log, limits, spell)
  claim is_borne_out(log, limits, spell, result)

  whole = Span { first: spell.lead_up.first, last: spell.span.last }
  brief = touching(activity.openings, whole)
    .filter(opening => span_at(spell.doors_left_open, opening.first) is none)
  normal = touching(activity.defrosts, whole)
    .filter(defrost => span_at(spell.stuck_heaters, defrost.first) is none)

  spell.doors_left_open.map(opening => Evidence { sign: :door_left_open, spans: [opening] })
    + cite(:door_open, brief)
    + spell.stuck_heaters.map(heating => Evidence { sign: :heater_stuck_on, spans: [heating] })
    + cite(:defrost, normal)
    + cite(:no_cause, if spell.verdict.reason() == :no_cause { [spell.lead_up] } else { [] })
}

// How much of the spell the log shows, and how it ended.
fn cite_bounds(log: Log, limits: Limits, activity: Activity, spell: Spell) -> List<Evidence> {
  proved require is_activity_of(log, limits, activity) and is_judged_fairly(log, limits, spell)
  claim is_borne_out(log, limits, spell, result)

  whole = Span { first: spell.lead_up.first, last: spell.span.last }
  var evidence = cite(:unknown_time, touching(activity.gaps, whole))
  evidence += cite(:stopped_clock, spell.stopped_clocks)
  if whole.first == 0 { evidence += cite(sign_at(activity, :start), [spell.lead_up]) }

  if whole.last + 1 < log.readings.size {
    evidence + cite(:recovered, [Span.only(whole.last + 1)])
  } else {
    evidence + cite(sign_at(activity, :end), [Span.only(whole.last)])
  }
}

// Why nothing is known beyond the reading at this end.
fn sign_at(activity: Activity, end: End) -> Sign {
  match activity.unreadable_ends.first_where(stretch => stretch.end == end) {
    some(stretch) => :unreadable_end(stretch)
    none if end == :start => :log_starts
    none => :log_ends
  }
}
