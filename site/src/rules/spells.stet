// Finds the warm spells, and decides which of them are accounted for.
import ../reading/log { Log }
import ./activity { Activity, is_activity_of }
import ./causes { Cause, find_cause, shows_cause }
import ./clock { is_stopped_clock }
import ./definitions {
  is_briefly_open, is_defrosting_normally, is_door_open, is_left_open, is_stuck_on, length_of,
}
import ./limits { Limits }
import ./spans {
  Span, are_all, are_in_order, covers, fully_logged_is_unbroken, is_known_after, is_logged_around,
  seconds_after, touching,
}

// Why a spell didn't fade. It's uncertain if unknown time, or an end of the log, hides what would
// decide it.
pub type Reason = slow(Cause) | too_long | no_cause | uncertain

// A door left open is reason enough. A stuck heater names the spell too, but the evidence still
// gives the reason that it would have had.
pub type Verdict = accounted(Cause) | door_left_open | heater_stuck_on(Reason) | unaccounted(Reason)

pub fn Verdict.reason(self) -> Reason? {
  match self {
    :heater_stuck_on(reason) | :unaccounted(reason) => reason
    :accounted(_) | :door_left_open => none
  }
}

pub data Spell {
  span: Span,
  // The readings in which a cause was looked for. They end with the spell's first.
  lead_up: Span,
  // Those of the Activity's that are in the spell, or shortly before it.
  doors_left_open: List<Span>,
  stuck_heaters: List<Span>,
  stopped_clocks: List<Span>,
  // The known seconds that it was warm with the door left open, or shut with no normal defrost.
  recovery: Int,
  verdict: Verdict,
}

pub fn Spell.needs_explaining(self) -> Bool { @verdict is not :accounted(_) }

// A spell fades just when it follows a brief opening or a normal defrost, recovers promptly, isn't
// too long in all, and has no unknown time for a fault to hide in, even at either end. Nor may the
// clock stand still in it or shortly before.
pub spec fn should_fade(log: Log, limits: Limits, span: Span) -> Bool {
  opaque

  (follows(log, limits, span, :door) or follows(log, limits, span, :defrost))
    and unexcused_seconds(log, limits, span.first, span.last + 1) <= limits.recovery
    and not is_too_long(log, limits, span)
    and is_logged_around(log, span, limits.longest_step)
    and not has_stopped_clock(log, limits, span)
}

pub spec fn has_stopped_clock(log: Log, limits: Limits, warm: Span) -> Bool {
  opaque

  any span: Span {
    is_stopped_clock(log, span) and is_in_or_shortly_before(log, limits, span, warm)
  }
}

// Unlike a lead-up, this reaches back through any unknown time that the clock can measure.
pub spec fn is_in_or_shortly_before(log: Log, limits: Limits, span: Span, warm: Span) -> Bool {
  opaque

  span.first <= warm.last < log.readings.size and every at in span.last..warm.first {
    log.readings[warm.first].clock - limits.lead
      <= log.readings[at].clock
      <= log.readings[at + 1].clock
  }
}

pub spec fn is_too_long(log: Log, limits: Limits, span: Span) -> Bool {
  length_of(log, limits, span) > limits.longest_opening + limits.longest_defrost + limits.recovery
}

pub spec fn follows(log: Log, limits: Limits, span: Span, cause: Cause) -> Bool {
  opaque

  any at in 0..=span.first {
    leads_up_to(log, limits, at, span.first) and match cause {
      :door => is_briefly_open(log, limits, at)
      :defrost => is_defrosting_normally(log, limits, at)
    }
  }
}

// Whether a reading is soon enough before a later one, with no unknown time between them.
pub spec fn leads_up_to(log: Log, limits: Limits, from: Int, to: Int) -> Bool {
  0 <= from <= to < log.readings.size and every at in from..to {
    is_known_after(log, at, limits.longest_step)
      and log.readings[to].clock - log.readings[at].clock <= limits.lead
  }
}

// Whether the rows bear out a spell's verdict, and all else that's said of it.
pub spec fn is_judged_fairly(log: Log, limits: Limits, spell: Spell) -> Bool {
  opaque

  span = spell.span
  is_spell(log, limits, span)
    and (spell.verdict is :accounted(_)) == should_fade(log, limits, span)
    and has_fair_title(log, limits, spell)
    and spell.recovery == unexcused_seconds(log, limits, span.first, span.last + 1)
    and spell.lead_up.last == span.first
    and every at in 0..=span.first {
      spell.lead_up.has(at) == leads_up_to(log, limits, at, span.first)
    }
    and has_its_faults(log, limits, spell)
}

pub spec fn has_fair_title(log: Log, limits: Limits, spell: Spell) -> Bool {
  opaque

  match spell.verdict {
    :accounted(cause) => follows(log, limits, spell.span, cause)
    :door_left_open => any opening in spell.doors_left_open { opening.first <= spell.span.first }
    :heater_stuck_on(reason) => is_true_of(log, limits, spell, reason)
      and any heating in spell.stuck_heaters { heating.first <= spell.span.first }
    :unaccounted(reason) => is_true_of(log, limits, spell, reason)
  }
}

pub spec fn is_true_of(log: Log, limits: Limits, spell: Spell, reason: Reason) -> Bool {
  match reason {
    :slow(cause) => follows(log, limits, spell.span, cause) and spell.recovery > limits.recovery
    :too_long => is_too_long(log, limits, spell.span)
    :no_cause => shows_no_cause(log, limits, spell.lead_up)
    :uncertain => not is_logged_around(log, spell.span, limits.longest_step)
      or not is_known_after(log, spell.lead_up.first - 1, limits.longest_step)
      or has_stopped_clock(log, limits, spell.span)
  }
}

// A lead-up only rules out a cause if unknown time didn't cut it short.
pub spec fn shows_no_cause(log: Log, limits: Limits, lead_up: Span) -> Bool {
  is_known_after(log, lead_up.first - 1, limits.longest_step)
    and every at in lead_up.first..=lead_up.last {
      not is_door_open(log, at) and not is_defrosting_normally(log, limits, at)
    }
}

// Whether it lists the times nearby that the door was left open, the heater was stuck on, or the
// clock stood still.
pub spec fn has_its_faults(log: Log, limits: Limits, spell: Spell) -> Bool {
  opaque

  spell.span.last < log.readings.size
    and are_all(
      spell.stuck_heaters,
      span => is_stuck_on(log, limits, span)
        and is_in_or_shortly_before(log, limits, span, spell.span),
    )
    and are_all(
      spell.stopped_clocks,
      span => is_stopped_clock(log, span)
        and is_in_or_shortly_before(log, limits, span, spell.span),
    )
    and are_in_order(spell.doors_left_open)
    and every opening in spell.doors_left_open {
      is_left_open(log, limits, opening)
        and opening.first <= spell.span.last
        and (opening.last >= spell.span.first
          or log.readings[spell.span.first].clock - log.readings[opening.last].clock <= limits.lead)
    }
    and every at in spell.lead_up.first..=spell.span.last {
      if is_door_open(log, at) {
        covers(spell.doors_left_open, at) != is_briefly_open(log, limits, at)
      }
    }
}

// Whether a span has a reading in the spell or its lead-up.
pub spec fn Spell.is_near(self, span: Span) -> Bool {
  @lead_up.first <= span.last and span.first <= @span.last
}

pub fn find_spells(log: Log, limits: Limits, activity: Activity) -> List<Spell> {
  proved require is_activity_of(log, limits, activity)

  // Whatever the verdicts are, every warm reading is in a spell.
  claim every at in 0..log.readings.size {
    log.readings[at].temperature <= limits.warm or covers(result.map(spell => spell.span), at)
  }

  claim are_in_order(result.map(spell => spell.span))
  claim every spell in result { is_judged_fairly(log, limits, spell) }

  warm_spans(log, limits).map(span => judge(log, limits, activity, span))
}

// A spell begins above the warm limit, and lasts until the fridge is seen to have recovered.
fn warm_spans(log: Log, limits: Limits) -> List<Span> {
  // No warm reading is overlooked, and none is counted twice.
  claim every at in 0..log.readings.size {
    log.readings[at].temperature <= limits.warm or covers(result, at)
  }

  claim are_in_order(result)
  claim every span in result { is_spell(log, limits, span) }

  var spans = List<Span>(), first: Size = 0
  while first < log.readings.size {
    if log.readings[first].temperature > limits.warm {
      span = spell_from(log, limits, first)
      spans.push(span)
      first = span.last
    }

    first += 1
  }

  spans
}

pub spec fn is_spell(log: Log, limits: Limits, span: Span) -> Bool {
  span.last < log.readings.size
    and log.readings[span.first].temperature > limits.warm
    and every at in span.first..=span.last { log.readings[at].temperature > limits.recovered }
    and (span.last + 1 == log.readings.size
      or log.readings[span.last + 1].temperature <= limits.recovered)
}

fn spell_from(log: Log, limits: Limits, first: Size) -> Span {
  require log.readings[first].temperature > limits.warm
  claim result.first == first and is_spell(log, limits, result)

  var last = first
  while last + 1 < log.readings.size and log.readings[last + 1].temperature > limits.recovered {
    last += 1
  }

  Span { first, last }
}

fn judge(log: Log, limits: Limits, activity: Activity, span: Span) -> Spell {
  require span.last < log.readings.size
  proved require is_activity_of(log, limits, activity) and is_spell(log, limits, span)
  claim result.span == span
  claim (result.verdict is :accounted(_)) == should_fade(log, limits, span)
  claim has_its_faults(log, limits, result)
  claim has_fair_title(log, limits, result)
  claim is_judged_fairly(log, limits, result)

  lead_up = lead_up_to(log, limits, span.first)
  nearby = Span { first: earliest_within_lead(log, limits, span.first), last: span.last }
  doors_left_open = touching(activity.doors_left_open, nearby)
  stuck_heaters = in_or_shortly_before(log, limits, activity.stuck_heaters, span)
  stopped_clocks = in_or_shortly_before(log, limits, activity.stopped_clocks, span)
  prove stopped_clocks.is_empty() or is_stopped_clock(log, stopped_clocks[0])
  prove stopped_clocks.is_empty() != has_stopped_clock(log, limits, span)
  recovery = recovery_seconds(log, limits, activity, span)
  is_prompt = recovery <= limits.recovery
  is_short = span.known_seconds(log, limits.longest_step) <= limits.longest_excused()
  is_timed = is_seen_whole(log, limits, span) and stopped_clocks.is_empty()
  found = find_cause(log, limits, activity, lead_up)
  reason: Reason = match found {
    some(cause) if not is_prompt => :slow(cause)
    some(_) if not is_short => :too_long
    none if is_known_after(log, Int(lead_up.first) - 1, limits.longest_step) => :no_cause
    else => :uncertain
  }

  verdict: Verdict = match found {
    some(cause) if is_prompt and is_short and is_timed => :accounted(cause)
    _ if doors_left_open.any(opening => opening.first <= span.first) => :door_left_open
    _ if stuck_heaters.any(heating => heating.first <= span.first) => :heater_stuck_on(reason)
    else => :unaccounted(reason)
  }

  Spell { span, lead_up, doors_left_open, stuck_heaters, stopped_clocks, recovery, verdict }
}

// Goes back as far as a cause may be from its spell, but not through unknown time.
fn lead_up_to(log: Log, limits: Limits, last: Size) -> Span {
  require last < log.readings.size
  claim result.last == last
  claim every at in 0..=last { result.has(at) == leads_up_to(log, limits, at, last) }

  var first = last
  while is_known_after(log, Int(first) - 1, limits.longest_step)
      and log.readings[last].clock - log.readings[first - 1].clock <= limits.lead {
    first -= 1
  }

  Span { first, last }
}

pub fn in_or_shortly_before(log: Log, limits: Limits, spans: [Span], warm: Span) -> List<Span> {
  proved require are_in_order(spans) and warm.last < log.readings.size
  claim are_all(
    result,
    span => spans.has(span) and is_in_or_shortly_before(log, limits, span, warm),
  )

  touching(spans, Span { first: earliest_within_lead(log, limits, warm.first), last: warm.last })
}

// Goes back just as far, but through any unknown time that the clock can measure. A door that was
// left open is worth naming even if a bad row comes after it.
fn earliest_within_lead(log: Log, limits: Limits, last: Size) -> Size {
  claim result <= last < log.readings.size
  spec earliest_clock = log.readings[last].clock - limits.lead
  claim every at in result..last {
    earliest_clock <= log.readings[at].clock <= log.readings[at + 1].clock
  }

  claim result == 0
    or not (earliest_clock <= log.readings[result - 1].clock <= log.readings[result].clock)
  claim every at in 0..result { not leads_up_to(log, limits, at, last) }

  earliest = log.readings[last].clock - limits.lead
  var first = last
  while first > 0 and earliest <= log.readings[first - 1].clock <= log.readings[first].clock {
    first -= 1
  }

  first
}

// All of the unexcused time counts, so a door that opens late in a long spell can't hide it.
fn recovery_seconds(log: Log, limits: Limits, activity: Activity, span: Span) -> Int {
  require span.last < log.readings.size
  proved require is_activity_of(log, limits, activity)
  claim result == unexcused_seconds(log, limits, span.first, span.last + 1)

  var seconds = 0
  for at in span.first..=span.last {
    // Not even a defrost excuses the time that the door is left open.
    excuse: Cause = if log.readings[at].is_door_open { :door } else { :defrost }
    if shows_cause(log, limits, activity, excuse, at) { continue }
    seconds += seconds_after(log, at, limits.longest_step)
  }

  seconds
}

// The known time, from one reading to another, with the door left open, or else shut with no normal
// defrost.
pub spec fn unexcused_seconds(log: Log, limits: Limits, from: Int, to: Int) -> Int {
  decreases max(to, 0)

  if not (0 <= from < to) { return 0 }
  is_excused = if is_door_open(log, to - 1) {
    is_briefly_open(log, limits, to - 1)
  } else {
    is_defrosting_normally(log, limits, to - 1)
  }

  counts =
    not is_excused and to < log.readings.size and is_known_after(log, to - 1, limits.longest_step)
  step = if counts { log.readings[to].clock - log.readings[to - 1].clock } else { 0 }
  unexcused_seconds(log, limits, from, to - 1) + step
}

// Whether the log runs unbroken from the reading before a spell to the one after it.
pub fn is_seen_whole(log: Log, limits: Limits, span: Span) -> Bool {
  claim if result {
    every at in span.first..=span.last { is_known_after(log, at, limits.longest_step) }
  }

  claim result == is_logged_around(log, span, limits.longest_step)

  if span.first == 0 or span.last + 1 >= log.readings.size { return false }
  around = Span { first: span.first - 1, last: span.last + 1 }
  proof fully_logged_is_unbroken(log, around, limits.longest_step)
  around.is_unbroken(log, limits.longest_step)
}
