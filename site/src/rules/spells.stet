// Finds the warm spells, and decides which of them are accounted for.
import ../reading/log { Log }
import ./causes {
  Heatings, Openings, are_heatings_of, are_openings_of, classify_heatings, classify_openings,
}
import ./definitions { is_briefly_open, is_defrost, is_defrosting_normally }
import ./limits { Limits }
import ./spans {
  Span, are_all, covers, is_fully_logged, is_known_after, seconds_after, span_at, touching,
  unbroken_is_fully_logged,
}

pub type Cause = door | defrost

// A spell is uncertain if unknown time, or an end of the log, hides what would decide it.
pub type Verdict = accounted(Cause) | door_left_open | slow(Cause) | no_cause | uncertain

pub data Spell {
  span: Span,
  // The readings in which a cause was looked for. They end with the spell's first.
  lead_up: Span,
  // The times that the door was left open during the spell, or shortly before it.
  overlong_openings: List<Span>,
  // The times that the heater was stuck on during the spell or its lead-up.
  overlong_heatings: List<Span>,
  // The known seconds that it was warm with the door left open, or shut with no normal defrost.
  recovery: Int,
  verdict: Verdict,
}

pub fn Spell.needs_explaining(self) -> Bool { @verdict is not :accounted(_) }

pub fn find_spells(log: Log, limits: Limits, defrosts: [Span]) -> List<Spell> {
  proved require are_all(defrosts, span => is_defrost(log, limits, span))

  // Whatever the verdicts are, every warm reading is in a spell.
  claim every at in 0..log.readings.size {
    log.readings[at].temperature <= limits.warm or covers(result.map(spell => spell.span), at)
  }

  heatings = classify_heatings(log, limits, defrosts)
  openings = classify_openings(log, limits)
  warm_spans(log, limits).map(span => judge(log, limits, openings, heatings, span))
}

// A spell begins above the warm limit, and lasts until the fridge is seen to have recovered.
fn warm_spans(log: Log, limits: Limits) -> List<Span> {
  // No warm reading is overlooked, and none is counted twice.
  claim every at in 0..log.readings.size {
    log.readings[at].temperature <= limits.warm or covers(result, at)
  }

  claim every at in 1..result.size { result[at - 1].last < result[at].first }
  claim every span in result { is_spell(log, limits, span) }

  var spans = List<Span>(), first: Size = 0
  while first < log.readings.size {
    if log.readings[first].temperature > limits.warm {
      span = spell_from(log, limits, first)
      spans.push(span)
      first = span.last
    }

    first += 1
  }

  spans
}

spec fn is_spell(log: Log, limits: Limits, span: Span) -> Bool {
  span.last < log.readings.size
    and log.readings[span.first].temperature > limits.warm
    and every at in span.first..=span.last { log.readings[at].temperature > limits.recovered }
    and (span.last + 1 == log.readings.size
      or log.readings[span.last + 1].temperature <= limits.recovered)
}

fn spell_from(log: Log, limits: Limits, first: Size) -> Span {
  require log.readings[first].temperature > limits.warm
  claim result.first == first and is_spell(log, limits, result)

  var last = first
  while last + 1 < log.readings.size and log.readings[last + 1].temperature > limits.recovered {
    last += 1
  }

  Span { first, last }
}

fn judge(log: Log, limits: Limits, openings: Openings, heatings: Heatings, span: Span) -> Spell {
  require span.last < log.readings.size
  proved require are_openings_of(log, limits, openings) and are_heatings_of(log, limits, heatings)
  claim result.span == span

  // A spell only fades if it follows a brief opening or a normal defrost, and recovers promptly.
  spec fades = result.verdict is :accounted(_)
  claim if fades {
    any at in 0..=span.first {
      (is_briefly_open(log, limits, at) or is_defrosting_normally(log, limits, at))
        and (at == span.first
          or log.readings[span.first].clock - log.readings[at].clock <= limits.lead)
    }
  }

  claim if fades {
    unexcused_seconds(log, limits, span.first, span.last + 1) <= limits.recovery
  }

  // A fault can't hide in a faded spell's unknown time, since it has none, even at either end.
  claim if fades { is_logged_around(log, span, limits.longest_step) }

  lead_up = lead_up_to(log, limits, span.first)
  nearby = Span { first: earliest_within_lead(log, limits, span.first), last: span.last }
  overlong_openings = touching(openings.overlong, nearby)
  overlong_heatings = touching(heatings.overlong, Span { first: lead_up.first, last: span.last })
  recovery = recovery_seconds(log, limits, openings, heatings, span)
  is_prompt = recovery <= limits.recovery
  verdict: Verdict = match find_cause(openings.brief, heatings.normal_defrosts, lead_up) {
    some(cause) if is_prompt and is_seen_whole(log, limits, span) => :accounted(cause)
    _ if overlong_openings.any(opening => opening.first <= span.first) => :door_left_open
    some(cause) if not is_prompt => :slow(cause)
    none if is_known_after(log, Int(lead_up.first) - 1, limits.longest_step) => :no_cause
    else => :uncertain
  }

  Spell { span, lead_up, overlong_openings, overlong_heatings, recovery, verdict }
}

// Goes back as far as a cause may be from its spell, but not through unknown time.
fn lead_up_to(log: Log, limits: Limits, last: Size) -> Span {
  claim result.last == last
  claim every at in result.first..last {
    log.readings[last].clock - log.readings[at].clock <= limits.lead
  }

  var first = last
  while is_known_after(log, Int(first) - 1, limits.longest_step)
      and log.readings[last].clock - log.readings[first - 1].clock <= limits.lead {
    first -= 1
  }

  Span { first, last }
}

// Goes back just as far, but through any unknown time that the clock can measure. A door that was
// left open is worth naming even if a bad row comes after it.
fn earliest_within_lead(log: Log, limits: Limits, last: Size) -> Size {
  earliest = log.readings[last].clock - limits.lead
  var first = last
  while first > 0 and earliest <= log.readings[first - 1].clock <= log.readings[first].clock {
    first -= 1
  }

  first
}

fn find_cause(openings: [Span], defrosts: [Span], lead_up: Span) -> Cause? {
  claim result is none
    or any at in lead_up.first..=lead_up.last { covers(openings, at) or covers(defrosts, at) }

  for at in lead_up.first..=lead_up.last {
    if span_at(defrosts, at) is not none { return :defrost }
  }

  for at in lead_up.first..=lead_up.last {
    if span_at(openings, at) is not none { return :door }
  }

  none
}

// All of the unexcused time counts, so a door that opens late in a long spell can't hide it.
fn recovery_seconds(
  log: Log,
  limits: Limits,
  openings: Openings,
  heatings: Heatings,
  span: Span,
) -> Int {
  require span.last < log.readings.size
  proved require are_openings_of(log, limits, openings) and are_heatings_of(log, limits, heatings)
  spec is_known = every at in span.first..=span.last {
    is_known_after(log, at, limits.longest_step)
  }

  claim if is_known {
    result >= unexcused_seconds(log, limits, span.first, span.last + 1)
  }

  var seconds = 0
  for at in span.first..=span.last {
    invariant not is_known or seconds >= unexcused_seconds(log, limits, span.first, at)

    // Not even a defrost excuses the time that the door is left open.
    excuses = if log.readings[at].is_door_open { openings.brief } else { heatings.normal_defrosts }
    if span_at(excuses, at) is not none { continue }
    seconds += seconds_after(log, at, limits.longest_step)
  }

  seconds
}

// The time by the clock, from one reading to another, with the door left open, or else shut with no
// normal defrost.
spec fn unexcused_seconds(log: Log, limits: Limits, from: Int, to: Int) -> Int {
  decreases max(to, 0)

  if not (0 <= from < to < log.readings.size) { return 0 }
  is_excused = if log.readings[to - 1].is_door_open {
    is_briefly_open(log, limits, to - 1)
  } else {
    is_defrosting_normally(log, limits, to - 1)
  }

  step = if is_excused { 0 } else { log.readings[to].clock - log.readings[to - 1].clock }
  unexcused_seconds(log, limits, from, to - 1) + step
}

spec fn is_logged_around(log: Log, span: Span, longest_step: Int) -> Bool {
  span.first > 0
    and is_fully_logged(log, Span { first: span.first - 1, last: span.last + 1 }, longest_step)
}

// Whether the log runs unbroken from the reading before a spell to the one after it.
pub fn is_seen_whole(log: Log, limits: Limits, span: Span) -> Bool {
  claim if result {
    every at in span.first..=span.last { is_known_after(log, at, limits.longest_step) }
  }

  claim if result { is_logged_around(log, span, limits.longest_step) }

  if span.first == 0 or span.last + 1 >= log.readings.size { return false }
  around = Span { first: span.first - 1, last: span.last + 1 }
  if not around.is_unbroken(log, limits.longest_step) { return false }

  proof unbroken_is_fully_logged(log, around, limits.longest_step)
  true
}
