// All-clears that would send the technician away from a broken fridge. They're worded from the rows
// alone, so that a mistake in the rule for fading can't hide them.
import ../reading/log { Log }
import ./definitions {
  is_at_heater_power, is_defrosting_normally, is_door_open, is_failed_start, is_left_open,
  is_overdue_defrost, is_power_cut, is_short_cycling, is_stuck_on, is_whole_heating, length_of,
}
import ./limits { Limits }
import ./spans { Span, fully_logged_is_unbroken, known_time }
import ./spells { Spell, is_judged_fairly, should_fade, unexcused_seconds }

// These need looking into, however cold the fridge stayed.
pub spec fn has_fault(log: Log, limits: Limits) -> Bool {
  any span: Span {
    is_failed_start(log, limits, span)
      or is_overdue_defrost(log, limits, span)
      or is_stuck_on(log, limits, span)
      or is_left_open(log, limits, span)
      or is_power_cut(log, limits, span)
      or is_short_cycling(log, limits, span)
  }
}

// Too little of such a log is known to call the fridge sound.
pub spec fn is_mostly_unreadable(log: Log) -> Bool {
  log.lines.count(line => line.content is :unreadable(_))
    > log.lines.count(line => line.content is :row(_))
}

pub spec fn follows_brief_heating(log: Log, limits: Limits, spell: Spell) -> Bool {
  opaque

  any at in spell.lead_up.first..=spell.span.first { is_briefly_heated(log, limits, at) }
}

// Whether the heater is on at this reading, and no rows around it show it on for too long.
pub spec fn is_briefly_heated(log: Log, limits: Limits, at: Int) -> Bool {
  opaque

  is_at_heater_power(log, limits, at) and every span: Span {
    if span.first <= at <= span.last and is_heated_throughout(log, limits, span) {
      length_of(log, limits, span) <= limits.longest_defrost
    }
  }
}

pub spec fn is_heated_throughout(log: Log, limits: Limits, span: Span) -> Bool {
  every at in span.first..=span.last { is_at_heater_power(log, limits, at) }
}

// Whether the clock shows it warm for too long, with the door shut and the heater off throughout.
pub spec fn stays_warm_by_itself(log: Log, limits: Limits, spell: Span) -> Bool {
  opaque

  spell.last < log.readings.size
    and log.readings[spell.last].clock - log.readings[spell.first].clock > limits.recovery
    and every at in spell.first..=spell.last {
      not is_door_open(log, at) and not is_at_heater_power(log, limits, at)
    }
}

pub proof fn faded_defrost_was_brief(log: Log, limits: Limits, spell: Spell) {
  require is_judged_fairly(log, limits, spell) and spell.verdict == :accounted(:defrost)
  claim follows_brief_heating(log, limits, spell)

  prove every at in 0..log.readings.size {
    if is_defrosting_normally(log, limits, at) { is_briefly_heated(log, limits, at) }
  } by {
    overlong_defrost_excuses_nothing(log, limits, at)
  }
}

// A row of an overlong defrost is neither a spell's cause, nor left out of its recovery time.
pub proof fn overlong_defrost_excuses_nothing(log: Log, limits: Limits, at: Size) {
  require is_defrosting_normally(log, limits, at)
  claim is_briefly_heated(log, limits, at)

  whole = heating_around(log, limits, Span.only(at))
  prove not is_stuck_on(log, limits, whole)
  prove every span: Span {
    if span.first <= at <= span.last and is_heated_throughout(log, limits, span) {
      length_of(log, limits, span) <= length_of(log, limits, whole)
    }
  }
}

spec fn heating_around(log: Log, limits: Limits, span: Span) -> Span {
  require span.last < log.readings.size and is_heated_throughout(log, limits, span)
  claim result.first <= span.first
    and span.last <= result.last
    and is_whole_heating(log, limits, result)
  decreases span.first + log.readings.size - span.last

  if is_at_heater_power(log, limits, span.first - 1) {
    heating_around(log, limits, Span { ..span, first: span.first - 1 })
  } else if is_at_heater_power(log, limits, span.last + 1) {
    heating_around(log, limits, Span { ..span, last: span.last + 1 })
  } else {
    span
  }
}

pub proof fn lasting_warmth_never_fades(log: Log, limits: Limits, spell: Span) {
  require stays_warm_by_itself(log, limits, spell)
  claim not should_fade(log, limits, spell)

  if should_fade(log, limits, spell) {
    fully_logged_is_unbroken(
      log,
      Span { first: spell.first - 1, last: spell.last + 1 },
      limits.longest_step,
    )
    prove every to in spell.first..spell.last + 2 {
      unexcused_seconds(log, limits, spell.first, to)
        == log.readings[to].clock - log.readings[spell.first].clock
    }
  }
}

pub proof fn faded_spell_was_short(log: Log, limits: Limits, spell: Span) {
  claim if should_fade(log, limits, spell) {
    log.readings[spell.last].clock - log.readings[spell.first].clock
      <= limits.longest_opening + limits.longest_defrost + limits.recovery
  }

  if should_fade(log, limits, spell) {
    fully_logged_is_unbroken(
      log,
      Span { first: spell.first - 1, last: spell.last + 1 },
      limits.longest_step,
    )
    prove every to in spell.first..spell.last + 2 {
      known_time(log, spell.first, to, limits.longest_step)
        == log.readings[to].clock - log.readings[spell.first].clock
    }
  }
}
