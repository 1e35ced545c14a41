// The kinds of evidence, and what the rows of each have to show.
import ../reading/log { Log }
import ../reading/stamps { minute }
import ./clock { is_stopped_clock }
import ./definitions {
  bursts_among, is_defrost, is_failed_start, is_left_open, is_opening, is_overdue_defrost,
  is_power_cut, is_resting, is_run, is_short_cycling, is_stuck_on, length_of,
}
import ./ends { End, UnreadableEnd, is_unreadable_end }
import ./limits { Limits }
import ./spans { Span, is_gap, is_known_after }
import ./spells { Spell, is_in_or_shortly_before, shows_no_cause }

// Controllers wait a few minutes before they restart, so a shorter rest while warm is no sign.
pub const telling_rest = 15 * minute

pub type Sign =
  | failed_starts(quiet_after: Int)
  | power_cut
  | short_cycling(bursts: Int)
  | rested
  | long_run
  | overdue_defrost
  | door_left_open
  | door_open
  | heater_stuck_on
  | defrost
  | no_cause
  | unknown_time
  | stopped_clock
  | unreadable_end(UnreadableEnd)
  | log_starts
  | log_ends
  | recovered

// Whether these readings show what a sign says of a spell.
pub spec fn shows(log: Log, limits: Limits, spell: Spell, sign: Sign, span: Span) -> Bool {
  warm = spell.span
  match sign {
    :failed_starts(_) => is_failed_start(log, limits, span)
    :power_cut =>
      is_power_cut(log, limits, span) and is_in_or_shortly_before(log, limits, span, warm)
    :short_cycling(bursts) => is_short_cycling(log, limits, span)
      and is_in_or_shortly_before(log, limits, span, warm)
      and bursts == bursts_among(log, limits, span.first, span.last + 1)
    :rested => warm.has(span.first)
      and warm.has(span.last)
      and rests_throughout(log, limits, span)
      and length_of(log, limits, span) >= telling_rest
    :long_run => is_run(log, limits, span)
      and span.overlaps(warm)
      and length_of(log, limits, span) > limits.long_run
    :overdue_defrost => is_overdue_defrost(log, limits, span) and span.overlaps(warm)
    :door_left_open => is_left_open(log, limits, span) and spell.doors_left_open.has(span)
    :door_open => is_opening(log, limits, span) and spell.is_near(span)
    :heater_stuck_on =>
      is_stuck_on(log, limits, span) and is_in_or_shortly_before(log, limits, span, warm)
    :defrost => is_defrost(log, limits, span) and spell.is_near(span)
    :no_cause => span == spell.lead_up and shows_no_cause(log, limits, span)
    :unknown_time => is_gap(log, span, limits.longest_step) and spell.is_near(span)
    :stopped_clock =>
      is_stopped_clock(log, span) and is_in_or_shortly_before(log, limits, span, warm)
    :unreadable_end(stretch) =>
      is_unreadable_end(log, stretch) and reaches(log, spell, stretch.end, span)
    :log_starts => reaches(log, spell, :start, span) and is_readable_to(log, :start)
    :log_ends => reaches(log, spell, :end, span) and is_readable_to(log, :end)
    :recovered => span.first == warm.last + 1
      and span.last == span.first
      and span.first < log.readings.size
      and log.readings[span.first].temperature <= limits.recovered
  }
}

pub spec fn rests_throughout(log: Log, limits: Limits, span: Span) -> Bool {
  opaque

  every at in span.first..=span.last { is_resting(log, limits, at) }
    and every at in span.first..span.last { is_known_after(log, at, limits.longest_step) }
}

// Whether this is the part of a spell or its lead-up that's at an end of the readings.
pub spec fn reaches(log: Log, spell: Spell, end: End, span: Span) -> Bool {
  match end {
    :start => span == spell.lead_up and span.first == 0
    :end => span == Span.only(spell.span.last) and span.last + 1 == log.readings.size
  }
}

pub spec fn is_readable_to(log: Log, end: End) -> Bool {
  not any stretch: UnreadableEnd { stretch.end == end and is_unreadable_end(log, stretch) }
}
