// Puts the account of a warm spell into words.
import ../reading/log { Log }
import ../rules/analysis { Account, Evidence }
import ../rules/ends { UnreadableEnd }
import ../rules/limits { Limits }
import ../rules/spans { LineRange, Span, gap_seconds }
import ../rules/spells { Spell, Verdict, is_seen_whole }
import ../rules/suspects { Suspect, suspects_of }
import ./words

pub type Tone = faded | unexplained | uncertain

// A sentence, and the rows that bear it out.
pub data Remark { text: Text, rows: List<LineRange> }

pub fn Remark.about(log: Log, spans: [Span], text: Str) -> Remark {
  Remark { text, rows: spans.map(span => span.lines(log)) }
}

pub data Story {
  span: Span,
  tone: Tone,
  title: Text,
  start: Text,
  extent: Text,
  remarks: List<Remark>,
  suspects: List<Suspect>,
} where suspects.is_empty() == (tone == :faded)

pub fn Story.suspicion(self) -> Text {
  require not @suspects.is_empty()

  names = @suspects.map(suspect => suspect.label).join("; ")
  match @suspects {
    [:nothing] => names
    [_] => "Suspect: {names}"
    else => "Suspects: {names}"
  }
}

pub fn tell(log: Log, limits: Limits, account: Account) -> Story {
  claim result.span == account.spell.span
  claim (result.tone == :faded) == (account.spell.verdict is :accounted(_))
  claim result.suspects == suspects_of(account)
  claim result.remarks.size == account.evidence.size
  claim every at, remark in result.remarks { account.evidence[at].points_to(log, remark.rows) }

  spell = account.spell
  Story {
    span: spell.span,
    tone: tone_of(spell.verdict),
    title: title_of(spell.verdict),
    start: words.moment(log, spell.span.first),
    extent: extent_of(log, limits, spell),
    remarks: account.evidence.map(item => Remark {
      text: describe(log, limits, spell, item),
      rows: item.rows(log),
    }),
    suspects: suspects_of(account),
  }
}

table tone_of(verdict: Verdict) -> Tone {
  :accounted(_)            => :faded
  :unaccounted(:uncertain) => :uncertain
  else                     => :unexplained
}

table title_of(verdict: Verdict) -> Str {
  :accounted(:door)             => "After an open door"
  :accounted(:defrost)          => "After a defrost"
  :door_left_open               => "Door left open"
  :heater_stuck_on(_)           => "Heater stuck on"
  :unaccounted(:slow(:door))    => "Slow to recover from an open door"
  :unaccounted(:slow(:defrost)) => "Slow to recover from a defrost"
  :unaccounted(:too_long)       => "Too long for a door or defrost"
  :unaccounted(:no_cause)       => "No door or defrost explains it"
  :unaccounted(:uncertain)      => "Partly hidden by unknown time"
}

fn extent_of(log: Log, limits: Limits, spell: Spell) -> Text {
  span = spell.span
  peak =
    span.readings(log).map(reading => reading.temperature).max() else panic("a span is never empty")
  "{describe_length(log, limits, spell, span)}, up to {words.degrees(peak, limits.scale)}"
}

fn describe_length(log: Log, limits: Limits, spell: Spell, span: Span) -> Text {
  length = words.duration(span.known_seconds(log, limits.longest_step))
  has_stop = spell.stopped_clocks.any(stop => stop.overlaps(span))
  if is_seen_whole(log, limits, span) and not has_stop { length } else { "at least {length}" }
}

fn describe(log: Log, limits: Limits, spell: Spell, evidence: Evidence) -> Text {
  spans = evidence.spans
  length = words.duration(spans.sum(span => span.known_seconds(log, limits.longest_step)))
  how_long = if spans.size == 1 {
    "for {length}"
  } else {
    "{spans.size} times, for {length} in all"
  }

  match evidence.sign {
    :failed_starts(quiet_after) => describe_spikes(log, spans, quiet_after)
    :power_cut => "The power was cut for {describe_length(log, limits, spell, spans[0])}"
    :short_cycling(bursts) => "The compressor short cycled for {length}, in {bursts} bursts"
    :rested => "While it was warm, the compressor rested {how_long}"
    :long_run => "The compressor ran without a break {how_long}"
    :overdue_defrost => "Fully logged, it went without a defrost {how_long}"
    :door_left_open => "The door was open for {describe_length(log, limits, spell, spans[0])}, which is too long to excuse anything"
    :door_open => "The door was open {how_long}"
    :heater_stuck_on => "The defrost heater was on for {describe_length(log, limits, spell, spans[0])}, which is too long to excuse anything"
    :defrost => "The defrost heater was on {how_long}"
    :no_cause =>
      "No open door or normal defrost in the {words.duration(limits.lead)} before it got warm"
    :unknown_time => "Unknown time: {unknown_length(log, spans)}"
    :stopped_clock => "Unknown time: the clock stands still"
    :unreadable_end(stretch) => "Unknown time: {words.unreadable_rows(stretch)}"
    :log_starts => "The log doesn't go back far enough to show all that led up to it"
    :log_ends => "The log ends before it recovers"
    :recovered => describe_recovery(limits, spell)
  }
}

fn describe_spikes(log: Log, spikes: [Span], quiet_after: Int) -> Text {
  peak = spikes.map(span => span.peak_watts(log)).max() else panic("evidence always has rows")
  quiet = words.duration(quiet_after)
  if spikes.size == 1 {
    return "A short power spike of {peak} W, with no run in the {quiet} after it"
  }

  "{spikes.size} short power spikes of up to {peak} W, with no run in the {quiet} after them"
}

fn describe_recovery(limits: Limits, spell: Spell) -> Text {
  back = "Back to {words.degrees(limits.recovered, limits.scale)} or below"
  if spell.needs_explaining() and spell.verdict.reason() is not some(:slow(_)) { return back }

  after = "{back} after {words.duration(spell.recovery)}"
  if spell.doors_left_open.any(opening => opening.overlaps(spell.span)) {
    "{after}, counting the time that the door was left open"
  } else if spell.stuck_heaters.any(heating => heating.overlaps(spell.span)) {
    "{after}, counting the time that the heater was stuck on"
  } else {
    "{after} with the door shut and no defrost"
  }
}

// Some gaps have no length, and nor do the unreadable rows at an end.
pub fn unknown_length(log: Log, gaps: [Span], ends: [UnreadableEnd] = []) -> Text {
  unreadable = ends.map(words.unreadable_rows).join(" and ")
  if gaps.is_empty() { return unreadable }

  seconds = gaps.filter_map(gap => gap_seconds(log, gap)).sum()
  is_measured = gaps.all(gap => gap_seconds(log, gap) is not none)
  if is_measured and ends.is_empty() { return words.duration(seconds) }

  least = if is_measured or seconds > 0 {
    "at least {words.duration(seconds)}"
  } else if gaps.any(gap => log.has_date(gap.first) != log.has_date(gap.last)) {
    "a date is missing"
  } else {
    "the clock goes back"
  }

  if ends.is_empty() { least } else { "{least}, with {unreadable}" }
}
