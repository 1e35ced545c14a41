// What the machine was doing, judged by its power draw and its door.
import ../reading/log { Log }
import ./clock { find_stopped_clocks, is_stopped_clock }
import ./cycling { find_short_cycling, is_brief, is_logged_and_timed, short_cycling_is_all_known }
import ./definitions {
  is_at_heater_power, is_burst, is_defrost, is_door_open, is_draw, is_failed_start, is_idle,
  is_left_open, is_lull, is_opening, is_overdue_defrost, is_power_cut, is_rest, is_resting, is_run,
  is_short_cycling, is_stuck_on, is_unclear, may_be_defrost, may_be_defrosting,
  overdue_defrost_holds_none, rest_holds_no_cut,
}
import ./ends { UnreadableEnd, find_unreadable_ends, is_unreadable_end }
import ./limits { Limits }
import ./overlong { find_doors_left_open, find_stuck_heaters, leave_brief_openings }
import ./spans {
  LineRange, Span, are_all, covers, find_gaps, is_fully_logged, is_gap, is_known_after,
  never_go_back, same_stretches, span_at, stretches,
}
import ./supply { find_power_cuts, seconds_in_cuts }

// Each list is in the order of the log.
pub data Activity {
  runs: List<Span>,
  failed_starts: List<Span>,
  defrosts: List<Span>,
  // Draws that are too brief to be a run, or that unknown time cuts off too soon to tell.
  unclear: List<Span>,
  // The runs and unclear draws that are short enough to be part of short cycling.
  bursts: List<Span>,
  short_cycling: List<Span>,
  rests: List<Span>,
  power_cuts: List<Span>,
  // The rests and the power cuts, joined where they meet. Failed starts are judged by these.
  lulls: List<Span>,
  overdue_defrosts: List<Span>,
  openings: List<Span>,
  // Unlike the others, these three go on through unknown time.
  stuck_heaters: List<Span>,
  doors_left_open: List<Span>,
  stopped_clocks: List<Span>,
  // Unknown time is either between two readings, or at an end of the log.
  gaps: List<Span>,
  unreadable_ends: List<UnreadableEnd>,
  // The lines of both kinds, as the page counts and lists them.
  unknown_stretches: List<LineRange>,
}

pub table Kind    | label: Str {
  run             | "Run"
  rest            | "Rest"
  power_cut       | "Power cut"
  failed_start    | "Failed start"
  short_cycling   | "Short cycling"
  defrost         | "Defrost"
  overdue_defrost | "No defrost"
  unclear         | "Unclear draw"
  door            | "Door open"
  unknown         | "Unknown"
}

pub fn Activity.spans(self, kind: Kind) -> [Span] {
  match kind {
    :run => @runs
    :rest => @rests
    :power_cut => @power_cuts
    :failed_start => @failed_starts
    :short_cycling => @short_cycling
    :defrost => @defrosts
    :overdue_defrost => @overdue_defrosts
    :unclear => @unclear
    :door => @openings
    :unknown => @gaps
  }
}

// These need looking into, however cold the fridge stayed. The page lists them in this order.
pub type Fault =
  | power_cut
  | failed_start
  | short_cycling
  | overdue_defrost
  | heater_stuck_on
  | door_left_open

pub fn Activity.faults(self, fault: Fault) -> [Span] {
  match fault {
    :power_cut => @power_cuts
    :failed_start => @failed_starts
    :short_cycling => @short_cycling
    :overdue_defrost => @overdue_defrosts
    :heater_stuck_on => @stuck_heaters
    :door_left_open => @doors_left_open
  }
}

type Draw = run | failed_start | unclear

// Everything that happened is found, from its first row to its last, and nothing else is. That goes
// for unknown time too, so no stretch of it takes in more than it has to.
pub spec fn is_activity_of(log: Log, limits: Limits, found: Activity) -> Bool {
  opaque

  are_all(found.runs, span => is_run(log, limits, span))
    and are_all(found.failed_starts, span => is_failed_start(log, limits, span))
    and are_all(found.defrosts, span => is_defrost(log, limits, span))
    and are_all(found.overdue_defrosts, span => is_overdue_defrost(log, limits, span))
    and are_all(found.bursts, span => is_burst(log, limits, span))
    and are_all(found.short_cycling, span => is_short_cycling(log, limits, span))
    and are_all(found.rests, span => is_rest(log, limits, span))
    and every at in 0..log.readings.size {
      if is_resting(log, limits, at) { covers(found.rests, at) }
    }
    and are_all(found.power_cuts, span => is_power_cut(log, limits, span))
    and are_all(found.lulls, span => is_lull(log, limits, span))
    and every at in 0..log.readings.size {
      if is_idle(log, limits, at) { covers(found.lulls, at) }
    }
    and are_all(found.openings, span => is_opening(log, limits, span))
    and are_all(found.stuck_heaters, span => is_stuck_on(log, limits, span))
    and are_all(found.doors_left_open, span => is_left_open(log, limits, span))
    and leave_brief_openings(log, limits, found.doors_left_open)
    and are_all(found.stopped_clocks, span => is_stopped_clock(log, span))
    and every span: Span { found.unclear.has(span) == is_unclear(log, limits, span) }
    and every span: Span {
      found.gaps.has(span) == is_gap(log, span, limits.longest_step)
    }
    and never_go_back(found.gaps)
    and every stretch: UnreadableEnd {
      found.unreadable_ends.has(stretch) == is_unreadable_end(log, stretch)
    }
    and are_lines_of(found.unknown_stretches, log, found.gaps, found.unreadable_ends)
}

pub spec fn are_lines_of(
  ranges: [LineRange],
  log: Log,
  gaps: [Span],
  ends: [UnreadableEnd],
) -> Bool {
  opaque

  is_permutation(ranges, gaps.map(gap => gap.lines(log)) + ends.map(stretch => stretch.lines))
}

pub fn find_activity(log: Log, limits: Limits) -> Activity {
  claim is_activity_of(log, limits, result)

  // Every unreadable line is in an unknown stretch. The page refuses a log with no readable row.
  claim log.readings.is_empty() or every line in 0..log.lines.size {
    log.lines[line].content is not :unreadable(_)
      or result.unknown_stretches.any(stretch => stretch.has(line))
  }

  // Unknown time never passes for a resting compressor.
  claim every rest in result.rests {
    is_fully_logged(log, rest, limits.longest_step)
      and every at in rest.first..=rest.last { log.readings[at].watts < limits.running }
  }

  // Nor does it pass for an overdue defrost, and no defrost could fit between two of those rows.
  claim every span in result.overdue_defrosts {
    is_fully_logged(log, span, limits.longest_step.at_most(limits.shortest_defrost))
      and log.readings[span.last].clock - log.readings[span.first].clock > limits.defrost_interval
  }

  // Nor for a power cut.
  claim every cut in result.power_cuts {
    is_fully_logged(log, cut, limits.longest_step)
      and every at in cut.first..=cut.last { log.readings[at].watts == 0 }
  }

  // Nor for any part of short cycling, from the row before it to the row after.
  claim every span in result.short_cycling { is_logged_and_timed(log, limits, span) } by {
    short_cycling_is_all_known(log, limits, span)
  }

  // A power cut never passes for a resting compressor.
  claim every cut in result.power_cuts {
    every rest in result.rests { not rest.overlaps(cut) }
  } by {
    rest_holds_no_cut(log, limits, rest, cut)
  }

  // A spike is only a failed start if the compressor is seen to be off just before and just after
  // it.
  claim every span in result.failed_starts {
    is_known_after(log, Int(span.first) - 1, limits.longest_step)
      and is_known_after(log, span.last, limits.longest_step)
      and log.readings[span.first - 1].watts < limits.running
      and log.readings[span.last + 1].watts < limits.running
  }

  // Each finding's rows are all there, and all show what it says.
  claim every span in result.runs + result.failed_starts {
    is_fully_logged(log, span, limits.longest_step)
      and every at in span.first..=span.last { log.readings[at].watts >= limits.running }
  }

  claim every span in result.defrosts {
    is_fully_logged(log, span, limits.longest_step) and every at in span.first..=span.last {
      limits.heater_low <= log.readings[at].watts <= limits.heater_high
    }
  }

  claim every span in result.openings {
    is_fully_logged(log, span, limits.longest_step)
      and every at in span.first..=span.last { log.readings[at].is_door_open }
  }

  // A heater is never blamed for rows in which it defrosted.
  claim every overdue in result.overdue_defrosts {
    every defrost in result.defrosts { not defrost.overlaps(overdue) }
  }

  proof overdue_defrost_holds_none(log, limits)
  heating = find_heating(log, limits)
  draws = find_draws(log, limits, heating)
  power_cuts = find_power_cuts(log, limits)
  rests = find_rests(log, limits, power_cuts)
  stops = find_stopped_clocks(log)
  bursts = find_bursts(log, limits, stops, draws)
  (gaps, unreadable_ends) = (find_gaps(log, limits.longest_step), find_unreadable_ends(log))

  Activity {
    runs: find_runs(log, limits, draws),
    failed_starts: find_failed_starts(log, limits, draws),
    defrosts: find_defrosts(log, limits, heating),
    unclear: find_unclear(log, limits, heating, draws),
    bursts,
    short_cycling: find_short_cycling(log, limits, stops, bursts, rests),
    rests,
    power_cuts,
    lulls: find_lulls(log, limits),
    overdue_defrosts: find_overdue_defrosts(log, limits, heating, power_cuts),
    openings: find_openings(log, limits),
    stuck_heaters: find_stuck_heaters(log, limits),
    doors_left_open: find_doors_left_open(log, limits),
    stopped_clocks: stops,
    gaps,
    unreadable_ends,
    unknown_stretches: list_unknown(log, gaps, unreadable_ends),
  }
}

fn list_unknown(log: Log, gaps: [Span], unreadable_ends: [UnreadableEnd]) -> List<LineRange> {
  claim every gap in gaps { result.has(gap.lines(log)) }
  claim every stretch in unreadable_ends { result.has(stretch.lines) }
  claim are_lines_of(result, log, gaps, unreadable_ends)

  all = gaps.map(gap => gap.lines(log)) + unreadable_ends.map(stretch => stretch.lines)
  all.sorted_by(lines => lines.first)
}

fn find_rests(log: Log, limits: Limits, power_cuts: [Span]) -> List<Span> {
  proved require are_all(power_cuts, span => is_power_cut(log, limits, span))
  claim are_all(result, span => is_rest(log, limits, span))
  claim every at in 0..log.readings.size {
    if is_resting(log, limits, at) { covers(result, at) }
  }

  chosen = List.filled_by(
    log.readings.size,
    at => log.readings[at].watts < limits.running and span_at(power_cuts, at) is none,
  )
  proof same_stretches(log, limits.longest_step, chosen, at => is_resting(log, limits, at))
  stretches(log, limits.longest_step, chosen)
}

fn find_lulls(log: Log, limits: Limits) -> List<Span> {
  claim are_all(result, span => is_lull(log, limits, span))
  claim every at in 0..log.readings.size {
    if is_idle(log, limits, at) { covers(result, at) }
  }

  chosen = log.readings.map(reading => reading.watts < limits.running)
  proof same_stretches(log, limits.longest_step, chosen, at => is_idle(log, limits, at))
  stretches(log, limits.longest_step, chosen)
}

fn find_openings(log: Log, limits: Limits) -> List<Span> {
  claim are_all(result, span => is_opening(log, limits, span))

  chosen = log.readings.map(reading => reading.is_door_open)
  proof same_stretches(log, limits.longest_step, chosen, at => is_door_open(log, at))
  stretches(log, limits.longest_step, chosen)
}

// Finds the defrosts, and the shorter draws that may be the visible end of one.
fn find_heating(log: Log, limits: Limits) -> List<Span> {
  claim are_all(result, span => may_be_defrost(log, limits, span))
  claim every span in result { is_fully_logged(log, span, limits.longest_step) }

  is_heating = log.readings.map(reading => limits.fits_heater(reading.watts))
  proof same_stretches(
    log,
    limits.longest_step,
    is_heating,
    at => is_at_heater_power(log, limits, at),
  )
  stretches(log, limits.longest_step, is_heating)
    .filter(span => is_defrost_length(log, limits, span) or is_cut_off(log, limits, span))
}

fn find_defrosts(log: Log, limits: Limits, heating: [Span]) -> List<Span> {
  proved require are_all(heating, span => may_be_defrost(log, limits, span))
  claim are_all(result, span => is_defrost(log, limits, span))

  heating.filter(span => is_defrost_length(log, limits, span))
}

fn find_draws(log: Log, limits: Limits, heating: [Span]) -> List<Span> {
  proved require are_all(heating, span => may_be_defrost(log, limits, span))
  claim are_all(result, span => is_draw(log, limits, span))
  claim every span in result {
    is_fully_logged(log, span, limits.longest_step)
      and every at in span.first..=span.last { log.readings[at].watts >= limits.running }
  }

  is_drawing = List.filled_by(
    log.readings.size,
    at => log.readings[at].watts >= limits.running and span_at(heating, at) is none,
  )
  proof same_stretches(
    log,
    limits.longest_step,
    is_drawing,
    at => not is_idle(log, limits, at) and not may_be_defrosting(log, limits, at),
  )
  stretches(log, limits.longest_step, is_drawing)
}

fn find_runs(log: Log, limits: Limits, draws: [Span]) -> List<Span> {
  proved require are_all(draws, span => is_draw(log, limits, span))
  claim are_all(result, span => is_run(log, limits, span))

  draws.filter(span => classify(log, limits, span) == :run)
}

fn find_failed_starts(log: Log, limits: Limits, draws: [Span]) -> List<Span> {
  proved require are_all(draws, span => is_draw(log, limits, span))
  claim are_all(result, span => is_failed_start(log, limits, span))

  draws.filter(span => classify(log, limits, span) == :failed_start)
}

fn find_unclear(log: Log, limits: Limits, heating: [Span], draws: [Span]) -> List<Span> {
  proved require are_all(heating, span => may_be_defrost(log, limits, span))
  proved require are_all(draws, span => is_draw(log, limits, span))
  claim every span: Span { result.has(span) == is_unclear(log, limits, span) }

  unclear = draws.filter(span => classify(log, limits, span) == :unclear)
    + heating.filter(span => not is_defrost_length(log, limits, span))
  unclear.sorted_by(span => span.first)
}

fn find_bursts(log: Log, limits: Limits, stops: [Span], draws: [Span]) -> List<Span> {
  proved require are_all(stops, stop => is_stopped_clock(log, stop))
  proved require are_all(draws, span => is_draw(log, limits, span))
  claim are_all(result, span => is_burst(log, limits, span))

  draws.filter(span => fits_burst(log, limits, stops, span))
}

fn fits_burst(log: Log, limits: Limits, stops: [Span], span: Span) -> Bool {
  claim if are_all(stops, stop => is_stopped_clock(log, stop)) and is_draw(log, limits, span) {
    result == is_burst(log, limits, span)
  }

  is_brief(log, limits, stops, span, limits.longest_burst)
    and is_between_lulls(log, limits, span)
    and classify(log, limits, span) != :failed_start
}

fn find_overdue_defrosts(log: Log, limits: Limits, heating: [Span], cuts: [Span]) -> List<Span> {
  proved require are_all(heating, span => may_be_defrost(log, limits, span))
  proved require are_all(cuts, span => is_power_cut(log, limits, span))
  claim are_all(result, span => is_overdue_defrost(log, limits, span))

  is_unheated = List.filled_by(log.readings.size, at => span_at(heating, at) is none)
  step = limits.longest_step.at_most(limits.shortest_defrost)
  proof same_stretches(log, step, is_unheated, at => not may_be_defrosting(log, limits, at))
  stretches(log, step, is_unheated).filter(
    span => span.seconds_across(log) - seconds_in_cuts(log, limits, cuts, span)
      > limits.defrost_interval
  )
}

fn classify(log: Log, limits: Limits, span: Span) -> Draw {
  claim if is_draw(log, limits, span) {
    (result == :run) == is_run(log, limits, span)
      and (result == :failed_start) == is_failed_start(log, limits, span)
  }

  is_short = span.known_seconds(log, limits.longest_step) <= limits.longest_failed_start

  // A slow logger catches a spike in one row, which says nothing of how long it lasted.
  is_spike = (is_short or span.first == span.last) and span.peak_watts(log) >= limits.spike
  if is_spike and is_between_lulls(log, limits, span) { return :failed_start }
  if is_short or is_spike { :unclear } else { :run }
}

fn is_defrost_length(log: Log, limits: Limits, span: Span) -> Bool {
  span.known_seconds(log, limits.longest_step) >= limits.shortest_defrost
}

// Whether it may have begun earlier, or gone on longer, than the log shows.
pub fn is_cut_off(log: Log, limits: Limits, span: Span) -> Bool {
  not is_known_after(log, Int(span.first) - 1, limits.longest_step)
    or not is_known_after(log, span.last, limits.longest_step)
}

fn is_between_lulls(log: Log, limits: Limits, span: Span) -> Bool {
  not is_cut_off(log, limits, span)
    and log.readings[span.first - 1].watts < limits.running
    and log.readings[span.last + 1].watts < limits.running
}
