// What can account for a warm spell: a door that wasn't left open, or a defrost whose heater wasn't
// stuck on.
import ../reading/log { Log }
import ./activity { Activity, is_activity_of }
import ./definitions { is_briefly_open, is_defrosting_normally }
import ./limits { Limits }
import ./spans { Span, span_at }

pub type Cause = door | defrost

// If both are there, the defrost is named.
pub fn find_cause(log: Log, limits: Limits, activity: Activity, lead_up: Span) -> Cause? {
  proved require is_activity_of(log, limits, activity) and lead_up.last < log.readings.size
  spec has_defrost = any at in lead_up.first..=lead_up.last {
    is_defrosting_normally(log, limits, at)
  }

  spec has_opening = any at in lead_up.first..=lead_up.last { is_briefly_open(log, limits, at) }
  claim (result == :defrost) == has_defrost
  claim (result == :door) == (has_opening and not has_defrost)

  for cause in [Cause.defrost, :door] {
    for at in lead_up.first..=lead_up.last {
      if shows_cause(log, limits, activity, cause, at) { return cause }
    }
  }

  none
}

pub fn shows_cause(log: Log, limits: Limits, activity: Activity, cause: Cause, at: Size) -> Bool {
  proved require is_activity_of(log, limits, activity) and at < log.readings.size
  claim result == match cause {
    :door => is_briefly_open(log, limits, at)
    :defrost => is_defrosting_normally(log, limits, at)
  }

  match cause {
    :door => log.readings[at].is_door_open and span_at(activity.doors_left_open, at) is none
    :defrost =>
      span_at(activity.defrosts, at) is not none and span_at(activity.stuck_heaters, at) is none
  }
}
