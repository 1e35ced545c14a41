// Everything that the machine did, as rows for a table.
import fields
import ../reading/log { Log }
import ../rules/activity { Activity, Kind, is_cut_off }
import ../rules/limits { Limits }
import ../rules/spans { Span }
import ./words

// The seconds are none for a gap in which the clock went back.
pub data Event { what: Text, kind: Kind, first: Size, last: Size, seconds: Int? }
pub Event is fields.Fields

pub fn Event.span(self) -> Span { Span { first: @first, last: @last } }

pub fn Event.length(self, log: Log, limits: Limits) -> Text {
  seconds = @seconds else return "not known"
  words.length(seconds, @kind != :unknown and is_cut_off(log, limits, @span()))
}

pub fn list_events(log: Log, limits: Limits, activity: Activity) -> List<Event> {
  var found = List<Event>()
  for kind in Kind.all {
    for span in activity.spans(kind) {
      seconds = seconds_of(log, limits, kind, span)
      found.push(Event { what: kind.label, kind, first: span.first, last: span.last, seconds })
    }
  }

  found
}

fn seconds_of(log: Log, limits: Limits, kind: Kind, span: Span) -> Int? {
  if kind != :unknown { return span.known_seconds(log, limits.longest_step) }
  seconds = span.seconds_across(log)
  if seconds < 0 { none } else { seconds }
}
