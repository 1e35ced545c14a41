// Everything that the machine did, as rows for a table.
import fields
import ../reading/log { Log }
import ../rules/activity { Activity, Kind, is_cut_off }
import ../rules/limits { Limits }
import ../rules/spans { LineRange, Span, gap_seconds }
import ./words

pub data Event {
  what: Text,
  kind: Kind,
  first_line: Size,
  last_line: Size,
  when: Text,
  // This is none for an unreadable end, and for a gap that the clock doesn't measure.
  seconds: Int?,
  is_cut_off: Bool,
}

pub Event is fields.Fields

pub fn Event.lines(self) -> LineRange { LineRange { first: @first_line, last: @last_line } }

pub fn Event.length(self) -> Text {
  seconds = @seconds else return "not known"
  words.length(seconds, @is_cut_off)
}

pub fn list_events(log: Log, limits: Limits, activity: Activity) -> List<Event> {
  var found = List<Event>()
  for kind in Kind.all {
    for span in activity.spans(kind) {
      lines = span.lines(log)
      found.push(Event {
        what: kind.label,
        kind,
        first_line: lines.first,
        last_line: lines.last,
        when: words.moment(log, span.first),
        seconds: seconds_of(log, limits, kind, span),
        is_cut_off: kind != :unknown and is_cut_off(log, limits, span),
      })
    }
  }

  for stretch in activity.unreadable_ends {
    found.push(Event {
      what: Kind.unknown.label,
      kind: :unknown,
      first_line: stretch.lines.first,
      last_line: stretch.lines.last,
      when: words.unreadable_rows(stretch),
      seconds: none,
      is_cut_off: false,
    })
  }

  found
}

fn seconds_of(log: Log, limits: Limits, kind: Kind, span: Span) -> Int? {
  if kind == :unknown {
    gap_seconds(log, span)
  } else {
    span.known_seconds(log, limits.longest_step)
  }
}
