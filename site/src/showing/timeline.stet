// The geometry of the overview, which lays the whole log out from left to right.
import ../reading/log { Log }
import ../reading/stamps { day, hour }
import ../rules/activity { Activity }
import ../rules/ends { unreadable_at }
import ../rules/limits { Limits }
import ../rules/spans { Span, is_known_after }
import ./trace { Axes }

// Every drawing here is this wide, and 100 high.
pub const width = 1000.0

// A longer gap is drawn at this length, or a clock that jumps by years would squash all the rest.
const widest_gap = 12 * hour

// An unreadable end has no length to draw to scale, so it's always this wide.
const end_width = 25.0

const thinnest_block = 1.0
const room_for_a_label = 110.0

pub type Timeline { pub readonly positions: List<F64> }

pub fn Timeline.new(log: Log) -> Timeline {
  var elapsed = List<Int>(), total = 0
  for at, reading in log.readings {
    if at > 0 {
      total += (reading.clock - log.readings[at - 1].clock).clamp(0, widest_gap)
    }

    elapsed.push(total)
  }

  left = if unreadable_at(log, :start) is none { 0.0 } else { end_width }
  right = if unreadable_at(log, :end) is none { width } else { width - end_width }
  Timeline {
    positions: elapsed.map(seconds => left + (right - left) * F64(seconds) / F64(max(total, 1))),
  }
}

pub fn Timeline.reading_at(self, x: F64) -> Size {
  max(Int(@positions.partition_point(position => position <= x)) - 1, 0)
}

// Readings that share a column are cut down to the coldest and the warmest, so no peak is lost.
pub fn Timeline.curve(self, log: Log, limits: Limits, axes: Axes) -> Text {
  var path = "", first: Size = 0
  for at in 0..log.readings.size {
    goes_on = is_known_after(log, at, limits.longest_step)
    if goes_on and @positions[at + 1].floor() == @positions[first].floor() { continue }

    if not is_known_after(log, Int(first) - 1, limits.longest_step) {
      path.add("M{@point(log, axes, first)}")
    }

    for extreme in extremes(log, Span { first, last: at }) {
      path.add("L{@point(log, axes, extreme)}")
    }

    first = at + 1
  }

  path
}

fn Timeline.point(self, log: Log, axes: Axes, at: Size) -> Text {
  "{@positions[at].to_fixed(1)} {(100.0 - axes.percent_warm(log.readings[at].temperature)).to_fixed(1)}"
}

fn extremes(log: Log, span: Span) -> List<Size> {
  var coldest = span.first, warmest = span.first
  for at in span.first..=span.last {
    if log.readings[at].temperature < log.readings[coldest].temperature { coldest = at }
    if log.readings[at].temperature > log.readings[warmest].temperature { warmest = at }
  }

  if coldest == warmest { [coldest] } else { [min(coldest, warmest), max(coldest, warmest)] }
}

// A rectangle that stands on the bottom edge, from a span's first reading to its last.
pub fn Timeline.block(self, span: Span, height: F64 = 100.0) -> Text {
  left = @positions[span.first]
  rectangle(left, max(@positions[span.last], left + thinnest_block), height: height)
}

fn rectangle(left: F64, right: F64, height: F64 = 100.0) -> Text {
  "M{left.to_fixed(1)} 100V{(100.0 - height).to_fixed(0)}H{right.to_fixed(1)}V100z"
}

pub fn Timeline.blocks(self, spans: [Span]) -> Text { spans.map(span => @block(span)).join("") }

pub fn Timeline.unknown_blocks(self, activity: Activity) -> Text {
  var path = @blocks(activity.gaps)
  for stretch in activity.unreadable_ends {
    left = if stretch.end == :start { 0.0 } else { width - end_width }
    path.add(rectangle(left, left + end_width))
  }

  path
}

// The readings that begin a day, leaving out any whose label would crowd the next or the edge.
pub fn Timeline.day_starts(self, log: Log) -> List<Size> {
  var starts = List<Size>(), edge = width
  for at in reverse 0..log.readings.size {
    is_new_day =
      at == 0 or log.readings[at].clock.floor_div(day) != log.readings[at - 1].clock.floor_div(day)
    if is_new_day and edge - @positions[at] >= room_for_a_label {
      starts.push(at)
      edge = @positions[at]
    }
  }

  starts.reversed()
}
