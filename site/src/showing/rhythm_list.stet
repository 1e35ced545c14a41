// "Rhythm": a line for each thing that there is to measure.
import ../reading/log { Log }
import ../rules/activity { Activity }
import ../rules/limits { Limits }
import ../rules/rhythm { Beat, measure }
import ./story { Remark }
import ./words { duration }

pub fn list_rhythm(log: Log, limits: Limits, activity: Activity) -> List<Remark> {
  // Each line points to just the rows of its longest.
  claim result.map(remark => remark.rows)
    == Beat.all
      .filter_map(beat => measure(log, limits, activity, beat))
      .map(found => [found.span.lines(log)])

  Beat.all.filter_map(beat => {
    found = try measure(log, limits, activity, beat)
    text = "{beat.label}: usually {duration(found.usual)}, longest {duration(found.longest)}"
    Remark.about(log, [found.span], text)
  })
}
