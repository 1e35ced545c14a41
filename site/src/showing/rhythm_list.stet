// "Rhythm": a line for each thing that there is to measure.
import ../reading/log { Log }
import ../rules/activity { Activity }
import ../rules/limits { Limits }
import ../rules/rhythm { Beat, measure }
import ./story { Remark }
import ./words { duration }

pub fn list_rhythm(log: Log, limits: Limits, activity: Activity) -> List<Remark> {
  Beat.all.filter_map(beat => {
    found = try measure(log, limits, activity, beat)
    text = "{beat.label}: usually {duration(found.usual)}, longest {duration(found.longest)}"
    Remark.about(log, [found.span], text)
  })
}
