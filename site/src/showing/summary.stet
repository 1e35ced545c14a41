// What the whole log comes to, in a few sentences.
import ../reading/log { Log }
import ../rules/activity { Activity }
import ./story { Remark, Story, unknown_length }

pub fn headline(stories: [Story]) -> Text {
  open = stories.count(story => story.tone != :faded)
  if stories.is_empty() { return "No warm spells in these rows" }
  if open == 0 { return "Every warm spell is accounted for" }
  "{open.with_noun("warm spell needs", "warm spells need")} explaining"
}

// These matter even if the fridge stayed cold, and unknown time qualifies a clean result.
pub fn other_findings(log: Log, activity: Activity) -> List<Remark> {
  (starts, skipped, gaps) = (activity.failed_starts, activity.skipped_defrosts, activity.gaps)
  [
    Remark { text: starts.size.with_noun("failed start", "failed starts"), spans: starts },
    Remark {
      text: "{skipped.size.with_noun("stretch", "stretches")} with a defrost overdue",
      spans: skipped,
    },
    Remark { text: "Unknown time: {unknown_length(log, gaps)}", spans: gaps },
  ].filter(remark => not remark.spans.is_empty())
}
