// The findings as plain text, for a job sheet or a message.
import ../reading/log { Log }
import ../reading/units { Scale }
import ../rules/activity { Activity }
import ../rules/limits { Limits, Thresholds }
import ./cautions { cautions }
import ./dials { dial_groups, dial_label, dial_unit }
import ./leads { leads_proviso, what_to_check }
import ./rhythm_list { list_rhythm }
import ./story { Remark, Story }
import ./summary { coverage, headline, other_findings, tallies }
import ./words

pub fn write_report(
  name: Str,
  log: Log,
  chosen_scale: Scale?,
  thresholds: Thresholds,
  limits: Limits,
  activity: Activity,
  stories: [Story],
) -> Text {
  counts = tallies(log, limits, activity).map(((_, text)) => text).join(" · ")
  leads = what_to_check(log, stories)
  others = other_findings(log, activity)
  rhythm = list_rhythm(log, limits, activity)
  faded = stories
    .filter(story => story.tone == :faded)
    .map(story => Remark.about(log, [story.span], one_line(story)))

  var paragraphs: List<Text> = [
    "Fridge log check: {name}\n{coverage(log)}\n{counts}",
    headline(log, activity, stories),
  ]
  paragraphs += cautions(log, limits, activity, chosen_scale)
  if not leads.is_empty() {
    paragraphs.push(listing("What to check\n{leads_proviso}", leads))
  }

  for story in stories {
    if story.tone == :faded { continue }
    title = "{one_line(story)} ({words.rows(story.span.lines(log))})"
    paragraphs.push("{listing(title, story.remarks)}\n{story.suspicion()}")
  }

  if not others.is_empty() { paragraphs.push(listing("In the whole log", others)) }
  if not rhythm.is_empty() { paragraphs.push(listing("Rhythm", rhythm)) }
  if not faded.is_empty() { paragraphs.push(listing("Accounted for", faded)) }
  paragraphs.push(list_thresholds(thresholds, limits.scale))
  words.with_plain_spaces(paragraphs.join("\n\n"))
}

fn one_line(story: Story) -> Text { "{story.start}: {story.title}. Warm for {story.extent}" }

fn listing(title: Str, remarks: [Remark]) -> Text {
  var text = Text(title)
  for remark in remarks {
    text.add("\n- {remark.text} ({remark.rows.map(words.rows).join(", ")})")
  }

  text
}

fn list_thresholds(thresholds: Thresholds, scale: Scale) -> Text {
  var text = "Thresholds"
  for (_, group) in dial_groups(scale) {
    for dial in group {
      amount = "{thresholds.get(dial)}".without_trailing_zeros()
      text.add("\n- {dial_label(dial)} {amount} {dial_unit(dial, scale)}")
    }
  }

  text
}
