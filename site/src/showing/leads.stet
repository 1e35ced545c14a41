// "What to check": the suspects of all the highlighted spells, gathered together.
import ../reading/log { Log }
import ../rules/spans { Span }
import ../rules/suspects { Suspect }
import ./story { Remark, Story }

pub const leads_proviso = "These are leads to test, not a diagnosis."

data Lead { suspect: Suspect, spells: List<Span> }

pub fn what_to_check(log: Log, stories: [Story]) -> List<Remark> {
  list_leads(stories).map(
    lead => Remark.about(
      log,
      lead.spells,
      "{lead.suspect.label}: {lead.spells.size.with_noun("spell", "spells")}",
    )
  )
}

fn list_leads(stories: [Story]) -> List<Lead> {
  // Each suspect that a spell names is given, with just the spells that name it.
  claim every story in stories {
    every suspect in story.suspects { result.any(lead => lead.suspect == suspect) }
  }

  claim every lead in result {
    not lead.spells.is_empty() and lead.spells == spells_naming(stories, lead.suspect)
  }

  // None is given twice, since none comes before itself.
  claim every later in 0..result.size {
    every earlier in 0..later { comes_before(result[earlier], result[later]) }
  }

  // Every highlighted spell is there, and no faded one is.
  claim every story in stories {
    story.tone == :faded or result.any(lead => lead.spells.has(story.span))
  }

  claim every lead in result {
    every span in lead.spells {
      stories.any(story => story.span == span and story.tone != :faded)
    }
  }

  Suspect.all
    .map(suspect => Lead { suspect, spells: spells_naming(stories, suspect) })
    .filter(lead => not lead.spells.is_empty())
    .sorted_by(lead => (lead.suspect == :nothing, -Int(lead.spells.size), Int(lead.suspect)))
}

fn spells_naming(stories: [Story], suspect: Suspect) -> List<Span> {
  claim every span: Span {
    result.has(span) == stories.any(story => story.span == span and story.suspects.has(suspect))
  }

  stories.filter(story => story.suspects.has(suspect)).map(story => story.span)
}

spec fn comes_before(one: Lead, other: Lead) -> Bool {
  if one.suspect == :nothing { return false }
  other.suspect == :nothing
    or one.spells.size > other.spells.size
    or (one.spells.size == other.spells.size and Int(one.suspect) < Int(other.suspect))
}
