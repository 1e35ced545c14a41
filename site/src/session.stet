// The log that's open, and all that follows from it and the thresholds.
import ./reading/log { Log }
import ./rules/analysis { analyze }
import ./rules/limits { Scale, Thresholds }
import ./showing/story { tell }
import ./showing/trace { Axes }
import ./source

pub live log = Log(source.text)
pub live limits = Thresholds().limits(@log, Scale.guess(@log))
pub live axes = Axes(@log, @limits)
live analysis = analyze(@log, @limits)
pub live activity = @analysis.activity
pub live stories = @analysis.accounts.map(account => tell(@log, @limits, account))
pub live open_stories = @stories.filter(story => story.tone != :faded)
pub live spell_spans = @stories.map(story => story.span)
