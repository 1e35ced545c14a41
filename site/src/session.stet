// The log that's open, and all that follows from it and the thresholds.
import storage
import ./reading/log { Log }
import ./reading/scale { guess_scale }
import ./rules/analysis { analyze }
import ./rules/limits { Amount, Dial, Thresholds }
import ./showing/report { write_report }
import ./showing/story { tell }
import ./showing/trace { Axes }
import ./source

live saved = storage.slot("thresholds", Thresholds())
pub live thresholds = @saved.value
pub live dials_moved = Dial.all.count(dial => @thresholds.is_moved(dial))

pub live log = Log(source.text, is_door_reversed: source.is_door_reversed)
pub live limits = @thresholds.limits(@log, source.chosen_scale else guess_scale(@log))
pub live axes = Axes(@log, @limits)
live analysis = analyze(@log, @limits)
pub live activity = @analysis.activity
pub live stories = @analysis.accounts.map(account => tell(@log, @limits, account))
pub live open_stories = @stories.filter(story => story.tone != :faded)
pub live spell_spans = @stories.map(story => story.span)

pub fn report() -> Text {
  write_report(source.name, @log, source.chosen_scale, @thresholds, @limits, @activity, @stories)
}

pub fn set_threshold(dial: Dial, amount: Amount) { @saved.change(it => it.set(dial, amount)) }

pub fn reset_thresholds() { @saved.set(Thresholds()) }
