// Signs that the log is being misread, or that the thresholds don't suit the machine.
import ../reading/log { Log }
import ../reading/names { Measurement }
import ../reading/scale { names_scale }
import ../reading/units { Scale }
import ../rules/activity { Activity }
import ../rules/limits { Limits }
import ./words

pub fn cautions(log: Log, limits: Limits, activity: Activity, chosen_scale: Scale?) -> List<Text> {
  // These come first, since a wrong column may be the reason for the others.
  var found = Measurement.all.filter_map(measurement => rival_columns(log, measurement))
  if Scale.all.all(scale => names_scale(log, scale)) {
    found.push(
      "The log gives temperatures in both °C and °F, and all were read as {limits.scale.symbol}. Paste each part by itself."
    )
  }

  if limits.scale == :fahrenheit and chosen_scale is none and not names_scale(log, limits.scale) {
    found.push(
      "No scale was found in the log, so °F is only a guess. In °C, this fridge would be warm throughout. Choose °C or °F under Thresholds."
    )
  }

  if activity.stopped_clocks.sorted_by(stop => stop.readings(log).size).last() is some(span) {
    found.push(
      "The clock stands still in {words.rows(span.lines(log))}. If it had stopped, a warm spell there may have lasted far longer than is said."
    )
  }

  half = log.readings.size / 2
  if activity.gaps.count(gap => gap.seconds_across(log) < 0) > half {
    found.push(
      "These rows run from newest to oldest. Sort them oldest first, and paste them again."
    )
  } else if activity.runs.is_empty() {
    found.push(
      "No compressor run was found at {limits.running} W or more. Check that threshold, and that the log is in watts."
    )
  }

  if log.readings.count(reading => reading.is_door_open) > half {
    found.push(
      "The door reads open in most rows. If its switch is reversed, say so under Thresholds."
    )
  }

  if log.usual_step > min(limits.shortest_defrost, limits.longest_step.seconds) {
    found.push(
      "The rows are {words.duration(log.usual_step)} apart, which is too far to tell if a defrost was skipped."
    )
  }

  if max(limits.heater_low, limits.running) > limits.heater_high {
    found.push("No power fits the heater's thresholds, so no defrost can be found.")
  }

  found
}

fn rival_columns(log: Log, measurement: Measurement) -> Text? {
  names = log.layout.headings.names_for(measurement).map(name => "“{name}”")
  if names.size < 2 { return none }

  verb = if names.size == 2 { "was" } else { "were" }
  "More than one column fits the {measurement.name}: "
    + "{names[0]} was read, and {names[1..].join(" and ")} {verb} passed over. "
    + "To have another read, rename those before it to “skip”, and paste the log again."
}
