import ../rules/activity { find_activity }
import ../rules/limits { Thresholds }
import ../samples { Sample }

fn said_of(text: Str, thresholds: Thresholds) -> Text {
  log = Log(text)
  limits = thresholds.limits(log, :celsius)
  cautions(log, limits, find_activity(log, limits)).join(" ")
}

test "the samples need no caution" { expect said_of(each(Sample.all).text(), Thresholds()) == "" }

expect said_of("10:02,4,2,0\n10:01,4,2,0\n10:00,4,2,0", Thresholds()).contains("newest to oldest")
expect said_of("10:00,4,0.9,0\n10:05,4,0.9,0", Thresholds()).contains("No compressor run")

expect said_of("10:00,4,110,0\n10:15,4,110,0", Thresholds())
  .starts_with("The rows are 15 min apart")

test "heater thresholds that cross are pointed out" {
  var thresholds = Thresholds()
  thresholds.set(:heater_low, 700.0)
  expect said_of("10:00,4,110,0\n10:05,4,110,0", thresholds).starts_with("No power fits")
}
