test "dials become tenths of a degree, watts and seconds" {
  var thresholds = Thresholds()
  thresholds.set(:warm_celsius, -15.5)
  thresholds.set(:longest_failed_start, 0.5)
  thresholds.set(:running, 99_999.0)
  thresholds.set(:fewest_bursts, 4.5)
  log = Log("10:00,4,2,0\n10:02,4,2,0")

  limits = thresholds.limits(log, :celsius)
  expect (limits.warm, limits.recovered) == (-155, -158)
  expect (limits.longest_failed_start, limits.defrost_interval) == (30, 50_400)
  expect (limits.running, limits.longest_step.seconds) == (1000, 180)
  expect limits.fewest_bursts == 5
  expect thresholds.limits(log, :fahrenheit).warm == 430
}

// Several dials start at the same amount, which would hide a mix-up.
test "each limit follows its own dial" {
  var thresholds = Thresholds()
  for at, dial in Dial.all {
    thresholds.set(dial, dial.start + Amount.units(10 * (at % 7 + 1)))
  }

  expect thresholds.limits(Log("10:00,4,2,0\n10:02,4,2,0"), :celsius) == Limits {
    scale: :celsius,
    warm: 70,
    recovered: 37,
    lead: 24 * 60,
    recovery: 50 * 60,
    longest_opening: 66 * 60,
    running: 57,
    long_run: 4 * 3600,
    spike: 302,
    longest_failed_start: 6 * 60,
    heater_low: 254,
    heater_high: 605,
    shortest_defrost: 16 * 60,
    longest_defrost: 67 * 60,
    defrost_interval: 15 * 3600,
    shortest_cut: 13 * 60,
    fewest_bursts: 9,
    longest_burst: 10 * 60,
    longest_pause: 16 * 60,
    longest_step: StepLimit { seconds: 420, tenths_of_pace: 35 },
  }
}

test "rows that are always hours apart still have unknown time between them" {
  expect Thresholds().limits(Log("01:00,4,2,0\n05:00,4,2,0"), :celsius).longest_step.seconds == 1200
}

test "every dial starts within its range" (dial: Dial) { expect not Thresholds().is_moved(dial) }
