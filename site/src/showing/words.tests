import ../rules/spans { Span }

expect [40, 60, 150, 3600, 93_780].map(seconds => with_plain_spaces(duration(seconds)))
  == ["40 s", "1 min", "2 min 30 s", "1 h", "26 h 3 min"]

expect duration(6960) == "1\u{a0}h\u{a0}56\u{a0}min"

test "no length has a space that a line could break at" (seconds: u32) {
  expect not duration(seconds).has(' ')
}

expect degrees(-5, :celsius) == "-0.5 °C"

test "row numbers count the heading and blank lines" {
  log = Log("time,temp,power,door\n\n23:59,4,2,0\n\n00:00,4,2,0")
  expect rows(Span { first: 0, last: 1 }.lines(log)) == "rows 3–5"
  expect rows(Span.only(1).lines(log)) == "row 5"
  expect moment(log, 1) == "Day 2, 00:00"
}

expect moment(Log("2027-01-10 09:05,4,2,0"), 0) == "Sun 10 Jan, 09:05"
