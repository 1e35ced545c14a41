fn kinds(text: Str) -> List<Text> {
  Log(text).lines.map(line => match line.content {
    :row(_) => "row"
    :note => "note"
    :unreadable(problem) => problem.name
  })
}

test "headings, blanks and comments are notes, and anything else is unreadable" {
  text = "Logger 7\r\ntime,temp,power,door\r\n10:00,4,2,0\r\n\r\n# moved it\r\n10:01,4,2,0\r\n#REF!\r\n10:03,4,2,0"
  expect kinds(text) == ["note", "note", "row", "note", "note", "row", "columns", "row"]

  found = Log(text).readings.map(reading => (reading.line, reading.follows_unreadable))
  expect found == [(2, false), (5, false), (7, true)]
}

test "a row with a stray date is unreadable, and spoils none of its neighbors" {
  stray = each("2072-01-04", "2007-01-04")
  days = ["2027-01-04", "2027-01-04", stray, "2027-01-04", "2027-01-04"]
  text = List.filled_by(5, at => "{days[at]} 10:0{at},4,2,0").join("\n")
  expect kinds(text) == ["row", "row", "out_of_order", "row", "row"]
}

test "a stray time is noticed even if it's after the log's first" {
  text = ["10:00", "10:10", "10:20", "10:05", "10:40"].map(time => "{time},4,2,0").join("\n")
  expect kinds(text) == ["row", "row", "row", "out_of_order", "row"]
}

test "a logger may write several rows in a minute, all with the same time" {
  log = Log(List.filled_by(9, at => "10:0{at / 3},4,2,0").join("\n"))
  expect log.readings.size == 9 and log.usual_step == 60
}

fn usual_step_of(minutes: [Int]) -> Int {
  Log(minutes.map(at => "10:{at.zero_pad(2)},4,2,0").join("\n")).usual_step
}

test "neither an early row nor a silence sets the usual step" {
  expect usual_step_of([0, 2, 3, 33, 35, 37]) == 120

  // In a tie, the shorter step leaves more of the time unknown.
  expect usual_step_of([0, 2, 17]) == 120
}

test "a clock that's set back keeps its rows" {
  log = Log("01:58,4,2,0\n01:59,4,2,0\n01:00,4,2,0\n01:01,4,2,0")
  expect log.readings.map(reading => reading.clock) == [7080, 7140, 3600, 3660]
  expect log.usual_step == 60
}

test "a log without dates runs on past midnight" {
  log = Log("23:58,4,2,0\n00:00,4,2,0\n00:02,4,2,0\n03:00,4,2,0")
  expect log.readings.map(reading => reading.clock) == [86_280, 86_400, 86_520, 97_200]
  expect log.usual_step == 120 and not log.has_date(0)
}

test "any text can be pasted, and is kept whole" (pieces: List<Text>) {
  text = pieces.join("\n10:00, 4.0 ,2,shut \r\n")
  expect Log(text).lines.map(line => line.text).join("\n") == text
}

test "a heading that comes late doesn't excuse the damage above it" {
  expect kinds("10:00,4,2,0\n10:01,4\ntime,temp,power,door\n10:02,4,2,0")
    == ["row", "columns", "time", "row"]
}

table Above      | line: Str                                | is_row: Bool {
  title          | "Kitchen logger 1"                       | false
  dated_title    | "2027-01-04 09:00 Kitchen logger export" | false
  padded_date    | "2027-01-04 09:00,,,,"                   | false
  padded_setting | "Started,2027-01-04 09:00,,,"            | false
  fault_code     | "7,2027-01-04 09:30,-127,2,shut"         | true
  blank_cells    | "7,2027-01-04 09:30,ERR,,"               | true
  other_columns  | "2027-01-04 09:30,12.0,2,shut"           | true
  with_tabs      | "01/24/2027\t09:30\t12.0\t2\tshut"       | true
  cut_short      | "09:30,12"                               | true
}

test "above a heading, only the titles before the first row are passed over" (above: [Above; 3]) {
  text = above.map(item => item.line).join("\n")
  found = kinds("{text}\nno,time,temp,power,door" + "\n8,2027-01-04 10:00,4,2,0".repeat(4))
  for at in 0..above.size {
    expect (found[at] == "note") == above[..at + 1].all(item => not item.is_row)
  }
}

test "a row keeps its own date, even after rows without one have passed midnight" {
  log = Log("2027-01-04 23:58,4,2,0\n23:59,4,2,0\n00:00,4,2,0\n2027-01-05 00:01,4,2,0")
  expect log.readings[3].clock - log.readings[0].clock == 180
}

table Order   | form: Str {
  usual       | "T,C,W,D"
  power_first | "T,W,C,D"
  door_first  | "T,D,W,C"
  time_last   | "C,W,D,T"
  numbered    | "N,T,C,W,D"
}

// Each measurement could be read as any other, so only the heading tells them apart.
fn Order.row(self, at: Int) -> Text {
  @fill(["{at / 60}:{(at % 60).zero_pad(2)}", "1", "0", "0", "7"])
}

fn Order.heading(self) -> Text { @fill(["time", "temp", "power", "door", "no"]) }

fn Order.fill(self, cells: [Text]) -> Text {
  @form.split(',').map(mark => cells["TCWDN".find(mark[0]) else panic("no such column")]).join(",")
}

test "however many headings there are, just the rows in the first order are read" (
  first: Order?,
  later: [(Order, Bool); 4],
) {
  // A log that goes this long with no heading is in the usual order.
  order = first else :usual
  var lines = List.filled_by(if first is none { 120 } else { 2 }, at => order.row(at))
  if first is not none { lines.insert(0, order.heading()) }

  start = lines.size
  for (other, is_comment) in later {
    lines.push(if is_comment { "# {other.heading()}" } else { other.heading() })
    lines.push("")
    lines.push(other.row(lines.size))
  }

  text = lines.join("\n")
  expect Log(text).readings.all(reading => reading.temperature == 10 and reading.watts == 0)
  for at, found in kinds(text)[start..].chunks(3) {
    expect found[1..] == ["note", if later[at].0 == order { "row" } else { "reordered" }]
  }
}

test "neither a remark nor a damaged row is a heading because of its words" {
  line =
    each("10:01,door open,power lost,temp high,time set", "# Temp, door and power fine this time")
  expect kinds("time,temp,power,door\n10:00,4,2,0\n{line}\n10:02,4,2,0")[3] == "row"
}
