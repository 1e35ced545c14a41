// 2027-01-04 14:05:00, as `date -u +%s` gives it.
const monday_afternoon = 1_799_071_500

test "a date and time are read in each of the usual forms" {
  text = each(
    "2027-01-04 14:05",
    "2027-01-04T14:05:00Z",
    "2027-01-04T14:05:00.250-05:00",
    "2027/1/4 14:05",
    "04/01/2027 14:05",
    "4.1.27  14:05:00",
    "4/1/2027, 2:05 PM",
    "1799071500",
    "1799071500999",
  )
  expect read_stamp(text, :day_first) == Stamp { seconds: monday_afternoon, has_date: true }
}

expect read_stamp("01/04/2027 14:05", :month_first)?.seconds == monday_afternoon
expect read_stamp("9:05:07", :day_first) == Stamp { seconds: 32_707, has_date: false }
expect read_stamp("12:10 AM", :day_first)?.seconds == 600
expect read_stamp("12:10 pm", :day_first)?.seconds == 43_800

test "a damaged time isn't guessed at" {
  text = each(
    "",
    "14",
    "14:5",
    "24:00",
    "14:60",
    "14:05:",
    "14:05.x",
    "13:00 pm",
    "2027-01-04",
    "2027-02-30 10:00",
    "2027-01 10:00",
    "4/1/202 10:00",
    "2027-01-04 14:0#",
  )
  expect read_stamp(text, :day_first) is none
}

test "no text makes it panic" (text: Text, order: DateOrder) { _ = read_stamp(text, order) }
