// Headings that can't be followed, as the page shows them.
import test_tabs { css }
import ./rules/sketch { stamp }
import ./visit { open_with }

with test_tabs

const heading = "time,temp_c,power_w,door"

// Thirty rows, two minutes apart.
fn hour_of(hour: Int, cells: Str = "4.0,110,closed") -> Text {
  List.filled_by(30, at => "\n{stamp(60 * hour + 2 * at)},{cells}").join("")
}

test "below a reordered heading, watts aren't read as degrees" {
  text = heading + hour_of(10) + "\ntime,power,temp_c,door" + hour_of(11, "2,11.0,closed")
  tab = open_with(text)
  expect tab.has_text(css(".coverage"), "30 rows read, 31 unreadable")
  expect tab.texts(css(".others li")) == ["Unknown time: 31 unreadable rows at the end rows 32–62"]
  tab.click("rows 32–62")
  expect tab.texts(css("[data-row='33'] .remark"))
    == ["Unreadable: a heading reordered the columns"]

  tab.paste(css("#rows"), "{text}\n{heading}{hour_of(12)}")
  expect tab.has_text(css(".coverage"), "60 rows read, 32 unreadable")
  expect tab.texts(css(".others li")) == ["Unknown time: 1 h 2 min rows 31–64"]
}
