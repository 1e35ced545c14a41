// Steps that the page tests share.
import test_tabs { BrowserTab, css, open_tab }
import ./sketch { missing, rows, sketch }

pub fn open_with(text: Str) -> BrowserTab {
  tab = open_tab("/")
  tab.paste(css("#rows"), text)
  tab
}

pub fn shown_text(tab: BrowserTab) -> Text { tab.texts(css(".pasted")).join("\n") }

pub fn report(tab: BrowserTab) -> Text {
  tab.click("Copy report")
  tab.copied() else ""
}

pub fn events(tab: BrowserTab) -> List<Text> {
  tab.click("Events")
  tab.texts(css("td")).chunks(3).map(cells => cells.join(", "))
}

// A spell after an open door in rows 33 to 42, three spikes in rows 83, 88 and 93 and then a spell
// in rows 104 to 133, and a spell in rows 184 to 188 that begins in a gap.
pub fn faulty_log() -> Text {
  (spike, pause) = (rows(1, watts: 700), rows(4))
  door = [rows(30), rows(2, door: "open"), rows(10, 110, "7.0"), rows(40)]
  stall = [spike, pause, rows(1, watts: 750), pause, spike, rows(10), rows(30, degrees: "9.0")]
  hidden = [rows(20, watts: 110), rows(30), missing(59), rows(5, 110, "6.5"), rows(60)]
  sketch(door[..] + stall + hidden)
}

pub fn is_row_in_view(tab: BrowserTab, number: Int) -> Bool {
  row = css("[data-row='{number}']")
  tab.count(row) == 1 and tab.bounding_box(row).overlaps(tab.bounding_box(css("#rows")))
}
