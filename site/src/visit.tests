// Steps that the page tests share.
import test_tabs { BrowserTab, css, open_tab }

pub fn open_with(text: Str) -> BrowserTab {
  tab = open_tab("/")
  tab.paste(css("#rows"), text)
  tab
}

pub fn shown_text(tab: BrowserTab) -> Text { tab.texts(css(".pasted")).join("\n") }
