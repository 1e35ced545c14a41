import json
import test_tabs { css, open_tab, role }
import ../testing/visit { open_with, shown_text }

with test_tabs

const first_log = "time;temp;power;door\n10:00;4,0;2;shut\n<b>oops</b>\n10:02;4,1;2;shut"
const second_log = "11:00,4,2,0"

test "a log from the dialog is shown as it came, unreadable rows and all, and outlasts a reload" {
  tab = open_tab("/")
  tab.click("Paste a log")
  expect tab.is_disabled("Check this log")
  tab.type("Logger rows", first_log)
  tab.click("Check this log")
  expect shown_text(tab) == first_log
  expect tab.texts(css(".unreadable .remark")) == ["Unreadable: not a whole row"]
  expect tab.texts(css(".gap")) == ["Unknown time: 2 min"]

  tab.click("Healthy")
  tab.click("Your log")
  expect shown_text(tab) == first_log
  tab.reload()
  expect shown_text(tab) == first_log
}

test "pasting the wrong thing says so, and keeps the log" {
  tab = open_with(first_log)
  tab.paste(css("#rows"), "Call Mrs Okafor about Tuesday")
  expect tab.has_text(css(".alert"), "No row could be read.")
  expect tab.has_text(css(".alert"), "Row 1: not a whole row.")
  expect tab.value("Logger rows") == "Call Mrs Okafor about Tuesday"
  tab.click("Cancel")
  expect shown_text(tab) == first_log
}

test "a log that was pasted over can be brought back" {
  tab = open_with(first_log)
  tab.paste(css("#rows"), second_log)
  expect shown_text(tab) == second_log
  tab.click("Undo")
  expect shown_text(tab) == first_log
}

test "a dropped file is opened under its name, unless it isn't text" {
  tab = open_tab("/")
  tab.add_file("kitchen.csv", "text/csv", first_log.bytes)
  tab.add_file("kitchen.xls", "application/octet-stream", [0xd0, 0xcf, 0xff])
  tab.drop_files(css("#rows"), ["kitchen.csv"])
  expect tab.is_visible(role(:button, "kitchen.csv"))
  tab.drop_files(css("#rows"), ["kitchen.xls"])
  expect tab.has_text(css(".alert"), "kitchen.xls isn't UTF-8 text.")
  tab.click("Cancel")
  expect shown_text(tab) == first_log
}

test "a log that can't be saved is still checked, and the older one doesn't come back" {
  tab = open_with(first_log)
  tab.set_storage_full(true)
  tab.paste(css("#rows"), second_log)
  expect shown_text(tab) == second_log and tab.has_text(css(".toasts"), "couldn't save")
  tab.reload()
  expect not tab.is_visible("Your log")
}

test "a saved log that's now refused comes back in the dialog, and gets no all-clear" {
  (text, reason) = each(
    ("time,load,temp,door\n10:00,2,11.0,shut", "no power column"),
    ("10:00,-88.8,2,shut", "No row could be read"),
  )
  tab = open_tab("/")
  tab.store(:local, "log", json.encode(OwnLog { name: "Your log", text }))
  tab.reload()
  expect tab.has_text(css("dialog .alert"), reason) and tab.value("Logger rows") == text
  expect tab.count(css(".verdict.clear")) == 0
}
