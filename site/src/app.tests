import test_tabs { css, open_tab }
import ./samples

with test_tabs

test "a sample's rows are shown as they were written" {
  tab = open_tab("/")
  tab.click("Healthy")
  expect tab.texts(css(".pasted"))[..20].join("\n")
    == samples.Sample.healthy.text().lines()[..20].join("\n")
}
