import test_tabs { css, open_tab }
import ./helpers { tea }

with test_tabs

test "only the button whose link is on the clipboard says that it's copied" {
  tab = open_tab("/?flocks={tea}&sorties=kittiwakes_end")
  tab.click("Copy link")
  expect tab.texts(css(".copied")).join("|") == "Copied|"
  tab.click("Copy position")
  expect tab.texts(css(".copied")).join("|") == "|Copied"
}
