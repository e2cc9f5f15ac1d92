import test_tabs { css, open_tab }
import ./helpers { store_logbook }

with test_tabs

test "feathers that an earlier visit saved are still found, by number and by date" {
  tab = open_tab("/")

  // A test's clock starts on 2027-03-01.
  store_logbook(tab, `{"best":{"morning 4":2,"day 2027-02-28":1}}`)
  tab.reload()
  tab.click("Mornings")
  expect tab.count(css("a[href='?morning=4'] .earned")) == 2
  expect tab.count(css("a[href='?day=2027-02-28'] .earned")) == 1
  expect tab.count(css(".earned")) == 3
}
