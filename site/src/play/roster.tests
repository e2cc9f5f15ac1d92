import test_tabs { css, open_tab }

with test_tabs

test "Shift+Tab in a small window brings the row out from under the picture" {
  tab = open_tab("/?morning=18")
  tab.resize(375, 667)
  tab.focus("Flush the Little gulls")
  for _ in 0..6 { tab.press("shift+tab") }
  expect tab.is_focused("Flush the Herring gulls")
  expect not tab.bounding_box("Flush the Herring gulls").overlaps(tab.bounding_box(css(".stage")))
}
