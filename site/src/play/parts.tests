import test_tabs { css, open_tab }

with test_tabs

test "with reduced motion, a double click is still one sortie" {
  tab = open_tab("/?morning=4")
  tab.set_reduced_motion(true)
  tab.double_click("Flush the Herring gulls")
  expect tab.texts(css(".score dd")) == ["1", "2"]
}
