import test_tabs { BrowserTab, open_blank_tab }

with test_tabs

// The window is tall enough that nothing scrolls.
fn touch_screen(address: Str, width: Int) -> BrowserTab {
  tab = open_blank_tab()
  tab.add_touch_screen()
  tab.resize(width, 1500)
  tab.set_reduced_motion(true)
  tab.visit(address)
  tab
}

test "a forecast of five hops doesn't move the roster on a small phone" {
  tab = touch_screen("/?morning=17", 320)
  for _ in 0..2 { tab.tap("Flush the Herring gulls") }
  before = tab.bounding_box("Flush the Herring gulls")
  tab.tap("Flush the Herring gulls")
  expect tab.is_visible("If you flush the Herring gulls")
  expect tab.bounding_box("Flush the Herring gulls") == before
}
