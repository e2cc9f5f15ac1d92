import test_tabs { css, open_tab }

with test_tabs

test "Shift+Tab in a small window brings the row out from under the picture" {
  tab = open_tab("/?morning=18")
  tab.resize(375, 667)
  tab.focus("Flush the Little gulls")
  for _ in 0..6 { tab.press("shift+tab") }
  expect tab.is_focused("Flush the Herring gulls")
  expect not tab.bounding_box("Flush the Herring gulls").overlaps(tab.bounding_box(css(".stage")))
}

test "whatever has the focus is in sight, in either direction and any layout" {
  set_time_limit(120s)
  (width, height) = each((320, 640), (375, 667), (600, 640), (600, 800), (640, 400), (1280, 500))
  tab = open_tab("/?morning=18")
  tab.resize(width, height)
  tab.set_reduced_motion(true)

  // After a sortie, Tab stops at eight flocks, three buttons and the five of the masthead.
  tab.press_in("Flush the Little gulls", "enter")
  for (key, last) in [("shift+tab", "Mornings"), ("tab", "Flush the Little gulls")] {
    for _ in 0..15 {
      tab.press(key)
      focused = tab.bounding_box(css(":focus"))
      expect not focused.overlaps(tab.bounding_box(css(".stage")))

      // The window scrolls by whole pixels.
      expect 0.0 <= focused.y.round() and (focused.y + focused.height).round() <= F64(height)
    }

    expect tab.is_focused(last)
  }
}

test "H brings the hinted row into sight in a small window" {
  tab = open_tab("/?morning=18")
  tab.resize(375, 667)
  tab.set_reduced_motion(true)
  tab.focus(each("Mornings", "Flush the Little gulls"))
  tab.press("h")
  expect tab.is_focused("Flush the Herring gulls")
  row = tab.bounding_box("Flush the Herring gulls")
  expect not row.overlaps(tab.bounding_box(css(".stage"))) and (row.y + row.height).round() <= 667.0
}
