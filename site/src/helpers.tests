import test_tabs { BrowserTab, css, wait }

// Flushes each flock in turn, and waits for the birds to land.
pub fn fly(tab: BrowserTab, names: [Str]) {
  // Sound needs a real browser, which is slow for a long game. The tests of playback leave it on.
  if tab.is_visible("Turn sound off") { tab.click("Turn sound off") }
  tab.set_frame_rate(2)
  for name in names {
    tab.click("Flush the {name}")
    wait(8s)
  }
}

pub fn follow_hints(tab: BrowserTab) {
  while not tab.is_disabled("Hint") {
    tab.click("Hint")
    advice = tab.texts(css(".hint strong"))[0]
    fly(tab, [advice.replace("Flush the ", "").replace(".", "")])
  }
}

// What Mornings says of the season's feathers.
pub fn total(tab: BrowserTab) -> Text {
  tab.click("Mornings")
  shown = tab.texts(css(".total"))[0]
  tab.click("Close")
  shown
}
