import test_tabs { BrowserTab, wait }

// Flushes each flock in turn, and waits for the birds to land.
pub fn fly(tab: BrowserTab, names: [Str]) {
  tab.set_frame_rate(2)
  for name in names {
    tab.click("Flush the {name}")
    wait(8s)
  }
}
