import test_tabs { BrowserTab, css, wait }

// Flushes each flock in turn, and waits for the birds to land.
pub fn fly(tab: BrowserTab, names: [Str]) {
  // Sound needs a real browser, which is slow for a long game. The tests of playback leave it on.
  if tab.is_visible("Turn sound off") { tab.click("Turn sound off") }
  tab.set_frame_rate(2)
  for name in names {
    tab.click("Flush the {name}")
    wait(8s)
  }
}

pub fn follow_hints(tab: BrowserTab) {
  while not tab.is_disabled("Hint") {
    tab.click("Hint")
    advice = tab.texts(css(".hint strong"))[0]
    fly(tab, [advice.replace("Flush the ", "").replace(".", "")])
  }
}

// What Mornings says of the season's feathers.
pub fn total(tab: BrowserTab) -> Text {
  tab.click("Mornings")
  shown = tab.texts(css(".total"))[0]
  tab.click("Close")
  shown
}

// The count of sorties, and each flock's place.
pub fn position(tab: BrowserTab) -> Text {
  places = tab.texts(css(".here")).join(", ").replace("now at ", "")
  "{tab.texts(css(".score dd"))[0]}: {places}"
}

pub const tea = "kittiwakes.9.2.b.clover.dunes_herring.8.2.a.dunes.cafe_common.7.1.f.clover_end"

// This is a hard one for the solver. Its par is 11.
pub const eight_flocks = "iceland.12.3.c.tower.hay.radar_laughing.12.2.cafe.tower.clover.hangar_"
  + "little.12.1.terminal.clover.tower.rocks_black-backs.9.1.a.e.f.windsock_"
  + "common.9.4.d.e.hay.radar_ring-bills.8.3.jetty.hangar.clover.radar_"
  + "kittiwakes.8.1.dunes.e.windsock.rocks_herring.5.1.b.windsock.f.hay_end"

pub fn copy_link(tab: BrowserTab) -> Text { copy_by(tab, "Copy link") }

pub fn copy_position(tab: BrowserTab) -> Text { copy_by(tab, "Copy position") }

// Presses a button, and gives what was copied, from its path on.
fn copy_by(tab: BrowserTab, button: Str) -> Text {
  tab.click(button)
  expect tab.is_visible("Copied")
  link = tab.copied() else panic("nothing was copied")
  expect link.starts_with("http")
  "/?{link.cut_text("/?").1 else panic("the link has no query")}"
}
