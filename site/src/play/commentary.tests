import test_tabs { BrowserTab, css }
import ../helpers { touch_screen }

with test_tabs

// The window is tall enough that nothing scrolls.
fn tall_screen(address: Str, width: Int) -> BrowserTab {
  touch_screen(address, width, 1500, is_reduced: true)
}

test "a forecast of five hops doesn't move the roster on a small phone" {
  tab = tall_screen("/?morning=17", 320)
  for _ in 0..2 { tab.tap("Flush the Herring gulls") }
  before = tab.bounding_box("Flush the Herring gulls")
  tab.tap("Flush the Herring gulls")
  expect tab.is_visible("If you flush the Herring gulls")
  expect tab.bounding_box("Flush the Herring gulls") == before
}

// These mornings have the longest chains, and each width is the least for one of the layouts.
test "no forecast or hint moves the roster, and each forecast is shown whole" {
  set_time_limit(120s)
  address = each("/?morning=17", "/?morning=18", "/?day=2028-06-25")
  tab = tall_screen(address, each(320, 360, 601, 901))
  rows = List.filled_by(tab.count(css(".entry")), i => css(".roster li:nth-child({i + 1}) button"))
  for _ in 0..2 {
    roster = tab.bounding_box(css(".roster"))
    for control in rows + ["Hint"] {
      tab.tap(control)
      expect tab.bounding_box(css(".roster")) == roster
      strip = tab.bounding_box(css(".commentary"))
      for line in tab.bounding_boxes(css(".commentary > *")) {
        expect strip.y <= line.y and line.y + line.height <= strip.y + strip.height
      }
    }

    // The first tap takes the aim off the hint's flock.
    for row in [rows.size - 1, 1, 1] { tab.tap(rows[row]) }
  }
}

test "a made morning's forecast of eight hops is shown whole" {
  set_time_limit(120s)
  flocks = "black-backs.12.1.a.windsock_herring.11.2.b.windsock.terminal_"
    + "iceland.10.2.c.terminal.hangar_common.9.2.d.hangar.clover_laughing.8.2.e.clover.dunes_"
    + "ring-bills.7.2.f.dunes.rocks_kittiwakes.6.2.hay.rocks.radar_little.5.2.tower.radar_end"
  tab = tall_screen("/?flocks={flocks}", each(320, 371, 601))
  tab.tap("Flush the Black-backs")
  expect tab.count(css(".chain li")) == 8
  strip = tab.bounding_box(css(".commentary"))
  for line in tab.bounding_boxes(css(".commentary > *")) {
    expect strip.y <= line.y and line.y + line.height <= strip.y + strip.height
  }
}
