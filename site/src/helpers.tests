// What the page tests share.
import test_tabs { BrowserTab, css, open_blank_tab, open_tab, wait }

// Sound needs a real browser, which is slow for a long game.
pub fn turn_sound_off(tab: BrowserTab) {
  if tab.is_visible("Turn sound off") { tab.click("Turn sound off") }
}

pub fn quiet_tab(address: Str, is_reduced: Bool = false) -> BrowserTab {
  tab = open_tab(address)
  if is_reduced { tab.set_reduced_motion(true) }
  turn_sound_off(tab)
  tab
}

pub fn touch_screen(address: Str, width: Int, height: Int, is_reduced: Bool = false) -> BrowserTab {
  tab = open_blank_tab()
  tab.add_touch_screen()
  tab.resize(width, height)
  if is_reduced { tab.set_reduced_motion(true) }
  tab.visit(address)
  tab
}

// Opens one of the season's mornings from Mornings.
pub fn choose(tab: BrowserTab, morning: Int) {
  tab.click("Mornings")
  tab.click(css("dialog a[href='?morning={morning}']"))
}

// Flushes each flock in turn, with the sound off, and waits for the birds to land.
pub fn fly(tab: BrowserTab, names: [Str]) {
  turn_sound_off(tab)
  tab.set_frame_rate(2)
  for name in names {
    tab.click("Flush the {name}")
    wait(8s)
  }
}

pub fn follow_hints(tab: BrowserTab) {
  while not tab.is_disabled("Hint") {
    tab.click("Hint")
    advice = tab.texts(css(".hint strong"))[0]
    fly(tab, [advice.replace("Flush the ", "").replace(".", "")])
  }
}

// What Mornings says of the season's feathers.
pub fn total(tab: BrowserTab) -> Text {
  tab.click("Mornings")
  shown = tab.texts(css(".total"))[0]
  tab.click("Close")
  shown
}

fn sorties_and_par(tab: BrowserTab) -> (Text, Text) {
  [sorties, par] = tab.texts(css(".score dd")) else panic("there's no score")
  (sorties, par)
}

pub fn score(tab: BrowserTab) -> Text {
  (sorties, par) = sorties_and_par(tab)
  "Sorties {sorties}, par {par}"
}

// The count of sorties, and each flock's place.
pub fn position(tab: BrowserTab) -> Text {
  places = tab.texts(css(".here")).join(", ").replace("now at ", "")
  "{sorties_and_par(tab).0}: {places}"
}

pub const picked_up = "This morning was picked up where you left it."
pub const from_link = "This position came from a link."
pub const question = "Replace your own game?"

// This is spelled apart from the page's own, since a change would lose every player's feathers.
pub const logbook_key = "falconer-logbook"

pub fn saved_logbook(tab: BrowserTab) -> Text? { tab.stored(:local, logbook_key) }

pub fn store_logbook(tab: BrowserTab, text: Str, is_heard: Bool = true) {
  tab.store(:local, logbook_key, text, is_heard: is_heard)
}

// Most tests play morning 4. Its roster is the Herring gulls, the Common gulls and the Kittiwakes,
// and flushing the first two in that order clears it. These are some of its positions and links.
pub const at_start = "0: Dunes, Runway F, Clover"
pub const after_herring = "1: Café, Runway F, Clover"
pub const after_common = "1: Dunes, Clover, Runway B"
pub const at_friends_link = "2: Dunes, Clover, Runway B"
pub const common_link = "/?morning=4&sorties=common_end"
pub const friends_link = "/?morning=4&sorties=common_kittiwakes_end"
pub const fourth_key = "falconer-sorties/morning 4"

pub const tea = "kittiwakes.9.2.b.clover.dunes_herring.8.2.a.dunes.cafe_common.7.1.f.clover_end"

// These are the same flocks, in another order.
pub const tea_reversed =
  "common.7.1.f.clover_herring.8.2.a.dunes.cafe_kittiwakes.9.2.b.clover.dunes_end"

// This is a hard one for the solver. Its par is 11.
pub const eight_flocks = "iceland.12.3.c.tower.hay.radar_laughing.12.2.cafe.tower.clover.hangar_"
  + "little.12.1.terminal.clover.tower.rocks_black-backs.9.1.a.e.f.windsock_"
  + "common.9.4.d.e.hay.radar_ring-bills.8.3.jetty.hangar.clover.radar_"
  + "kittiwakes.8.1.dunes.e.windsock.rocks_herring.5.1.b.windsock.f.hay_end"

pub fn copy_link(tab: BrowserTab) -> Text { copy_by(tab, "Copy link") }

pub fn copy_position(tab: BrowserTab) -> Text { copy_by(tab, "Copy position") }

// Presses a button, and gives what was copied, from its path on.
fn copy_by(tab: BrowserTab, button: Str) -> Text {
  tab.click(button)
  expect tab.is_visible("Copied")
  link = tab.copied() else panic("nothing was copied")
  expect link.starts_with("http")
  "/?{link.cut_text("/?").1 else panic("the link has no query")}"
}
