import test_tabs { BrowserTab, css, open_tab }
import ../helpers {
  after_common, copy_link, eight_flocks, fly, position, saved_logbook, score, tea, touch_screen,
}
import ../rules/places { Place }
import ../scene/geometry { spot }

with test_tabs

const key = "falconer-draft"

const first_light =
  "herring.9.1.c.terminal.rocks_common.6.2.a.terminal.hay_kittiwakes.3.2.e.hay.jetty_end"

fn verdict(tab: BrowserTab) -> Text { tab.texts(css(".verdict")).join(" ") }

fn is_drawn_at(tab: BrowserTab, species: Str, place: Place) -> Bool {
  tab.attribute(css("[data-flock={species}]"), "transform") == spot(place).translation()
}

test "Make opens a copy of morning 1, which can be played" {
  tab = open_tab("/?morning=4")
  tab.click("Make")
  expect verdict(tab) == "Par 1" and tab.value("Title") == "First light"
  expect copy_link(tab) == "/?title=First%20light&flocks={first_light}"
  tab.click("Play")
  fly(tab, ["Herring gulls"])
  expect saved_logbook(tab) == `{"best":{"made ` + first_light + `":3}}`
  tab.click("Make your own")
  expect verdict(tab) == "Par 1"
}

test "every part of a morning can be changed, and the picture and the link follow" {
  tab = open_tab("/?make")
  tab.click("Remove the Common gulls")
  tab.type("Species of the Kittiwakes", "Ring-bills")
  tab.type("Gulls in the Ring-bills", "12")
  tab.type("Home of the Ring-bills", "Runway D")
  tab.type("Start of the Ring-bills", "Jetty")
  tab.click("Take Hay off the list of the Ring-bills")
  tab.click("Add a place for the Herring gulls")
  tab.type("Place 4 of the Herring gulls", "Café")
  tab.press_in("Move Café up the list of the Herring gulls", "enter")
  tab.press("enter")
  tab.click("Add a flock")
  expect tab.is_focused(css(".flock:last-child"))
  tab.type("Title", " ")

  expect tab.texts(css(".size-badge")) == ["9", "12", "1"] and tab.count(css(".gull")) == 22
  expect is_drawn_at(tab, "ring_bill", :jetty) and is_drawn_at(tab, "black_back", :runway_a)
  expect verdict(tab) == "Par 2"
  expect copy_link(tab)
    == "/?flocks=ring-bills.12.2.d.jetty_herring.9.1.c.cafe.terminal.rocks_black-backs.1.1.a.hangar_end"
  tab.type("Gulls in the Ring-bills", "11")
  expect not tab.is_visible("Copied")
}

test "the maker offers nothing outside the limits" {
  tab = open_tab("/?make")
  expect tab.texts(css(".flock:first-child option:disabled"))[..3]
    == ["Common gulls", "Kittiwakes", "Terminal"]
  tab.click("Add a place for the Kittiwakes")
  expect tab.is_disabled("Add a place for the Kittiwakes")
  for _ in 0..5 { tab.click("Add a flock") }
  expect tab.is_disabled("Add a flock") and tab.count(css(".resting")) == 8
  expect tab.count(css(".flock:last-child li button:disabled")) == 3
  tab.type("Species of the Herring gulls", "Kittiwakes")
  expect tab.value("Gulls in the Herring gulls") == "3"
  for _ in 0..7 { tab.press_in(css(".flock:first-child .end"), "enter") }
  expect tab.count(css(".flock")) == 1 and tab.is_disabled(css(".end"))
  tab.type("Title", "🪶".repeat(41))
  expect tab.value("Title") == "🪶".repeat(40)
}

test "a double click removes one flock" {
  tab = open_tab("/?make")
  tab.double_click(css(".flock:first-child .end"))
  expect tab.texts(css(".size-badge")) == ["6", "3"]
    and verdict(tab) == "The runway is already clear."
}

test "two tabs change one draft, even if one has slept through the other's change" {
  (first, second) = (open_tab("/?make"), open_tab("/?make"))
  first.type("Title", "Tea")
  second.type("Gulls in the Herring gulls", "12")
  expect second.value("Title") == "Tea" and first.texts(css(".size-badge")) == ["12", "6", "3"]
  second.close()
  saved = first.stored(:local, key) else panic("nothing was saved")
  first.store(:local, key, saved.replace("Tea", "Supper"), is_heard: false)
  first.click("Remove the Kittiwakes")
  expect first.value("Title") == "Supper" and first.texts(css(".size-badge")) == ["12", "6"]
}

test "a damaged draft starts again as morning 1, and costs nothing else" {
  tab = open_tab("/?make")
  tab.type("Title", "Tea")
  tab.click("Play")
  fly(tab, ["Herring gulls"])
  saved = tab.stored(:local, key) else panic("nothing was saved")
  (good, bad) = each(
    (`"design"`, "?"),
    (`"rank":1`, `"rank":3`),
    (`"size":9`, `"size":13`),
    (`"common"`, `"herring"`),
    (`"rocks"`, `"terminal"`),
    ("Tea", "x".repeat(41)),
  )
  tab.store(:local, key, saved.replace(good, bad))
  tab.visit("/?make")
  expect tab.value("Title") == "First light" and verdict(tab) == "Par 1"
  tab.click("Mornings")
  expect tab.texts(css(".made .title")) == ["Tea"] and tab.count(css(".made .earned")) == 3
}

test "a morning can be made and shared when nothing can be saved" {
  tab = open_tab("/?make")
  tab.set_storage_full(true)
  tab.type("Title", "Tea")
  tab.click("Dismiss")
  tab.type("Gulls in the Herring gulls", "10")
  expect copy_link(tab) == "/?title=Tea&flocks={first_light.replace("9", "10")}"
}

test "on any screen, the picture and the par stay in sight, and so does whatever has the focus" {
  set_time_limit(120s)
  (width, height) = each((320, 640), (844, 390), (768, 1024), (1280, 800))
  tab = touch_screen("/?make", width, height)
  tab.tap("Add a flock")
  tab.tap("Add a place for the Black-backs")
  expect tab.count(css(".flock:last-child li")) == 3 and not tab.overflows_horizontally(css("html"))
  for _ in 0..16 {
    tab.press("shift+tab")
    (stage, focused) = (tab.bounding_box(css(".stage")), tab.bounding_box(css(":focus")))
    expect stage.y >= 0.0 and stage.y + stage.height <= F64(height) and not focused.overlaps(stage)
  }
}

test "changing things at random never breaks the maker" {
  set_time_limit(120s)
  open_tab("/?make").run_random_steps(40)
}

test "morning 4's start is changed and sent to a friend, and its own sorties are still kept" {
  tab = open_tab("/?morning=4")
  fly(tab, ["Common gulls"])
  tab.click("Change this morning")
  expect is_drawn_at(tab, "herring", :dunes) and is_drawn_at(tab, "common", :runway_f)
  expect is_drawn_at(tab, "kittiwake", :clover)
  expect verdict(tab) == "Par 2" and tab.value("Title") == "Make room"
  for (size, par) in [("7", "Par 3"), ("9", "Par 2")] {
    tab.type("Gulls in the Kittiwakes", size)
    expect verdict(tab) == par
  }

  tab.type("Title", "Tea time")
  link = copy_link(tab)
  expect link == "/?title=Tea%20time&flocks={tea}"
  friend = open_tab(link, browser: "friend")
  expect friend.texts(css(".heading h2")) == ["Tea time"]
  expect friend.texts(css(".name")) == ["Kittiwakes", "Herring gulls", "Common gulls on the runway"]
  expect position(friend) == "0: Clover, Dunes, Runway F" and score(friend) == "Sorties 0, par 2"
  tab.visit("/?morning=4")
  expect position(tab) == after_common
}

test "an unfinished draft says what's wrong, outlasts a reload, and is only replaced if agreed" {
  tab = open_tab("/?morning=4")
  tab.click("Change this morning")
  tab.click("Add a flock")
  tab.type("Species of the Black-backs", "Little gulls")
  tab.type("Gulls in the Little gulls", "2")
  tab.type("Home of the Little gulls", "Runway C")
  tab.type("Place 2 of the Little gulls", "Café")
  for _ in 0..2 {
    expect verdict(tab) == "The runway can't be cleared."
    expect tab.is_disabled("Play") and tab.is_disabled("Copy link")
    tab.reload()
  }

  tab.click("Add a place for the Little gulls")
  tab.type("Place 3 of the Little gulls", "Hay")
  expect verdict(tab) == "Par 3"
  for name in ["Little gulls", "Herring gulls"] { tab.type("Start of the {name}", "Café") }
  expect verdict(tab) == "The Herring gulls and the Little gulls both start at Café."
  tab.click("Add a place for the Little gulls")
  tab.type("Place 4 of the Little gulls", "Runway F")
  reason = "The Little gulls list Runway F, which is the home of the Common gulls."
  expect verdict(tab) == reason and tab.count(css(".resting")) == 4

  saved = tab.stored(:local, key)
  tab.visit("/?morning=1")
  tab.click("Change this morning")
  tab.click("Keep my draft")
  expect tab.address() == "/?morning=1" and tab.stored(:local, key) == saved
  tab.click("Make")
  expect verdict(tab) == reason
  tab.back()
  tab.click("Change this morning")
  tab.click("Replace it")
  expect verdict(tab) == "Par 1" and tab.value("Title") == "First light"
}

test "a draft that's being played is changed without asking, and still counts as edited" {
  tab = open_tab("/?make")
  tab.type("Gulls in the Kittiwakes", "12")
  tab.click("Play")
  tab.click("Change this morning")
  expect tab.texts(css(".size-badge")) == ["9", "6", "12"] and tab.address() == "/?make"
  tab.click("Today")
  tab.click("Change this morning")
  tab.click("Replace it")
  expect tab.value("Title") == "Monday's gulls" and tab.count(css(".flock")) == 6
}

test "a tab that slept through another's edits still asks" {
  tab = open_tab("/?make")
  tab.type("Title", "Tea")
  edited = tab.stored(:local, key)
  tab.store(:local, key, none)
  tab.visit("/?morning=4")
  tab.store(:local, key, edited, is_heard: false)
  tab.click("Change this morning")
  expect tab.is_visible("Replace your draft?")
}

test "typing hurry changes only the title" {
  tab = open_tab("/?flocks={eight_flocks}")
  tab.click("Change this morning")
  for letter in ["h", "u", "r", "r", "y"] { tab.press_in("Title", letter) }
  expect verdict(tab) == "Par 11" and copy_link(tab) == "/?title=hurry&flocks={eight_flocks}"
}
