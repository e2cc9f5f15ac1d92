import test_tabs { BrowserTab, css, open_tab, wait }
import ../helpers {
  after_common, after_herring, at_friends_link, at_start, choose, common_link, fly, fourth_key,
  friends_link, from_link, picked_up, position, question, quiet_tab, total,
}

with test_tabs

const unsaved = "Your changes couldn't be saved on this device."

test "a sortie is kept as it's launched, and so is its Undo" {
  tab = open_tab("/?morning=4")
  tab.click("Flush the Common gulls")
  wait(1s)
  expect tab.count(css(".flying")) == 1
  tab.reload()
  expect position(tab) == after_common and tab.count(css(".flying, .falcon, .hint")) == 0
  expect tab.is_visible(picked_up)
  tab.click("Undo")
  expect position(tab) == at_start
  tab.reload()
  expect position(tab) == at_start and not tab.is_visible(picked_up)
}

test "the line outlasts a hint and a forecast, and doesn't move the roster when it goes" {
  set_time_limit(120s)
  tab = open_tab("/?morning=4")
  tab.resize(each(320, 1280), 1500)
  tab.click("Flush the Common gulls")
  tab.reload()
  roster = tab.bounding_box(css(".roster"))
  tab.click("Hint")
  tab.hover("Flush the Kittiwakes")
  expect tab.is_visible(picked_up)
  tab.click(each("Flush the Kittiwakes", "Undo", "Restart"))
  expect not tab.is_visible(picked_up) and tab.bounding_box(css(".roster")) == roster
}

test "each puzzle keeps its own sorties, which count toward its feathers" {
  tab = open_tab("/?morning=4")
  fly(tab, ["Common gulls"])
  tab.visit("/?day=2027-01-08")
  fly(tab, ["Herring gulls"])
  tab.back()
  fly(tab, ["Herring gulls", "Kittiwakes"])
  expect position(tab) == "3: Café, Clover, Dunes"
  expect tab.is_visible("3 sorties. That's 1 over par.") and tab.count(css(".award .earned")) == 2
  tab.reload()
  expect position(tab) == at_start and total(tab) == "2 of 54 feathers"
  tab.visit("/?day=2027-01-08")
  expect position(tab).starts_with("1: Windsock, ")
}

test "a morning is picked up by every route, with no hint, and / still chooses by feathers" {
  tab = open_tab("/?morning=4")
  fly(tab, ["Common gulls"])
  tab.click("Hint")
  tab.click("Today")
  expect position(tab).starts_with("0: ")
  tab.back()
  expect position(tab) == after_common and tab.count(css(".hint")) == 0
  choose(tab, 1)
  fly(tab, ["Kittiwakes"])
  choose(tab, 4)
  expect position(tab) == after_common
  tab.visit("/")
  expect position(tab) == "1: Runway C, Terminal, Jetty" and tab.address() == "/"
}

test "a clearance that's undone is unfinished again, and Restart is kept too" {
  tab = open_tab("/?morning=4")
  fly(tab, ["Herring gulls", "Common gulls"])
  tab.click("Undo")
  tab.reload()
  expect position(tab) == after_herring
  tab.click("Restart")
  tab.reload()
  expect position(tab) == at_start and total(tab) == "3 of 54 feathers"
}

test "tabs don't move each other's flocks, and the latest sortie is the one that's kept" {
  (first, second) = (open_tab("/?morning=4"), open_tab("/?morning=4"))
  fly(first, ["Common gulls"])
  expect position(second) == at_start
  fly(second, ["Herring gulls"])
  expect position(first) == after_common
  first.close()
  expect position(open_tab("/?morning=4")) == after_herring
}

test "with nothing to take back, U and R don't wipe out another tab's sorties" {
  (first, second) = (open_tab("/?morning=4"), open_tab("/?morning=4"))
  fly(first, ["Common gulls"])
  second.press(each("u", "r"))
  expect position(open_tab("/?morning=4")) == after_common
}

test "a tab that slept through another's sorties still has the last word" {
  tab = open_tab("/?morning=4")
  fly(tab, ["Common gulls"])
  tab.store(:local, fourth_key, `{"sorties":[0]}`, is_heard: false)
  tab.click("Undo")
  expect position(open_tab("/?morning=4")) == at_start
}

test "damaged sorties open a fresh morning, earn nothing and harm nothing else" {
  set_time_limit(120s)
  tab = open_tab("/")
  fly(tab, ["Herring gulls"])
  choose(tab, 2)
  fly(tab, ["Little gulls"])
  second = position(tab)
  choose(tab, 4)
  fly(tab, ["Common gulls"])
  expect tab.stored(:local, fourth_key) == `{"sorties":[1]}`

  sorties = each("gulls", "7", `[1,"x"]`, "[1.5]", "[1,3]", "[-1]", "[0,1]", "[0,1,1]")
  damaged = `{"sorties":` + sorties + "}"
  tab.store(:local, fourth_key, damaged)
  tab.reload()
  expect position(tab) == at_start and tab.stored(:local, fourth_key) == damaged
  expect total(tab) == "3 of 54 feathers" and not tab.is_visible(picked_up)
  choose(tab, 2)
  expect position(tab) == second and second.starts_with("1: ")
  choose(tab, 4)
  fly(tab, ["Herring gulls"])
  tab.reload()
  expect position(tab) == after_herring
}

test "when nothing can be saved, play goes on, and a dismissed notice stays away" {
  set_time_limit(120s)
  tab = quiet_tab("/?morning=4")
  if each(false, true) {
    fly(tab, ["Herring gulls"])
    tab.click("Undo")
  }

  tab.set_storage_full(true)
  fly(tab, ["Common gulls"])
  expect position(tab) == after_common and tab.is_visible(unsaved)
  tab.click("Dismiss")
  always(
    () => not tab.is_visible(unsaved),
    () => {
      fly(tab, ["Kittiwakes", "Kittiwakes"])
      tab.click("Undo")
      tab.click("Restart")
      fly(tab, ["Herring gulls"])
      expect position(tab) == after_herring
      choose(tab, 2)
      fly(tab, ["Little gulls", "Little gulls"])
    },
  )
}

test "a morning that couldn't be saved isn't picked up at an earlier position" {
  tab = open_tab("/?morning=4")
  fly(tab, ["Common gulls"])
  tab.set_storage_full(true)
  fly(tab, ["Herring gulls"])
  tab.click("Undo")
  fly(tab, ["Herring gulls"])
  expect tab.is_visible(unsaved)
  expect position(open_tab("/?morning=4")) == at_start

  tab.set_storage_full(false)
  tab.click("Undo")
  expect position(open_tab("/?morning=4")) == after_common
}

test "a tab whose save failed doesn't try it again later, over another's" {
  tab = quiet_tab("/?morning=4")
  tab.set_storage_full(true)
  fly(tab, ["Common gulls"])
  tab.set_storage_full(false)
  fly(open_tab("/?morning=4"), ["Herring gulls"])
  tab.hide()
  wait(5m)
  tab.show()
  tab.close()
  expect position(open_tab("/?morning=4")) == after_herring
}

// A tab that has a sortie of its own kept, and is looking at a link with two others.
fn tab_at_friends_link() -> BrowserTab {
  tab = open_tab("/?morning=4")
  fly(tab, ["Herring gulls"])
  tab.visit(friends_link)
  tab
}

test "a move from a link asks before it replaces my sorties, and declining changes nothing" {
  set_time_limit(120s)
  tab = tab_at_friends_link()
  for move in ["Undo", "Restart", "u", "r", "Flush the Herring gulls"] {
    if move.size == 1 { tab.press(move) } else { tab.click(move) }
    expect tab.is_visible(question)
    if move == "u" { tab.press("escape") } else { tab.click("Keep my game") }
    expect position(tab) == at_friends_link and tab.is_visible(from_link)
    expect tab.address() == friends_link and not tab.is_visible(question)
  }

  tab.visit("/?morning=4")
  expect position(tab) == after_herring
}

test "once I agree, the move is made and kept, and the next one doesn't ask" {
  tab = tab_at_friends_link()
  tab.click("Flush the Herring gulls")
  tab.click("Replace it")
  expect position(tab) == "3: Café, Clover, Runway B" and tab.address() == "/?morning=4"
  tab.reload()
  expect position(tab) == "3: Café, Clover, Runway B"
  tab.click("Undo")
  expect position(tab) == at_friends_link and not tab.is_visible(question)
}

test "a link only asks if other sorties are kept at the moment of the move" {
  set_time_limit(120s)
  tab = open_tab(common_link)
  fly(tab, ["Kittiwakes"])
  expect position(tab) == at_friends_link and not tab.is_visible(question)
  tab.visit(friends_link)
  tab.click("Undo")
  expect position(tab) == after_common and not tab.is_visible(question)
  tab.visit(common_link)
  fly(open_tab("/?morning=4"), ["Herring gulls"])
  tab.click("Undo")
  expect tab.is_visible(question)
}

test "a link sees what's kept even if its tab slept, and doesn't ask about what can't be picked up" {
  tab = open_tab(friends_link)
  (sorties, asks) =
    each(("[0]", true), ("[1]", true), ("[1,2]", false), ("[0,1]", false), ("7", false))
  tab.store(:local, fourth_key, `{"sorties":` + sorties + "}", is_heard: false)
  tab.click("Restart")
  expect tab.is_visible(question) == asks
    and position(tab) == if asks { at_friends_link } else { at_start }
}

test "a hint and its forecast outlast a question that's declined, and the focus stays" {
  tab = tab_at_friends_link()
  tab.click("Hint")
  before = tab.screen()
  tab.press(each("u", "r"))
  tab.click("Keep my game")
  expect tab.screen() == before and tab.is_focused("Hint") and tab.count(css(".hint")) == 1
}

test "after a key's move is agreed to, the focused row shows its forecast for the new position" {
  tab = tab_at_friends_link()
  tab.focus("Flush the Kittiwakes")
  (key, forecast) = each(
    ("u", "find no room, and stay at"),
    ("r", "home to"),
    ("enter", "find no room, and stay at"),
  )
  tab.press(key)
  tab.press_in("Replace it", "enter")
  wait(8s)
  expect tab.is_focused("Flush the Kittiwakes") and tab.is_visible("If you flush the Kittiwakes")
  expect tab.texts(css(".chain li")) == ["5 Kittiwakes {forecast} Runway B"]
}

test "a sortie that's agreed to by touch leaves no forecast for one more tap to fly" {
  tab = tab_at_friends_link()
  for _ in 0..2 { tab.tap("Flush the Kittiwakes") }
  wait(1s)
  tab.tap("Replace it")
  wait(8s)
  tab.tap("Flush the Kittiwakes")
  expect position(tab) == "3: Dunes, Clover, Runway B"
}

test "neither a double click nor a held key answers the question" {
  tab = tab_at_friends_link()
  if each(false, true) {
    tab.double_click(each("Undo", "Flush the Herring gulls", css("[data-target=kittiwake]")))
  } else {
    tab.focus("Undo")
    tab.key_down("enter")
    for _ in 0..3 { tab.key_repeat("enter") }
    tab.key_up("enter")
  }

  expect tab.is_visible(question) and position(tab) == at_friends_link
}

test "leaving with the question open declines it" {
  tab = open_tab("/?morning=4")
  fly(tab, ["Herring gulls"])
  tab.visit(friends_link)
  choose(tab, each(1, 4))
  tab.back()
  tab.click("Restart")
  expect tab.is_visible(question)
  tab.forward()
  expect tab.count(css("dialog")) == 0 and position(open_tab("/?morning=4")) == after_herring
}

test "a game that couldn't be saved isn't asked about from a link, and opens fresh after it" {
  tab = quiet_tab(friends_link)
  choose(tab, 4)
  tab.set_storage_full(true)
  fly(tab, ["Herring gulls"])
  tab.back()
  if each(false, true) {
    tab.click("Undo")
    expect position(tab) == after_common and not tab.is_visible(question)
  } else {
    tab.forward()
    expect position(tab) == at_start
  }
}
