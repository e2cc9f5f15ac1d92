import test_tabs { css, open_tab, wait }
import ../helpers {
  after_common, after_herring, at_start, choose, fly, fourth_key, picked_up, position, quiet_tab,
  total,
}

with test_tabs

const unsaved = "Your changes couldn't be saved on this device."

test "a sortie is kept as it's launched, and so is its Undo" {
  tab = open_tab("/?morning=4")
  tab.click("Flush the Common gulls")
  wait(1s)
  expect tab.count(css(".flying")) == 1
  tab.reload()
  expect position(tab) == after_common and tab.count(css(".flying, .falcon, .hint")) == 0
  expect tab.is_visible(picked_up)
  tab.click("Undo")
  expect position(tab) == at_start
  tab.reload()
  expect position(tab) == at_start and not tab.is_visible(picked_up)
}

test "the line outlasts a hint and a forecast, and doesn't move the roster when it goes" {
  set_time_limit(120s)
  tab = open_tab("/?morning=4")
  tab.resize(each(320, 1280), 1500)
  tab.click("Flush the Common gulls")
  tab.reload()
  roster = tab.bounding_box(css(".roster"))
  tab.click("Hint")
  tab.hover("Flush the Kittiwakes")
  expect tab.is_visible(picked_up)
  tab.click(each("Flush the Kittiwakes", "Undo", "Restart"))
  expect not tab.is_visible(picked_up) and tab.bounding_box(css(".roster")) == roster
}

test "each puzzle keeps its own sorties, which count toward its feathers" {
  tab = open_tab("/?morning=4")
  fly(tab, ["Common gulls"])
  tab.visit("/?day=2027-01-08")
  fly(tab, ["Herring gulls"])
  tab.back()
  fly(tab, ["Herring gulls", "Kittiwakes"])
  expect position(tab) == "3: Café, Clover, Dunes"
  expect tab.is_visible("3 sorties. That's 1 over par.") and tab.count(css(".award .earned")) == 2
  tab.reload()
  expect position(tab) == at_start and total(tab) == "2 of 54 feathers"
  tab.visit("/?day=2027-01-08")
  expect position(tab).starts_with("1: Windsock, ")
}

test "a morning is picked up by every route, with no hint, and / still chooses by feathers" {
  tab = open_tab("/?morning=4")
  fly(tab, ["Common gulls"])
  tab.click("Hint")
  tab.click("Today")
  expect position(tab).starts_with("0: ")
  tab.back()
  expect position(tab) == after_common and tab.count(css(".hint")) == 0
  choose(tab, 1)
  fly(tab, ["Kittiwakes"])
  choose(tab, 4)
  expect position(tab) == after_common
  tab.visit("/")
  expect position(tab) == "1: Runway C, Terminal, Jetty" and tab.address() == "/"
}

test "a clearance that's undone is unfinished again, and Restart is kept too" {
  tab = open_tab("/?morning=4")
  fly(tab, ["Herring gulls", "Common gulls"])
  tab.click("Undo")
  tab.reload()
  expect position(tab) == after_herring
  tab.click("Restart")
  tab.reload()
  expect position(tab) == at_start and total(tab) == "3 of 54 feathers"
}

test "tabs don't move each other's flocks, and the latest sortie is the one that's kept" {
  (first, second) = (open_tab("/?morning=4"), open_tab("/?morning=4"))
  fly(first, ["Common gulls"])
  expect position(second) == at_start
  fly(second, ["Herring gulls"])
  expect position(first) == after_common
  first.close()
  expect position(open_tab("/?morning=4")) == after_herring
}

test "with nothing to take back, U and R don't wipe out another tab's sorties" {
  (first, second) = (open_tab("/?morning=4"), open_tab("/?morning=4"))
  fly(first, ["Common gulls"])
  second.press(each("u", "r"))
  expect position(open_tab("/?morning=4")) == after_common
}

test "a tab that slept through another's sorties still has the last word" {
  tab = open_tab("/?morning=4")
  fly(tab, ["Common gulls"])
  tab.store(:local, fourth_key, `{"sorties":[0]}`, is_heard: false)
  tab.click("Undo")
  expect position(open_tab("/?morning=4")) == at_start
}

test "damaged sorties open a fresh morning, earn nothing and harm nothing else" {
  set_time_limit(120s)
  tab = open_tab("/")
  fly(tab, ["Herring gulls"])
  choose(tab, 2)
  fly(tab, ["Little gulls"])
  second = position(tab)
  choose(tab, 4)
  fly(tab, ["Common gulls"])
  expect tab.stored(:local, fourth_key) == `{"sorties":[1]}`

  sorties = each("gulls", "7", `[1,"x"]`, "[1.5]", "[1,3]", "[-1]", "[0,1]", "[0,1,1]")
  damaged = `{"sorties":` + sorties + "}"
  tab.store(:local, fourth_key, damaged)
  tab.reload()
  expect position(tab) == at_start and tab.stored(:local, fourth_key) == damaged
  expect total(tab) == "3 of 54 feathers" and not tab.is_visible(picked_up)
  choose(tab, 2)
  expect position(tab) == second and second.starts_with("1: ")
  choose(tab, 4)
  fly(tab, ["Herring gulls"])
  tab.reload()
  expect position(tab) == after_herring
}

test "when nothing can be saved, play goes on, and a dismissed notice stays away" {
  set_time_limit(120s)
  tab = quiet_tab("/?morning=4")
  if each(false, true) {
    fly(tab, ["Herring gulls"])
    tab.click("Undo")
  }

  tab.set_storage_full(true)
  fly(tab, ["Common gulls"])
  expect position(tab) == after_common and tab.is_visible(unsaved)
  tab.click("Dismiss")
  always(
    () => not tab.is_visible(unsaved),
    () => {
      fly(tab, ["Kittiwakes", "Kittiwakes"])
      tab.click("Undo")
      tab.click("Restart")
      fly(tab, ["Herring gulls"])
      expect position(tab) == after_herring
      choose(tab, 2)
      fly(tab, ["Little gulls", "Little gulls"])
    },
  )
}

test "a morning that couldn't be saved isn't picked up at an earlier position" {
  tab = open_tab("/?morning=4")
  fly(tab, ["Common gulls"])
  tab.set_storage_full(true)
  fly(tab, ["Herring gulls"])
  tab.click("Undo")
  fly(tab, ["Herring gulls"])
  expect tab.is_visible(unsaved)
  expect position(open_tab("/?morning=4")) == at_start

  tab.set_storage_full(false)
  tab.click("Undo")
  expect position(open_tab("/?morning=4")) == after_common
}

test "a tab whose save failed doesn't try it again later, over another's" {
  tab = quiet_tab("/?morning=4")
  tab.set_storage_full(true)
  fly(tab, ["Common gulls"])
  tab.set_storage_full(false)
  fly(open_tab("/?morning=4"), ["Herring gulls"])
  tab.hide()
  wait(5m)
  tab.show()
  tab.close()
  expect position(open_tab("/?morning=4")) == after_herring
}
