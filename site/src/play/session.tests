import test_tabs { BrowserTab, css, open_tab, wait }
import ../helpers { fly }

with test_tabs

test "the flocks fly in turn, and the plane waits until the last has landed" {
  tab = open_tab("/")
  tab.click("Flush the Herring gulls")
  wait(300ms)
  expect tab.count(css(".falcon")) == 1 and tab.count(css(".perched-falcon")) == 0
  expect tab.attribute(css("[data-flock=herring]"), "transform") == "translate(530.0 410.0)"
  wait(800ms)
  for size in ["9", "6", "3"] {
    expect tab.texts(css(".flying .size-badge")) == [size]
    expect tab.count(css(".departing")) == 0 and not tab.is_visible("Cleared for takeoff")
    wait(700ms)
  }

  expect tab.attribute(css("[data-flock=kittiwake]"), "transform") == "translate(520.0 658.0)"
  expect tab.count(css(".falcon")) == 0 and tab.count(css(".perched-falcon")) == 1
  expect tab.count(css(".departing")) == 1 and tab.is_visible("Cleared for takeoff")
}

test "all eighteen gulls are drawn in every frame" {
  set_time_limit(120s)
  tab = open_tab("/")
  always(
    () => tab.count(css(".gull")) == 18,
    () => {
      tab.click("Flush the Herring gulls")
      wait(4s)
    },
  )
}

test "a second click hurries the birds along, and isn't another sortie" {
  tab = open_tab("/")
  tab.double_click("Flush the Kittiwakes")
  wait(600ms)
  expect tab.texts(css(".score dd")) == ["1", "1"]
  expect tab.attribute(css("[data-flock=kittiwake]"), "transform") == "translate(520.0 658.0)"
}

test "Undo or Restart in mid-flight puts every flock back" {
  tab = open_tab("/")
  tab.click("Flush the Herring gulls")
  wait(1500ms)
  tab.click(each("Undo", "Restart"))
  expect tab.count(css(".resting")) == 3
  wait(5s)
  expect tab.attribute(css("[data-flock=herring]"), "transform") == "translate(530.0 410.0)"
  expect tab.texts(css(".tally")) == ["1 flock on the runway"]
}

test "with reduced motion the flocks land at once, and the next click is another sortie" {
  tab = open_tab("/")
  tab.set_reduced_motion(true)
  tab.click("Flush the Kittiwakes")
  expect tab.attribute(css("[data-flock=kittiwake]"), "transform") == "translate(520.0 658.0)"
  expect tab.count(css(".falcon")) == 0
  tab.click("Flush the Kittiwakes")
  expect tab.texts(css(".score dd")) == ["2", "1"]
  tab.click("Undo")
  expect tab.texts(css(".here"))[2] == "now at Jetty"
}

fn quiet_tab(is_reduced: Bool) -> BrowserTab {
  tab = open_tab("/")
  tab.set_reduced_motion(is_reduced)
  tab.click("Turn sound off")
  tab
}

fn saved(tab: BrowserTab) -> Text? { tab.stored(:local, "falconer-logbook") }

test "with or without motion, only a clearance is saved, and with the feathers that it shows" {
  set_time_limit(120s)
  tab = quiet_tab(each(false, true))
  (wasted, feathers) = each((0, 3), (1, 2), (3, 1))
  for _ in 0..wasted { fly(tab, ["Kittiwakes"]) }

  // A forecast of a clear runway isn't a clearance, and nor is a hint.
  tab.hover("Flush the Herring gulls")
  tab.click("Hint")
  expect tab.texts(css(".tally")) == ["Runway clear"] and saved(tab) is none

  fly(tab, ["Herring gulls"])
  expect tab.count(css(".award .earned")) == feathers
  expect saved(tab) == `{"best":{"morning 1":` + "{feathers}}}"
}

test "a sortie that was taken back doesn't cost a feather" {
  tab = quiet_tab(each(false, true))
  fly(tab, ["Kittiwakes"])
  tab.click(each("Undo", "Restart"))
  fly(tab, ["Herring gulls"])
  expect saved(tab) == `{"best":{"morning 1":3}}`
}
