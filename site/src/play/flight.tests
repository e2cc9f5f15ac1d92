// How a sortie plays out in the picture.
import test_tabs { css, open_tab, wait }
import ../helpers { quiet_tab, saved_logbook, score }

with test_tabs

test "the flocks fly in turn, and the plane waits until the last has landed" {
  tab = open_tab("/")
  tab.click("Flush the Herring gulls")
  wait(300ms)
  expect tab.count(css(".falcon")) == 1 and tab.count(css(".perched-falcon")) == 0
  expect tab.attribute(css("[data-flock=herring]"), "transform") == "translate(530.0 410.0)"
  wait(800ms)
  for size in ["9", "6", "3"] {
    expect tab.texts(css(".flying .size-badge")) == [size]
    expect tab.count(css(".departing")) == 0 and not tab.is_visible("Cleared for takeoff")
    wait(700ms)
  }

  expect tab.attribute(css("[data-flock=kittiwake]"), "transform") == "translate(520.0 658.0)"
  expect tab.count(css(".falcon")) == 0 and tab.count(css(".perched-falcon")) == 1
  expect tab.count(css(".departing")) == 1 and tab.is_visible("Cleared for takeoff")
}

test "nothing says that the runway is clear until the birds have landed, but it already counts" {
  tab = quiet_tab("/?morning=1")
  tab.click("Flush the Herring gulls")
  for _ in 0..5 {
    wait(500ms)
    expect not tab.has_text(css("body"), "Runway clear")
    expect saved_logbook(tab) == `{"best":{"morning 1":3}}`
  }

  wait(1s)
  expect tab.count(css(".flying")) == 0 and tab.is_visible("Runway clear")
}

test "all eighteen gulls are drawn in every frame" {
  set_time_limit(120s)
  tab = open_tab("/")
  always(
    () => tab.count(css(".gull")) == 18,
    () => {
      tab.click("Flush the Herring gulls")
      wait(4s)
    },
  )
}

test "a second click hurries the birds along, and isn't another sortie" {
  tab = open_tab("/")
  tab.double_click("Flush the Kittiwakes")
  wait(600ms)
  expect score(tab) == "Sorties 1, par 1"
  expect tab.attribute(css("[data-flock=kittiwake]"), "transform") == "translate(520.0 658.0)"
}

test "Undo or Restart in mid-flight puts every flock back" {
  tab = open_tab("/")
  tab.click("Flush the Herring gulls")
  wait(1500ms)
  tab.click(each("Undo", "Restart"))
  expect tab.count(css(".resting")) == 3
  wait(5s)
  expect tab.attribute(css("[data-flock=herring]"), "transform") == "translate(530.0 410.0)"
  expect tab.texts(css(".tally")) == ["1 flock on the runway"]
}

test "with reduced motion the flocks land at once, and the next click is another sortie" {
  tab = open_tab("/")
  tab.set_reduced_motion(true)
  tab.click("Flush the Kittiwakes")
  expect tab.attribute(css("[data-flock=kittiwake]"), "transform") == "translate(520.0 658.0)"
  expect tab.count(css(".falcon")) == 0
  tab.click("Flush the Kittiwakes")
  expect score(tab) == "Sorties 2, par 1"
  tab.click("Undo")
  expect tab.texts(css(".here"))[2] == "now at Jetty"
}
