import test_tabs { css, open_tab, wait }
import ../helpers { fly, score, touch_screen }

with test_tabs

test "pointing at a flock forecasts its chain, and moves nothing" {
  tab = open_tab("/")
  tab.hover(css("[data-target=herring]"))
  expect tab.texts(css(".chain li"))
    == ["9 Herring gulls to Terminal", "bumps 6 Common gulls to Hay", "bumps 3 Kittiwakes to Jetty"]
  expect tab.count(css(".arrow")) == 3 and tab.texts(css(".tally")) == ["Runway clear"]
  expect tab.texts(css(".sign.listed")) == ["Runway C", "Terminal", "Rocks"]
  expect tab.texts(css(".favorite.next")) == ["Terminal held by 6", "Hay held by 3", "Jetty"]
  expect score(tab) == "Sorties 0, par 1"

  tab.hover(css("h1"))
  expect tab.count(css(".arrow")) == 0 and tab.texts(css(".tally")) == ["1 flock on the runway"]
}

test "the keyboard gets a forecast too, before each sortie" {
  tab = open_tab("/")
  tab.focus("Flush the Kittiwakes")
  expect tab.texts(css(".chain li")) == ["3 Kittiwakes to Jetty"]
  tab.press("enter")
  wait(2s)
  expect tab.texts(css(".chain li")) == ["3 Kittiwakes home to Runway E"]
  expect tab.texts(css(".tally")) == ["2 flocks on the runway"]
}

test "a finger's first tap on a flock forecasts, and its second flies" {
  tab = touch_screen("/", 1280, 800)
  tab.tap("Flush the Kittiwakes")
  tab.tap(css("[data-target=common]"))
  expect tab.is_visible("If you flush the Common gulls")
  expect score(tab) == "Sorties 0, par 1"
  tab.tap(css("[data-target=common]"))
  expect score(tab) == "Sorties 1, par 1"
}

test "the busiest morning fits a phone, and a long forecast doesn't move the roster" {
  tab = touch_screen("/?morning=17", 375, 800)
  before = tab.bounding_box("Flush the Iceland gulls")
  tab.tap("Flush the Iceland gulls")
  expect tab.count(css(".chain li")) == 4 and tab.is_visible("Tap them again to fly.")
  expect tab.bounding_box("Flush the Iceland gulls") == before
  expect not tab.overflows_horizontally(css("html"))
}

test "an arrow's head is at the place that the flock would land on" {
  tab = open_tab("/")
  tab.hover("Flush the Kittiwakes")
  transform = tab.attribute(css(".arrow .head"), "transform") else panic("there's no arrow")
  numbers =
    transform.replace("(", " ").replace(")", " ").split(' ').list().filter_map(it => it.to_float())
  [x, y, degrees] = numbers else panic("the transform has another form")

  // The jetty is at (520, 658), down and to the left of the hay.
  expect (x - 520.0).hypot(y - 658.0) < 70.0 and 90.0 < degrees < 180.0
}

test "a flock with no room anywhere circles back, and that still costs a sortie" {
  tab = open_tab("/?morning=16")
  fly(tab, ["Kittiwakes"])
  expect tab.texts(css(".chain li")) == ["3 Kittiwakes find no room, and stay at Runway E"]
  expect score(tab) == "Sorties 1, par 5"
}

test "each flock's button lies over it in the picture" {
  tab = open_tab("/?morning=18")
  for name in ["little", "black_back", "iceland", "kittiwake"] {
    gulls = tab.bounding_box(css("[data-flock={name}] .ground"))
    target = tab.bounding_box(css("[data-target={name}]"))
    expect target.x <= gulls.x and gulls.x + gulls.width <= target.x + target.width
    expect target.y <= gulls.y and gulls.y + gulls.height <= target.y + target.height
  }
}

test "each arrow has the color of the flock that would fly along it" {
  tab = open_tab("/")
  tab.hover("Flush the Common gulls")
  for (arrow, name) in [(".arrow:has(+ .arrow)", "common"), (".arrow + .arrow", "kittiwake")] {
    color = tab.attribute(css("[data-flock={name}]"), "style") else panic("the flock has no color")
    expect tab.attribute(css(arrow), "style") == color
  }
}

test "the tally and the roster count the flocks on every stretch of the runway" {
  tab = open_tab("/?morning=14")
  expect tab.texts(css(".tally")) == ["6 flocks on the runway"] and tab.count(css(".name em")) == 6
  fly(tab, ["Black-backs"])
  expect tab.texts(css(".tally")) == ["5 flocks on the runway"] and tab.count(css(".name em")) == 5
}

test "on a phone on its side, the whole picture and a forecast stay in sight" {
  (width, height) = each((844, 390), (932, 430), (667, 375))
  tab = touch_screen("/?morning=18", width, height)
  picture = tab.bounding_box(css(".picture"))
  expect picture.x >= 0.0 and picture.y >= 0.0 and picture.height > F64(height) / 2.0
  expect picture.y + picture.height <= F64(height) and not tab.overflows_horizontally(css("html"))

  for name in ["Little gulls", "Herring gulls"] {
    tab.tap("Flush the {name}")
    expect tab.is_visible("If you flush the {name}")
      and tab.bounding_box(css(".picture")) == picture
    chain = tab.bounding_box(css(".chain"))
    expect chain.y + chain.height <= F64(height)
  }
}
