import test_tabs { css, open_tab, wait }
import ../helpers { fly, follow_hints, quiet_tab, score }

with test_tabs

test "a hint names and forecasts the next sortie, and goes once the birds move" {
  tab = open_tab("/?morning=4")
  tab.click("Hint")
  expect tab.texts(css(".hint")) == ["Flush the Herring gulls. You can finish in 2 more, on par."]
  expect tab.texts(css(".chain li")) == ["8 Herring gulls to Café"]

  fly(tab, ["Common gulls"])
  expect tab.count(css(".hint")) == 0
  tab.click("Hint")
  expect tab.has_text(css(".hint"), "You can finish in 2 more, 1 over par.")
  tab.click("Undo")
  expect tab.count(css(".hint")) == 0
}

test "following the hints wins every feather of the season" {
  set_time_limit(120s)
  tab = open_tab("/")
  for number in 1..=18 {
    follow_hints(tab)
    if number < 18 { tab.click("Next morning") }
  }

  tab.click("Mornings")
  expect tab.is_visible("54 of 54 feathers")
}

test "asking for a hint doesn't move the roster" {
  tab = open_tab("/?morning=18")
  before = tab.bounding_box(css(".roster"))
  tab.click("Hint")
  expect tab.bounding_box(css(".roster")) == before
}

test "H and then Enter flushes the hinted flock, and U shows its forecast again" {
  tab = quiet_tab("/?morning=4")
  tab.focus("Flush the Kittiwakes")
  tab.press("h")
  tab.press("enter")
  expect tab.texts(css(".here")) == ["now at Café", "now at Runway F", "now at Clover"]
  expect score(tab) == "Sorties 1, par 2"

  wait(each(0s, 4s))
  tab.press(each("u", "r"))
  expect tab.is_focused("Flush the Herring gulls")
  expect tab.is_visible("If you flush the Herring gulls")
  expect tab.texts(css(".chain li")) == ["8 Herring gulls to Café"]
}

test "the Hint button leaves the focus where it is" {
  tab = open_tab("/?morning=4")
  tab.press_in("Hint", "enter")
  expect tab.is_focused("Hint") and tab.is_visible("If you flush the Herring gulls")
}
