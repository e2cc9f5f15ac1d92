import test_tabs { css, open_tab }
import ../helpers { fly, follow_hints }

with test_tabs

test "a hint names and forecasts the next sortie, and goes once the birds move" {
  tab = open_tab("/?morning=4")
  tab.click("Hint")
  expect tab.texts(css(".hint")) == ["Flush the Herring gulls. You can finish in 2 more, on par."]
  expect tab.texts(css(".chain li")) == ["8 Herring gulls to Café"]

  fly(tab, ["Common gulls"])
  expect tab.count(css(".hint")) == 0
  tab.click("Hint")
  expect tab.has_text(css(".hint"), "You can finish in 2 more, 1 over par.")
  tab.click("Undo")
  expect tab.count(css(".hint")) == 0
}

test "following the hints wins every feather of the season" {
  set_time_limit(120s)
  tab = open_tab("/")
  for number in 1..=18 {
    follow_hints(tab)
    if number < 18 { tab.click("Next morning") }
  }

  tab.click("Mornings")
  expect tab.is_visible("54 of 54 feathers")
}

test "asking for a hint doesn't move the roster" {
  tab = open_tab("/?morning=18")
  before = tab.bounding_box(css(".roster"))
  tab.click("Hint")
  expect tab.bounding_box(css(".roster")) == before
}
