import test_tabs { css, open_tab }
import ./helpers { fly, score }

with test_tabs

test "the keys do what the help says, even when nothing has the focus" {
  tab = open_tab("/?morning=4")
  tab.press("h")
  expect tab.count(css(".hint")) == 1
  fly(tab, ["Kittiwakes", "Kittiwakes", "Kittiwakes"])
  tab.press("u")
  expect score(tab) == "Sorties 2, par 2"
  tab.press("r")
  tab.press("u")
  expect score(tab) == "Sorties 0, par 2"
}

test "reading the rules leaves the game as it was" {
  tab = open_tab("/?morning=18")
  fly(tab, ["Herring gulls"])
  tab.click("Rules")
  expect tab.count(css("dialog .rules li")) == 3
  tab.press("r")
  tab.press("escape")
  expect tab.count(css("dialog")) == 0 and score(tab) == "Sorties 1, par 7"
}
