import test_tabs { css, open_tab, wait }
import ./helpers { after_herring, at_start, fly, position, score }

with test_tabs

test "every gull is drawn, under its flock's size" {
  tab = open_tab("/")
  expect tab.texts(css(".size-badge")) == ["9", "6", "3"]
  expect tab.count(css(".gull")) == 18
}

test "the roster has each flock's list, where it is, and who holds its other places" {
  tab = open_tab("/")
  expect tab.texts(css(".name")) == ["Herring gulls on the runway", "Common gulls", "Kittiwakes"]
  expect tab.texts(css(".favorite")) == [
    "now at Runway C", "Terminal held by 6", "Rocks",
    "Runway A", "now at Terminal", "Hay held by 3",
    "Runway E", "now at Hay", "Jetty",
  ]
}

test "one click on the picture starts a chain that clears the first morning" {
  tab = open_tab("/")
  tab.click(css("[data-target=herring]"))
  wait(4s)
  expect tab.texts(css(".here")) == ["now at Terminal", "now at Hay", "now at Jetty"]
  expect tab.is_visible("1 sortie. It can't be done in fewer.")

  tab.click(css("[data-target=kittiwake]"))
  expect score(tab) == "Sorties 1, par 1"
}

test "Undo takes back one sortie, and Restart takes back all of them" {
  set_time_limit(120s)
  tab = open_tab("/")
  expect tab.is_disabled("Undo") and tab.is_disabled("Restart")
  for _ in 0..3 {
    tab.click("Flush the Kittiwakes")
    wait(2s)
  }

  tab.click("Undo")
  expect score(tab) == "Sorties 2, par 1"
  expect tab.texts(css(".here"))[2] == "now at Runway E"
  tab.click("Restart")
  expect score(tab) == "Sorties 0, par 1"
  expect tab.texts(css(".here"))[2] == "now at Hay" and tab.is_disabled("Undo")
}

test "clicking about at random never breaks the page" {
  set_time_limit(120s)
  open_tab("/?morning={each(1, 8, 18)}").run_random_steps(40)
}

test "README.md's example plays as it says" {
  tab = open_tab("/?morning=4")
  expect position(tab) == at_start and tab.texts(css(".size-badge")) == ["8", "7", "5"]
  tab.hover("Flush the Common gulls")
  expect tab.texts(css(".chain li"))
    == ["7 Common gulls to Clover", "bumps 5 Kittiwakes home to Runway B"]
  fly(tab, ["Herring gulls"])
  expect position(tab) == after_herring
  fly(tab, ["Common gulls"])
  expect position(tab) == "2: Café, Clover, Dunes" and tab.count(css(".award .earned")) == 3
  expect tab.is_visible("Cleared for takeoff")
  expect tab.is_visible("2 sorties. It can't be done in fewer.")
}
