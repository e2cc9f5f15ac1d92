import test_tabs { css, open_tab }
import ./helpers { choose, fly, saved_logbook, score, store_logbook }

with test_tabs

test "clearing a morning leads on to a fresh one, and a later visit starts there" {
  tab = open_tab("/")
  fly(tab, ["Herring gulls"])
  expect tab.is_focused("Next morning")
  tab.click("Next morning")
  expect tab.is_visible("Morning 2 of 18") and score(tab) == "Sorties 0, par 3"
  expect tab.is_disabled("Undo")
  expect open_tab("/").is_visible("Three in a row")
  tab.back()
  expect tab.is_visible("First light")
}

test "the logbook keeps the best result for each morning" {
  tab = open_tab("/?morning=4")
  fly(tab, ["Common gulls", "Kittiwakes", "Herring gulls", "Kittiwakes"])
  expect tab.is_visible("4 sorties. That's 2 over par.") and tab.count(css(".award .earned")) == 2
  choose(tab, 1)
  fly(tab, ["Herring gulls"])
  tab.click("Play again")
  fly(tab, ["Kittiwakes", "Herring gulls"])
  tab.reload()
  tab.click("Mornings")
  expect tab.is_visible("5 of 54 feathers")
  expect tab.count(css("a[href='?morning=1'] .earned")) == 3
  expect tab.count(css("a[href='?morning=4'] .earned")) == 2
}

test "a clearance counts even if the player leaves before the birds have landed" {
  tab = open_tab("/")
  tab.click("Flush the Herring gulls")
  choose(tab, 7)
  expect tab.is_visible("Dead heat") and tab.count(css(".resting")) == 4
  tab.click("Mornings")
  expect tab.is_visible("3 of 54 feathers") and tab.count(css("a[aria-current] .earned")) == 0
}

test "two tabs add to one logbook" {
  (first, second) = (open_tab("/"), open_tab("/?morning=4"))
  fly(second, ["Herring gulls"])
  first.click("Flush the Herring gulls")
  second.click("Flush the Common gulls")
  first.click("Mornings")
  expect first.is_visible("6 of 54 feathers")
}

test "a tab that slept through another's clearances keeps their feathers" {
  tab = open_tab("/")
  store_logbook(tab, `{"best":{"morning 4":2}}`, is_heard: false)
  fly(tab, ["Herring gulls"])
  expect saved_logbook(tab) == `{"best":{"morning 4":2,"morning 1":3}}`
}

test "a damaged logbook leads to the first morning" {
  tab = open_tab(each("/", "/?utm_source=x"))
  store_logbook(tab, `{"best":{"morning 1":99}}`)
  tab.reload()
  expect tab.is_visible("First light")
}

test "the game goes on when nothing can be saved" {
  tab = open_tab("/")
  tab.set_storage_full(true)
  fly(tab, ["Herring gulls"])
  expect tab.is_visible("Cleared for takeoff")
}

test "feathers that an earlier visit saved are still found, by number and by date" {
  tab = open_tab("/")

  // A test's clock starts on 2027-03-01.
  store_logbook(tab, `{"best":{"morning 4":2,"day 2027-02-28":1}}`)
  tab.reload()
  tab.click("Mornings")
  expect tab.count(css("a[href='?morning=4'] .earned")) == 2
  expect tab.count(css("a[href='?day=2027-02-28'] .earned")) == 1
  expect tab.count(css(".earned")) == 3
}
