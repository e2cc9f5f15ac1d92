import test_tabs { BrowserTab, css, open_blank_tab }
import ./helpers { fly, follow_hints }

with test_tabs

const key = "falconer-logbook"
const warning = "Some of your feathers couldn't be read."

fn open_with(logbook_text: Str) -> BrowserTab {
  tab = open_blank_tab()
  tab.store(:local, key, logbook_text)
  tab.visit("/")
  tab
}

fn total(tab: BrowserTab) -> Text {
  tab.click("Mornings")
  shown = tab.texts(css(".total"))[0]
  tab.click("Close")
  shown
}

fn eight_feathers_and(third: Str) -> Text {
  `{"best":{"morning 1":3,"morning 2":3,"morning 3":` + third + `,"morning 4":2}}`
}

test "one damaged entry costs no other feather, and the page says so until the next save" {
  damaged = eight_feathers_and(each("99", `"three"`))
  tab = open_with(damaged)
  expect total(tab) == "8 of 54 feathers"
  expect tab.is_visible("Morning 3 of 18") and tab.is_visible(warning)
  expect tab.stored(:local, key) == damaged

  follow_hints(tab)
  expect not tab.is_visible(warning)
  tab.reload()
  expect total(tab) == "11 of 54 feathers" and not tab.is_visible(warning)
  expect tab.stored(:local, "{key}.unread") == damaged
}

test "a logbook that can't be read at all starts empty, and the page says so" {
  damaged = each(`{"best":`, "", "[3]", `{"best":3}`)
  tab = open_with(damaged)
  expect total(tab) == "0 of 54 feathers" and tab.is_visible(warning)
  fly(tab, ["Herring gulls"])
  expect total(tab) == "3 of 54 feathers" and not tab.is_visible(warning)
  expect tab.stored(:local, "{key}.unread") == damaged
}
