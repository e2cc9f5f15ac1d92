import test_tabs { css, open_tab, wait }
import ./helpers { follow_hints }

with test_tabs

test "today's puzzle is logged apart from the season, and leads on to the day before" {
  set_time_limit(120s)
  tab = open_tab("/")
  tab.click("Today")
  expect tab.address() == "/?day={time.date(Clock.now())}"
  follow_hints(tab)
  tab.click("The day before")
  expect tab.address() == "/?day={time.date(Clock.now() - 24h)}"
  expect tab.texts(css(".score dd"))[0] == "0"
  tab.click("Mornings")
  expect tab.count(css(".days a:first-child .earned")) == 3 and tab.count(css(".earned")) == 3
  expect tab.is_visible("0 of 54 feathers")
}

test "a tab that's left open overnight offers the new day's puzzle" {
  tab = open_tab("/")
  wait(24h + 1m)
  expect tab.attribute("Today", "href") == "?day={time.date(Clock.now())}"
}
