import test_tabs { css, open_blank_tab, open_tab, wait }
import ./helpers { follow_hints }

with test_tabs

test "today's puzzle is logged apart from the season, and leads on to the day before" {
  set_time_limit(120s)
  tab = open_tab("/")
  tab.click("Today")
  expect tab.address() == "/?day={time.date(Clock.now())}"
  follow_hints(tab)
  tab.click("The day before")
  expect tab.address() == "/?day={time.date(Clock.now() - 24h)}"
  expect tab.texts(css(".score dd"))[0] == "0"
  tab.click("Mornings")
  expect tab.count(css(".days a:first-child .earned")) == 3 and tab.count(css(".earned")) == 3
  expect tab.is_visible("0 of 54 feathers")
}

test "a tab that's left open overnight offers the new day's puzzle" {
  tab = open_tab("/")
  wait(24h + 1m)
  expect tab.attribute("Today", "href") == "?day={time.date(Clock.now())}"
}

test "a date's address opens the published morning, wherever and whenever it's followed" {
  tab = open_blank_tab()
  tab.set_time_zone(each("Pacific/Kiritimati", "Pacific/Pago_Pago"))
  wait(each(0s, 1000h))
  tab.visit("/?day=2027-01-08")
  expect tab.texts(css(".heading h2")) == ["Friday's gulls"]
  expect tab.texts(css(".size-badge")) == ["12", "7", "6", "5", "3", "2"]
  expect tab.texts(css(".favorite")) == [
    "now at Runway B", "Windsock", "Hay", "Café",
    "now at Runway C", "Clover held by 3", "Hay", "Hangar held by 5",
    "now at Runway E", "Café", "Hangar held by 5",
    "Runway A", "now at Hangar", "Dunes",
    "Runway D", "Hay", "now at Clover",
    "now at Runway F", "Windsock", "Hay", "Café",
  ]
}

test "the first and last dates of the calendar can be played" {
  date = each("0000-01-01", "9999-12-31")
  tab = open_tab("/?day={date}")
  follow_hints(tab)
  expect tab.is_visible("Cleared for takeoff")
  expect tab.is_visible("The day before") == (date != "0000-01-01")
  expect tab.stored(:local, "falconer-logbook") == `{"best":{"day ` + date + `":3}}`
}

test "today is the date where the player is" {
  // A test's clock starts at 09:00 UTC on 2027-03-01, which is still February in Pago Pago.
  tab = open_blank_tab()
  tab.set_time_zone("Pacific/Pago_Pago")
  tab.visit("/")
  expect tab.attribute("Today", "href") == "?day=2027-02-28"
}
