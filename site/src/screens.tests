import test_tabs { css, open_blank_tab, open_tab, wait }
import time
import ./helpers {
  copy_link, eight_flocks, fly, follow_hints, position, saved_logbook, score, tea, tea_reversed,
  total,
}

with test_tabs

test "clearing a morning leads on to a fresh one, and a later visit starts there" {
  tab = open_tab("/")
  fly(tab, ["Herring gulls"])
  expect tab.is_focused("Next morning")
  tab.click("Next morning")
  expect tab.is_visible("Morning 2 of 18") and score(tab) == "Sorties 0, par 3"
  expect tab.is_disabled("Undo")
  expect open_tab("/").is_visible("Three in a row")
  tab.back()
  expect tab.is_visible("First light")
}

test "the season's last morning leads on to today's" {
  set_time_limit(120s)
  tab = open_tab("/?morning=18")
  follow_hints(tab)
  expect score(tab) == "Sorties 7, par 7" and tab.is_focused("Today's gulls")
  tab.click("Today's gulls")
  expect tab.address() == "/?day={time.date(Clock.now())}" and position(tab).starts_with("0: ")
}

test "today's puzzle is logged apart from the season, and leads on to the day before" {
  set_time_limit(120s)
  tab = open_tab("/")
  tab.click("Today")
  expect tab.address() == "/?day={time.date(Clock.now())}"
  follow_hints(tab)
  tab.click("The day before")
  expect tab.address() == "/?day={time.date(Clock.now() - 24h)}"
  expect position(tab).starts_with("0: ")
  tab.click("Mornings")
  expect tab.count(css(".days a:first-child .earned")) == 3 and tab.count(css(".earned")) == 3
  expect tab.is_visible("0 of 54 feathers")
}

test "a tab that's left open overnight offers the new day's puzzle" {
  tab = open_tab("/")
  wait(24h + 1m)
  expect tab.attribute("Today", "href") == "?day={time.date(Clock.now())}"
}

test "a date's address opens the published morning, wherever and whenever it's followed" {
  tab = open_blank_tab()
  tab.set_time_zone(each("Pacific/Kiritimati", "Pacific/Pago_Pago"))
  wait(each(0s, 1000h))
  tab.visit("/?day=2027-01-08")
  expect tab.texts(css(".heading h2")) == ["Friday's gulls"]
  expect tab.texts(css(".size-badge")) == ["12", "7", "6", "5", "3", "2"]
  expect tab.texts(css(".favorite")) == [
    "now at Runway B", "Windsock", "Hay", "Café",
    "now at Runway C", "Clover held by 3", "Hay", "Hangar held by 5",
    "now at Runway E", "Café", "Hangar held by 5",
    "Runway A", "now at Hangar", "Dunes",
    "Runway D", "Hay", "now at Clover",
    "now at Runway F", "Windsock", "Hay", "Café",
  ]
}

test "the first and last dates of the calendar can be played" {
  date = each("0000-01-01", "9999-12-31")
  tab = open_tab("/?day={date}")
  follow_hints(tab)
  expect tab.is_visible("Cleared for takeoff")
  expect tab.is_visible("The day before") == (date != "0000-01-01")
  expect saved_logbook(tab) == `{"best":{"day ` + date + `":3}}`
}

test "a date in the year 0000 is captioned as its address spells it, and keeps its puzzle" {
  tab = open_tab("/?day=0000-03-01")
  expect position(tab) == "0: Runway F, Clover, Runway E, Hangar, Radar, Runway A"
  expect score(tab) == "Sorties 0, par 6" and tab.texts(css(".caption")) == ["0000-03-01"]
  tab.visit("/?day=0001-03-01")
  expect tab.texts(css(".caption")) == ["Mar 1, 1"]
}

// The years are those that a browser might write alike, without an era or a century.
test "no two dates have the same caption" {
  set_time_limit(120s)
  day = each("01-01", "12-31")
  tab = open_tab("/")
  var captions = Set<Text>()
  for year in [0, 1, 2, 99, 100, 1900, 1901, 1999, 2000, 2001, 9999] {
    tab.visit("/?day={year.zero_pad(4)}-{day}")
    caption = tab.texts(css(".caption"))[0]
    expect not captions.has(caption)
    captions.add(caption)
  }
}

test "today is the date where the player is" {
  // A test's clock starts at 09:00 UTC on 2027-03-01, which is still February in Pago Pago.
  tab = open_blank_tab()
  tab.set_time_zone("Pacific/Pago_Pago")
  tab.visit("/")
  expect tab.attribute("Today", "href") == "?day=2027-02-28"
}

test "the same flocks are the same puzzle, whatever their order or title" {
  tab = open_tab("/?title=Tea+time&flocks={tea}")
  expect tab.texts(css(".heading h2")) == ["Tea time"]
  fly(tab, ["Kittiwakes"])
  tab.visit("/?title=Other&flocks={tea_reversed}")
  expect position(tab) == "1: Dunes, Café, Runway F" and tab.is_visible(css(".picked-up"))
  expect copy_link(tab) == "/?title=Other&flocks={tea}"
  fly(tab, ["Common gulls"])
  expect tab.count(css(".award .earned")) == 3 and total(tab) == "0 of 54 feathers"
  expect saved_logbook(tab) == `{"best":{"made ` + tea + `":3}}`
}

test "a made morning's title is plain text, and its link opens the same" {
  tab = open_tab("/?title=%3Cb%3ECaf%C3%A9+%26+co&flocks=little.1.1.a.hay_end")
  for shown in [tab, open_tab(copy_link(tab), browser: "friend")] {
    expect shown.texts(css(".heading h2")) == ["<b>Café & co"]
    expect score(shown) == "Sorties 0, par 1"
    expect shown.texts(css(".favorite")) == ["now at Runway A", "Hay"]
  }
}

test "the hints clear a made morning of eight flocks in par" {
  set_time_limit(120s)
  tab = open_tab("/?flocks={eight_flocks}")
  expect tab.texts(css(".name")).map(name => Text(name.cut(' ').0)) == [
    "Iceland", "Laughing", "Little", "Black-backs", "Common", "Ring-bills", "Kittiwakes", "Herring",
  ]
  follow_hints(tab)
  expect tab.is_visible("11 sorties. It can't be done in fewer.")
}
