import test_tabs { BrowserTab, css, open_tab }
import ./helpers { fly, position, quiet_tab, tea, tea_reversed, total }

with test_tabs

const lone = "little.1.1.a.hay_end"
const fourth = "herring.8.2.a.dunes.cafe_common.7.1.f.clover_kittiwakes.5.2.b.clover.dunes_end"

// What Mornings lists: each made morning's title, par and count of feathers.
fn listing(tab: BrowserTab) -> List<Text> {
  tab.click("Mornings")
  (titles, pars) = (tab.texts(css(".made .title")), tab.texts(css(".made .par")))
  feathers = List.filled_by(titles.size, i => tab.count(css(".made li:nth-child({i + 1}) .earned")))
  tab.click("Close")
  List.filled_by(titles.size, i => "{titles[i]}, {pars[i]}, {feathers[i]}")
}

fn remove(tab: BrowserTab, title: Str) {
  tab.click("Mornings")
  tab.click("Remove {title}")
  tab.click("Close")
}

test "a made morning is listed once, under its latest title, and removing it keeps its feathers" {
  tab = open_tab("/?title=Tea+time&flocks={tea}")
  fly(tab, ["Kittiwakes"])
  tab.visit("/?title=Other&flocks={tea_reversed}")
  fly(tab, ["Common gulls"])
  expect listing(tab) == ["Other, Par 2, 3"] and total(tab) == "0 of 54 feathers"
  remove(tab, "Other")
  expect listing(tab).is_empty()
  tab.visit("/?title=Tea+time&flocks={tea}")
  expect listing(tab) == ["Tea time, Par 2, 3"]
}

test "removing a made morning keeps its sorties, and its entry opens it" {
  tab = open_tab("/?title=Tea&flocks={tea}")
  fly(tab, ["Kittiwakes"])
  remove(tab, "Tea")
  tab.reload()
  tab.visit("/?flocks={lone}")
  tab.click("Mornings")
  tab.click(css(".made li:nth-child(2) a"))
  expect position(tab) == "1: Dunes, Café, Runway F"
  expect listing(tab) == ["Tea, Par 2, 0", "A made morning, Par 1, 0"]
}

test "any other difference makes another puzzle, and a copy of the season's is separate" {
  tab = open_tab("/?flocks={tea}")
  fly(tab, ["Kittiwakes"])
  tab.visit("/?flocks={tea.replace("9", "10")}")
  expect position(tab) == "0: Clover, Dunes, Runway F"
  tab.visit("/?flocks={fourth}")
  fly(tab, ["Herring gulls", "Common gulls"])
  expect listing(tab)
    == ["A made morning, Par 2, 3", "A made morning, Par 2, 0", "A made morning, Par 2, 0"]
  expect total(tab) == "0 of 54 feathers"
}

test "tabs add to one list, and choosing the open morning under a new title leaves it as it is" {
  (first, second) = (open_tab("/?title=Tea&flocks={tea}"), open_tab("/?title=Lone&flocks={lone}"))
  fly(first, ["Kittiwakes"])
  first.click("Mornings")
  second.visit("/?title=Later&flocks={tea}")
  expect first.texts(css(".made .title")) == ["Later", "Lone"]
  first.click(css(".made a[aria-current]"))
  expect first.texts(css(".heading h2")) == ["Later"] and not first.is_visible(css(".picked-up"))
  remove(second, "Lone")
  expect listing(first) == ["Later, Par 2, 0"]
}

test "a damaged entry costs nothing else, and opening its morning mends it" {
  tab = open_tab("/?title=Lone&flocks={lone}")
  fly(tab, ["Little gulls"])
  tab.visit("/?title=Tea&flocks={tea}")
  good = `{"title":"Lone","par":1,"turn":0}`
  expect tab.stored(:local, prefix + lone) == good
  tab.store(:local, prefix + "little.1.1.a_end", good)
  tab.store(
    :local,
    prefix + lone,
    each("", "?", "null", good.replace("1", "0"), good.replace("0", "1e99")),
  )
  expect listing(tab) == ["Tea, Par 2, 0"]
  tab.visit("/?title=Lone&flocks={lone}")
  expect listing(tab) == ["Lone, Par 1, 3", "Tea, Par 2, 0"]
}

test "a made morning can be played when nothing can be saved" {
  tab = quiet_tab("/")
  tab.set_storage_full(true)
  tab.visit("/?flocks={lone}")
  fly(tab, ["Little gulls"])
  expect tab.is_visible("Cleared for takeoff") and listing(tab).is_empty()
}
