import test_tabs { BrowserTab, css, open_tab, wait }
import ../helpers { quiet_tab }
import ../rules/flocks { Flock }
import ../rules/season

with test_tabs

fn flocks_of(number: season.Number) -> List<Flock> {
  season.numbered(number).entries.map(entry => entry.flock)
}

// Whether a flock is drawn just once, with all its gulls, under its true size.
fn is_whole(tab: BrowserTab, flock: Flock) -> Bool {
  group = "[data-flock={flock.species.name}]"
  tab.count(css("{group} .gull .plumage")) == flock.size
    and tab.texts(css("{group} .size-badge")) == ["{flock.size}"]
}

test "every flock of the season is drawn whole, whatever its size" {
  set_time_limit(120s)
  tab = open_tab("/")
  var sizes = Set<Int>()
  for number in season.numbers {
    tab.visit("/?morning={number}")
    for flock in flocks_of(number) {
      expect is_whole(tab, flock)
      sizes.add(flock.size)
    }
  }

  // These are all the sizes that a date's morning can have too.
  expect every size in 2..=12 { sizes.has(size) }
}

test "the largest flocks stay whole in every frame of a flight, and so do those that they bump" {
  set_time_limit(120s)
  tab = quiet_tab("/?morning=9")
  always(
    () => flocks_of(9).all(flock => is_whole(tab, flock)),
    () => {
      tab.click("Flush the Black-backs")
      wait(1100ms)
      for size in ["12", "11", "6"] {
        expect tab.texts(css(".flying .size-badge")) == [size]
        wait(700ms)
      }
    },
  )
  expect tab.count(css(".resting")) == 5
}
