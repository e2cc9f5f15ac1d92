import test_tabs { css, open_tab }
import ./helpers { choose, fly }

with test_tabs

const bad_list = "A flock has to list two to four different places, and start at one of them."
const no_such_morning = "There's no such morning. They're numbered from 1 to 18."
const cut_short = "The link is cut short, or has something after its end."
const no_species = "A sortie in the link doesn't name a species."
const cleared = "The link's sorties clear the runway, which leaves nothing to play."

test "a bad address says why, opens no puzzle, saves nothing and offers a way on" {
  (query, reason) = each(
    ("flocks=little.1.1.a.hay", cut_short),
    ("flocks=_end", "A flock in the link has parts missing."),
    ("flocks=little.13.1.a.hay_end", "A flock has to have 1 to 12 gulls."),
    ("flocks=little.1.3.a.hay_end", bad_list),
    ("flocks=little.1.1.a_end", bad_list),
    ("flocks=little.1.1.a.hay.hay_end", bad_list),
    ("flocks=little.1.1.a.hay.dunes.jetty.rocks_end", bad_list),
    (
      "flocks=little.1.1.a.hay_little.2.1.b.dunes_end",
      "A morning has to have one to eight flocks, of different species.",
    ),
    ("flocks=little.1.2.a.hay_end", "The runway is already clear."),
    ("flocks=herring.8.1.a.dunes_common.7.1.f.dunes_end", "The runway can't be cleared."),
    (
      "title={"x".repeat(41)}&flocks=little.1.1.a.hay_end",
      "A title can have at most 40 characters.",
    ),
    ("title=Tea", "The link has a title but no flocks, so it may have been cut short."),
    ("morning=0", no_such_morning),
    ("morning=19", no_such_morning),
    ("morning=soon", no_such_morning),
    ("day=2027-02-30&morning=4", "There's no such date."),
  )
  check_refusal(query, reason)
}

test "so does a bad link to a position" {
  (query, reason) = each(
    ("morning=4&sorties=", cut_short),
    ("morning=4&sorties=end", "The link to a position has no sorties in it."),
    ("morning=4&sorties=_end", no_species),
    ("morning=4&sorties=common", cut_short),
    ("morning=4&sorties=common_en", cut_short),
    ("morning=4&sorties=Common_end", no_species),
    ("morning=4&sorties=common__end", no_species),
    ("morning=4&sorties=little_end", "The link flushes a species that isn't in this morning."),
    ("morning=4&sorties=herring_common_end", cleared),
    ("morning=4&sorties=herring_common_common_end", cleared),
    ("sorties=common_end", "The link has sorties, but doesn't say of which morning."),
    ("flocks=little.1.1.a.hay_end&sorties=little_end", cleared),
    ("morning=19&sorties=common", no_such_morning),
  )
  check_refusal(query, reason)
}

test "flocks, a title and sorties each have their own reasons, and the flocks' comes first" {
  (query, reason) = each(
    ("flocks=puffins.1.1.a.hay_end", "The link has a species that doesn't come here."),
    ("flocks=little.1.1.a.hay_end&sorties=puffins_end", no_species),
    ("title=Caf%C3&flocks=little.1.1.a.hay_end", "The link's title can't be read."),
    (
      "title=Caf%C3&flocks=little.1.1.a.moon_end&sorties=puffins_end",
      "The link has a place that isn't on this airfield.",
    ),
  )
  check_refusal(query, reason)
}

test "the way on from a refusal counts feathers that were won since the page opened" {
  tab = open_tab("/?morning=19")
  expect tab.texts(css(".reason")) == [no_such_morning]
  choose(tab, 1)
  fly(tab, ["Herring gulls"])
  tab.back()
  expect tab.texts(css(".reason")) == [no_such_morning]
  tab.click("Go to the airfield")
  expect tab.is_visible("Morning 2 of 18") and tab.address() == "/"
}

fn check_refusal(query: Str, reason: Str) {
  tab = open_tab("/?{query}")
  expect tab.texts(css(".reason")) == [reason] and tab.count(css(".picture, .roster")) == 0
  expect tab.stored_keys(:local).is_empty()
  tab.click("Go to the airfield")
  expect tab.address() == "/" and tab.is_visible("First light")
}
