import test_tabs { BrowserTab, css, open_tab }
import ../helpers { follow_hints }
import ../rules/season

with test_tabs

// This goes by what the browser lays out, and not by geometry's numbers.
fn check_picture(tab: BrowserTab, flocks_on_runway: Int) {
  tarmac = tab.bounding_box(css(".tarmac"))
  grounds = tab.bounding_boxes(css(".ground"))
  expect grounds.count(ground => ground.overlaps(tarmac)) == flocks_on_runway
  expect tab.bounding_boxes(css(".gull")).any(gull => gull.overlaps(tarmac))
    == (flocks_on_runway > 0)
  for i, ground in grounds { expect not grounds[..i].any(other => other.overlaps(ground)) }
}

test "flocks are drawn apart, and on the tarmac only if the rules have them on the runway" {
  set_time_limit(120s)
  tab = open_tab("/")
  var seen = Set<Place>()
  for number in season.numbers {
    tab.visit("/?morning={number}")
    held = season.numbered(number).entries.map(entry => entry.flock.favorites[entry.rank])
    check_picture(tab, held.count(place => place.is_runway()))
    for place in held { seen.add(place) }
  }

  expect seen.size == Place.all.size
}

test "no gull is left on the tarmac when the plane is cleared" {
  set_time_limit(120s)
  tab = open_tab("/?morning=14")
  check_picture(tab, 6)
  follow_hints(tab)
  expect tab.is_visible("Cleared for takeoff")
  check_picture(tab, 0)
}

test "the plane waits on the tarmac, and climbs out of the picture once it is clear" {
  tab = open_tab("/")
  waiting = tab.bounding_box(css(".plane"))
  expect waiting.overlaps(tab.bounding_box(css(".tarmac")))
  follow_hints(tab)
  (picture, gone) = (tab.bounding_box(css(".picture")), tab.bounding_box(css(".plane")))
  expect not gone.overlaps(picture) and gone.y + gone.height < waiting.y
  tab.click("Play again")
  expect tab.bounding_box(css(".plane")) == waiting
}

// An SVG's later elements are drawn over its earlier ones.
test "forecast arrows pass under the signs" {
  tab = open_tab("/?morning=18")
  tab.resize(1280, 800)
  tab.hover("Flush the Herring gulls")
  runway_d = tab.bounding_box(css(".sign", text: "Runway D"))
  expect tab.bounding_boxes(css(".arrow")).any(arrow => arrow.overlaps(runway_d))
  expect tab.count(css(".arrow ~ g .sign")) == tab.count(css(".sign"))
  expect tab.count(css("g:has(.sign) ~ .arrow")) == 0
}

// The arrows come from above the runway, from below it and along it.
test "an arrow to an empty runway place ends on the runway there, and its head touches no sign" {
  set_time_limit(120s)
  tab = open_tab("/")
  for list in ["2.d.radar", "2.d.rocks", "3.d.dunes.e"] {
    tab.visit("/?flocks=common.9.{list}_little.1.1.a.hay_end")
    for width in [1280, 700, 320] {
      tab.resize(width, 1000)
      tab.hover(css("h1"))
      tab.hover("Flush the Common gulls")
      (head, tarmac) = (tab.bounding_box(css(".arrow .head")), tab.bounding_box(css(".tarmac")))
      sign = tab.bounding_box(css(".sign", text: "Runway D"))
      expect tarmac.y < head.y and head.y + head.height < tarmac.y + tarmac.height
      expect sign.x < head.x and head.x + head.width < sign.x + sign.width
      expect not tab.bounding_boxes(css(".sign")).any(other => other.overlaps(head))
    }
  }
}

test "an arrow to a runway place that's held still stops short of its gulls, which would hide it" {
  tab = open_tab("/?flocks=common.9.1.radar.d_little.8.2.hay.d_end")
  tab.hover("Flush the Common gulls")
  head = tab.bounding_box(css(".arrow:has(+ .arrow) .head"))
  expect not tab.bounding_boxes(css(".gull")).any(gull => gull.overlaps(head))
}

// Each has an address, the flock to flush, and the place of each arrow that goes to an empty one.
const cramped_forecasts: List<(Text, Text, List<Place?>)> = [
  ("/?morning=10", "Black-backs", [Place.hay]),
  ("/?morning=4&sorties=kittiwakes_end", "Kittiwakes", [Place.clover]),
  ("/?flocks=herring.9.1.e.hay_little.2.2.d.hay.rocks_end", "Herring gulls", [none, Place.rocks]),
]

test "between the runway and the grass below it, every head is in sight, on a phone or a desktop" {
  set_time_limit(120s)
  (address, flushed, ends) = each(cramped_forecasts)
  tab = open_tab(address)
  (width, height) = each((390, 844), (1280, 800))
  tab.resize(width, height)
  tab.focus("Flush the {flushed}")
  (picture, heads) = (tab.bounding_box(css(".picture")), tab.bounding_boxes(css(".arrow .head")))
  scale = geometry.width / picture.width
  expect heads.size == ends.size
  for i, head in heads {
    expect not tab.bounding_boxes(css(".sign, .gull, .size-badge")).any(it => it.overlaps(head))
    middle = geometry.point(
      (head.x + head.width / 2.0 - picture.x) * scale,
      (head.y + head.height / 2.0 - picture.y) * scale,
    )
    if ends[i] is some(place) { expect middle.distance_to(spot(place)) < geometry.reach.y }
  }
}
