// On a phone, map.css's --lettering makes the signs and the badges this many times as large.
const phone_lettering = 1.5

// How far a head's corners are from the end of its shaft, with their outline.
const head_reach = 19.5

fn is_by(at: Point, place: Place) -> Bool {
  at.distance_to(spot(place)) < 66.0 or at.distance_to(spot(place).plus(geometry.badge)) < 34.0
}

// How far a point is outside a place's sign, as that's drawn on a phone.
fn gap_to_sign(at: Point, place: Place) -> F64 {
  (middle, reach) = (spot(place).plus(geometry.sign), geometry.sign_reach(place))
  max(
    (at.x - middle.x).abs() - phone_lettering * reach.x,
    (at.y - middle.y).abs() - phone_lettering * reach.y,
  )
}

fn is_in_picture(at: Point, margin: F64) -> Bool {
  margin < at.x < geometry.width - margin and margin < at.y < geometry.height - margin
}

test "an arrow between any two places, held or empty, joins them and shows its whole head" {
  (from, to) = (each(Place.all), each(Place.all))

  // A flock that finds no room comes back to a place that it holds itself.
  is_to_empty_place = each(false, true) and to != from
  points = shaft(Hop { flock: 0, from, to }, is_to_empty_place, [])
  tip = points[points.size - 1]

  // It starts by one place and ends by the other, and it's no stub.
  expect is_by(points[0], from) and tip.distance_to(spot(to)) < 82.0
  expect Place.all.min_by(place => tip.distance_to(spot(place))) == to
  expect points.any(at => at.distance_to(tip) > 3.0 * head_reach)

  // All of it is in the picture, and no sign hides any of the head.
  expect points.all(at => is_in_picture(at, 0.0)) and is_in_picture(tip, head_reach)
  expect Place.all.all(place => gap_to_sign(tip, place) > head_reach)

  // It ends on an empty place's ground, and for the runway's, with its whole head on the runway.
  if is_to_empty_place {
    expect tip.distance_to(spot(to)) < geometry.reach.y
    expect (geometry.runway_top + head_reach < tip.y < geometry.runway_bottom - head_reach)
      == to.is_runway()
    expect points[0].distance_to(tip) > 3.0 * head_reach
  }
}

// birds.stet draws a badge with a radius of 14, and half of its outline is outside that.
const phone_badge_reach = (14.0 + 1.0) * phone_lettering

// Whether a point is within `margin` of the gulls or the badge of the largest flock, on a phone.
fn is_near_flock(at: Point, place: Place, margin: F64) -> Bool {
  middle = spot(place)
  at.distance_to(middle.plus(geometry.badge)) < phone_badge_reach + margin
    or geometry.formation(12).any(stand => {
      gull = middle.plus(stand)
      (at.x - gull.x).abs() < 16.0 + margin and (at.y - gull.y + 11.0).abs() < 11.0 + margin
    })
}

// Which stop is taken depends on the rest of the chain, so this tries them all.
test "at any stop, the head is clear of every sign and flock, and points at its own" {
  to = each(Place.all)
  for offset in stops(to) {
    stop = spot(to).plus(offset)
    expect Place.all.all(place => gap_to_sign(stop, place) > head_reach)
    expect Place.all.min_by(place => stop.distance_to(spot(place))) == to
    for from in Place.all {
      points = departure(swoop(spot(from), stop, spot(to)))
      (before, tip) = (points[points.size - 2], points[points.size - 1])
      expect tip.distance_to(stop) < 0.01
      expect points.all(at => is_in_picture(at, 0.0))

      // These are the head's corners, from how far each is ahead of the tip and to its side.
      step = before.distance_to(tip)
      (x, y) = ((tip.x - before.x) / step, (tip.y - before.y) / step)
      for (ahead, aside) in [(9.0, 0.0), (-14.0, 11.0), (-14.0, -11.0)] {
        corner = tip.plus(point(x * ahead - y * aside, y * ahead + x * aside))
        expect not Place.all.any(place => is_near_flock(corner, place, 1.25))
      }

      expect tip.plus(point(x, y)).distance_to(spot(to)) < tip.distance_to(spot(to)) - 0.9
    }
  }
}

test "the arrow of a flock that's bumped doesn't cover the head that bumps it" {
  set_time_limit(120s)
  (from, to) = (each(Place.all), each(Place.all))
  for onward in Place.all.filter(place => place != to and from != to) {
    later = shaft(Hop { flock: 1, from: to, to: onward }, onward != from, [])
    points = shaft(Hop { flock: 0, from, to }, false, later)
    expect later.all(at => at.distance_to(points[points.size - 1]) > head_reach)
  }
}
