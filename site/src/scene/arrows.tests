fn is_by(at: Point, place: Place) -> Bool {
  at.distance_to(spot(place)) < 66.0 or at.distance_to(spot(place).plus(geometry.badge)) < 34.0
}

// How far a point is outside a place's sign, as that's drawn on a phone.
fn gap_to_sign(at: Point, place: Place) -> F64 {
  (middle, reach) = (spot(place).plus(geometry.sign), geometry.sign_reach(place))
  max((at.x - middle.x).abs() - 1.5 * reach.x, (at.y - middle.y).abs() - 1.5 * reach.y)
}

test "an arrow between any two places starts by one, ends by the other and stays in the picture" {
  is_rest_empty = each(false, true)
  for from in Place.all {
    for to in Place.all {
      points = shaft(Hop { flock: 0, from, to }, is_rest_empty and to != from)
      expect points.size >= 2
      expect is_by(points[0], from)
      tip = points[points.size - 1]
      expect is_by(tip, to) or gap_to_sign(tip, to) < 14.0
      expect gap_to_sign(tip, to) >= 0.0
      expect points.all(at => 0.0 < at.x < geometry.width and 0.0 < at.y < geometry.height)
    }
  }
}

// How far a head's corners are from the end of its shaft, with their outline.
const head_reach = 19.5

test "from anywhere to anywhere, held or empty, no sign hides any of the head, and it's no stub" {
  (from, to, is_empty) = (each(Place.all), each(Place.all), each(false, true))
  points = shaft(Hop { flock: 0, from, to }, is_empty and to != from)
  tip = points[points.size - 1]
  expect Place.all.all(place => gap_to_sign(tip, place) > head_reach)
  expect head_reach < tip.x < geometry.width - head_reach
  expect head_reach < tip.y < geometry.height - head_reach
  expect points.any(at => at.distance_to(tip) > 3.0 * head_reach)
}

test "an arrow to any empty place ends there, with its whole head on the runway if that's where it is" {
  for to in Place.all {
    for from in Place.all.filter(place => place != to) {
      points = shaft(Hop { flock: 0, from, to }, true)
      tip = points[points.size - 1]
      expect tip.distance_to(spot(to)) < geometry.reach.y
      expect (geometry.runway_top + head_reach < tip.y < geometry.runway_bottom - head_reach)
        == to.is_runway()
      expect points[0].distance_to(tip) > 3.0 * head_reach
    }
  }
}
