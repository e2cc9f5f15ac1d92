fn is_by(at: Point, place: Place) -> Bool {
  at.distance_to(spot(place)) < 66.0 or at.distance_to(spot(place).plus(geometry.badge)) < 34.0
}

// How far a point is outside a place's sign, as that's drawn on a phone.
fn gap_to_sign(at: Point, place: Place) -> F64 {
  (middle, reach) = (spot(place).plus(geometry.sign), geometry.sign_reach(place))
  max((at.x - middle.x).abs() - 1.5 * reach.x, (at.y - middle.y).abs() - 1.5 * reach.y)
}

test "an arrow between any two places starts by one, ends by the other and stays in the picture" {
  for from in Place.all {
    for to in Place.all {
      points = shaft(Hop { flock: 0, from, to })
      expect points.size >= 2
      expect is_by(points[0], from)
      tip = points[points.size - 1]
      expect is_by(tip, to) or gap_to_sign(tip, to) < 14.0
      expect gap_to_sign(tip, to) >= 0.0
      expect points.all(at => 0.0 < at.x < geometry.width and 0.0 < at.y < geometry.height)
    }
  }
}
