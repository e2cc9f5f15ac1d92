import ../rules/places { Place }

fn is_by(at: Point, place: Place) -> Bool {
  at.distance_to(spot(place)) < 66.0 or at.distance_to(spot(place).plus(geometry.badge)) < 34.0
}

test "an arrow between any two places starts by one, ends by the other and stays in the picture" {
  for from in Place.all {
    for to in Place.all {
      points = shaft(Hop { flock: 0, from, to })
      expect points.size >= 2
      expect is_by(points[0], from)
      expect is_by(points[points.size - 1], to)
      expect points.all(at => 0.0 < at.x < geometry.width and 0.0 < at.y < geometry.height)
    }
  }
}
