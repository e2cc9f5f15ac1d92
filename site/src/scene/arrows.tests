import ../rules/places { Place }

test "an arrow between any two places starts by one, ends by the other and stays in the picture" {
  for from in Place.all {
    for to in Place.all {
      points = shaft(Hop { flock: 0, from, to })
      expect points.size >= 2
      expect points[0].distance_to(spot(from)) < 66.0
      expect points[points.size - 1].distance_to(spot(to)) < 66.0
      expect points.all(at => 0.0 < at.x < geometry.width and 0.0 < at.y < geometry.height)
    }
  }
}
