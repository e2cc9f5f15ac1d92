test "in a flock of any size, no gull hides another" {
  gulls = formation(GullCount(each(1..13)))
  for i, gull in gulls {
    expect gulls[..i].all(other => other.distance_to(gull) >= 10.0)
  }
}
