import ./setup { airfield_of, flock }

test "a clear runway takes no sorties" {
  expect solve(airfield_of([flock(:herring, 5, [:hangar, :runway_a])])) == some([])
  expect solve(airfield_of([])) == some([])
}

test "the shortest plan may begin away from the runway" {
  field = airfield_of([
    flock(:herring, 9, [:runway_a, :hangar, :jetty], at: :hangar),
    flock(:common, 5, [:runway_b, :hangar]),
  ])
  expect solve(field) == some([0, 1])
}

test "two flocks can't be cleared into one place" {
  field =
    airfield_of([flock(:herring, 9, [:runway_a, :hangar]), flock(:common, 5, [:runway_b, :hangar])])
  expect solve(field) is none
}

test "a flock that has passed its only refuge isn't stuck, since it can go round by home" {
  field = airfield_of([
    flock(:herring, 9, [:runway_a, :jetty, :hangar], at: :hangar),
    flock(:common, 9, [:runway_b, :hangar, :runway_d], at: :runway_d),
  ])
  expect solve(field) == some([0, 0, 1, 1])
}
