import ./setup { airfield_of, flock }

fn route(hops: [Hop]) -> List<Text> {
  hops.map(hop => "{hop.flock}: {hop.from.name} > {hop.to.name}")
}

test "a flock works down its list, and then goes home" {
  var field = airfield_of([flock(:herring, 5, [:runway_a, :hangar, :jetty])])
  expect not field.is_clear()
  expect route(field.flush(0)) == ["0: runway_a > hangar"]
  expect field.is_clear()
  expect route(field.flush(0)) == ["0: hangar > jetty"]
  expect route(field.flush(0)) == ["0: jetty > runway_a"]
}

test "each displaced flock displaces a smaller one in turn" {
  var field = airfield_of([
    flock(:little, 2, [:runway_c, :jetty], at: :jetty),
    flock(:herring, 9, [:runway_a, :hangar]),
    flock(:common, 5, [:runway_b, :hangar, :jetty], at: :hangar),
  ])
  expect route(field.flush(1))
    == ["1: runway_a > hangar", "2: hangar > jetty", "0: jetty > runway_c"]
  expect field.flock_at(:jetty) == 2 and field.flock_at(:runway_a) is none
}

test "a flock passes over a larger one, and one of its own size" {
  var field = airfield_of([
    flock(:common, 5, [:runway_a, :hangar, :tower, :rocks]),
    flock(:herring, 6, [:runway_b, :hangar], at: :hangar),
    flock(:laughing, 5, [:runway_c, :tower], at: :tower),
  ])
  expect route(field.flush(0)) == ["0: runway_a > rocks"]
}

test "a flock at home with nowhere to go lands there again" {
  var field = airfield_of([
    flock(:common, 5, [:runway_a, :hangar]),
    flock(:herring, 6, [:runway_b, :hangar], at: :hangar),
  ])
  expect route(field.flush(0)) == ["0: runway_a > runway_a"]
}

test "a flock doesn't go back to an empty place earlier on its list" {
  var field = airfield_of([flock(:common, 5, [:runway_a, :hangar, :jetty], at: :jetty)])
  expect route(field.flush(0)) == ["0: jetty > runway_a"]
}

test "the place that the falcon emptied is free for the rest of the chain" {
  var field = airfield_of([
    flock(:herring, 9, [:runway_a, :hangar, :jetty], at: :hangar),
    flock(:common, 5, [:runway_b, :jetty, :hangar], at: :jetty),
  ])
  expect route(field.flush(0)) == ["0: hangar > jetty", "1: jetty > hangar"]
}

test "flocks can't start in one place, off their lists, or with an eye on another's home" {
  herring = Flock { species: :herring, size: 9, favorites: [:runway_a, :hangar] }
  common = Flock { species: :common, size: 5, favorites: [:runway_b, :hangar] }
  squatter = Flock { ..common, favorites: [:runway_b, :runway_a] }
  expect Airfield.of([herring, common], [1, 0]) is not none
  expect Airfield.of([herring, common], [1, 1]) is none
  expect Airfield.of([herring, common], [2, 0]) is none
  expect Airfield.of([herring, common], [0]) is none
  expect Airfield.of([herring, squatter], [0, 0]) is none
}

test "a flock counts as on the runway at each place with that name, and at no other" {
  place = each(Place.all)
  field = airfield_of([flock(:herring, 5, [place])])
  expect field.runway_count() == if place.label.starts_with("Runway") { 1 } else { 0 }
}
