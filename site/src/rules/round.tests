import ./season

fn first_light() -> Round { Round(season.numbered(1).puzzle()) }

const kittiwakes = 2

test "Undo goes all the way back, even from over a thousand sorties, and no further" {
  set_time_limit(120s)
  var attempt = first_light()
  for _ in 0..1001 { attempt.fly(kittiwakes) }
  for _ in 0..1000 { attempt.take_back() }
  expect attempt.sorties() == 1 and attempt.field.place_of(kittiwakes) == :jetty
  attempt.take_back()
  attempt.take_back()
  expect attempt == first_light()
}

// On this morning, flock 0 and then flock 1 clear the runway.
fn make_room() -> Puzzle { season.numbered(4).puzzle() }

test "kept sorties are flown again, and can be taken back" {
  var attempt = Round.pick_up(make_room(), [1, 0])
  expect attempt.sorties() == 2 and attempt.field.place_of(0) == :cafe
  attempt.take_back()
  expect attempt.to_keep() == [1] and attempt.field.place_of(0) == :dunes
}

test "sorties that can't be flown, or that ever clear the runway, give a fresh morning" {
  kept: List<Int> = each([], [3], [1, -1], [0, 1], [0, 1, 1])
  expect Round.pick_up(make_room(), kept) == Round(make_room())
}
