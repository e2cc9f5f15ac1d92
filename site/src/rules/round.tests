import ./season

fn first_light() -> Round { Round(season.numbered(1).puzzle()) }

const kittiwakes = 2

test "Undo goes all the way back, even from over a thousand sorties, and no further" {
  set_time_limit(120s)
  var attempt = first_light()
  for _ in 0..1001 { attempt.fly(kittiwakes) }
  for _ in 0..1000 { attempt.take_back() }
  expect attempt.sorties() == 1 and attempt.field.place_of(kittiwakes) == :jetty
  attempt.take_back()
  attempt.take_back()
  expect attempt == first_light()
}
