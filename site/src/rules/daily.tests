fn check_morning(date: Date) {
  puzzle = morning_of(date).puzzle()
  expect 3 <= puzzle.par() <= 6

  // Flushing each flock on the runway once is never enough.
  expect puzzle.par() > puzzle.start.runway_count()
  flocks = puzzle.start.flocks
  expect Set.of(flocks.map(flock => flock.species)).size == 6
  expect flocks.all(flock => Set.of(flock.favorites).size == flock.favorites.size)
}

fn on(text: Str) -> Date { Date.parse(text) else panic("that isn't a date") }

test "each day of a month has a morning worth playing" {
  set_time_limit(120s)
  for date in on("2027-01-01").through(on("2027-01-31")) { check_morning(date) }
}

test "so do the days of the distant past and future" {
  check_morning(on(each("0001-01-01", "1969-12-31", "2028-02-29", "9999-12-31")))
}

test "a date always gives the same morning, and the next date another" {
  friday = morning_of(on("2027-01-08"))
  expect friday.title == "Friday's gulls"
  expect friday == morning_of(on("2027-01-08"))
  expect friday.entries != morning_of(on("2027-01-09")).entries
}
