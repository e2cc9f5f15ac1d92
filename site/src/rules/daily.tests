import ./helpers { fingerprint, layout }

fn check_morning(date: Date) {
  puzzle = morning_of(date).puzzle()
  expect 3 <= puzzle.par() <= 6

  // Flushing each flock on the runway once is never enough.
  expect puzzle.par() > puzzle.start.runway_count()
  flocks = puzzle.start.flocks
  expect Set.of(flocks.map(flock => flock.species)).size == 6
  expect flocks.all(flock => Set.of(flock.favorites).size == flock.favorites.size)
}

fn on(text: Str) -> Date { Date.parse(text) else panic("that isn't a date") }

test "each day of a month has a morning worth playing" {
  set_time_limit(120s)
  for date in on("2027-01-01").through(on("2027-01-31")) { check_morning(date) }
}

test "so do the days of the distant past and future" {
  check_morning(on(each("0001-01-01", "1969-12-31", "2028-02-29", "9999-12-31")))
}

test "a date always gives the same morning, and the next date another" {
  friday = morning_of(on("2027-01-08"))
  expect friday.title == "Friday's gulls"
  expect friday == morning_of(on("2027-01-08"))
  expect friday.entries != morning_of(on("2027-01-09")).entries
}

// Links and feathers are kept by date, so these mornings have been promised to players. If one of
// these tests fails, take the change back, and don't copy in the new answer.
test "a date's morning stays as it was published" {
  expect layout(morning_of(on("2027-01-08"))) == [
    "12 herring at runway_b: runway_b windsock hay cafe",
    "7 common at runway_c: runway_c clover hay hangar",
    "6 laughing at runway_e: runway_e cafe hangar",
    "5 ring_bill at hangar: runway_a hangar dunes",
    "3 kittiwake at clover: runway_d hay clover",
    "2 little at runway_f: runway_f windsock hay cafe",
  ]
}

test "so do the mornings of whole months, near and far" {
  set_time_limit(120s)
  months = ["0001-01", "1969-12", "2027-01", "2028-02", "9999-12"]
  expect months.map(month => fingerprint(days_of(month).map(morning_of)))
    == ["8206c66ed769", "e86fb4b93837", "b30a005ddbd0", "7c83193c603f", "fac69e174673"]
}

fn days_of(month: Str) -> List<Date> {
  List.filled_by(31, i => "{month}-{(i + 1).zero_pad(2)}").filter_map(text => Date.parse(text))
}
