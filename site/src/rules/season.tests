import ./helpers { fingerprint }

expect mornings.size == length

// These pars were worked out by a separate program, which shares no code with the solver.
expect mornings.map(it => it.puzzle().par())
  == [1, 3, 3, 2, 3, 4, 3, 3, 3, 5, 4, 3, 5, 7, 4, 5, 5, 7]

test "within a morning, flocks are of different species, largest first, with short lists" {
  for it in mornings {
    flocks = it.puzzle().start.flocks
    expect Set.of(flocks.map(one => one.species)).size == flocks.size
    expect flocks == flocks.sorted_by(one => -one.size)
    expect flocks.all(
      one => Set.of(one.favorites).size == one.favorites.size and one.favorites.size <= 4
    )
  }
}

test "par earns three feathers, up to two over earns two, and any clearance earns one" {
  par_three = mornings[1].puzzle()
  expect [3, 4, 5, 6, 40].map(sorties => par_three.feathers(sorties)) == [3, 2, 2, 1, 1]
}

// Links and feathers are kept by number, so a number has to go on meaning the same puzzle.
test "the season's mornings stay as they were published" {
  expect fingerprint(numbers.map(numbered)) == "216ce8ee114d"
}
