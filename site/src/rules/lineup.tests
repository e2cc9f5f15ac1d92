import ./setup { flock }
import ./season

const herring = flock(:herring, 8, [:runway_a, :dunes, :cafe], at: :dunes)
const common = flock(:common, 7, [:runway_f, :clover])

fn told(entries: [Entry]) -> Text {
  match (Lineup.of(entries) else return "outside the limits").judge() {
    :playable(puzzle) => "par {puzzle.par()}"
    :flawed(flaw) => flaw.reason()
  }
}

test "par follows the sizes" {
  (size, par) = each((5, 2), (7, 3), (9, 2))
  kittiwakes = flock(:kittiwake, size, [:runway_b, :clover, :dunes], at: :clover)
  expect told([herring, common, kittiwakes]) == "par {par}"
}

test "the first reason that applies is given" {
  at_cafe = Entry { ..herring, rank: 2 }
  expect told([at_cafe, common, flock(:little, 2, [:runway_c, :cafe, :runway_f], at: :cafe)])
    == "The Little gulls list Runway F, which is the home of the Common gulls."
  expect told([common, flock(:little, 2, [:runway_f, :hay])])
    == "The Common gulls list Runway F, which is the home of the Little gulls."
  expect told([at_cafe, flock(:little, 2, [:runway_c, :cafe], at: :cafe)])
    == "The Herring gulls and the Little gulls both start at Café."
  expect told([herring]) == "The runway is already clear."
  expect told([common, flock(:little, 2, [:runway_c, :clover])]) == "The runway can't be cleared."
}

test "there's at least one flock, no species twice, and each starts on a list of two to four" {
  expect told(
    each(
      List<Entry>(),
      [common, flock(:common, 2, [:runway_a, :hay])],
      [flock(:little, 1, [:runway_a])],
      [flock(:little, 1, [:runway_a, :hay, :hay])],
      [flock(:little, 1, [:runway_a, :hay, :dunes, :jetty, :rocks])],
      [Entry { ..common, rank: 2 }],
      [Entry { ..common, rank: -1 }],
    )
  ) == "outside the limits"
}

test "the roster runs largest first, with ties in the order of morning 18's species" {
  species = season.numbered(18).entries.map(entry => entry.flock.species)
  entries =
    species.reversed().map(one => flock(one, if one == :little { 6 } else { 5 }, [:hay, :cafe]))
  expect Lineup.of(entries)?.entries.map(entry => entry.flock.species)
    == [Species.little] + species[..7]
}
