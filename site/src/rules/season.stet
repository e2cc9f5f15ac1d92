// The season's eighteen mornings, in order.
import ./morning { Morning }
import ./setup { Entry, flock }

pub const length = 18

pub type Number = Int where 1 <= it <= length

pub const numbers: List<Number> = List.filled_by(length, i => Number(i + 1))

pub fn numbered(number: Number) -> Morning { mornings[number - 1] }

fn morning(title: Str, brief: Str, take entries: List<Entry>) -> Morning {
  Morning { title, brief, entries }
}

const mornings: List<Morning> = [
  morning(
    "First light",
    "One flock is dozing on the runway. Send the falcon at it, and watch who gets bumped.",
    [
      flock(:herring, 9, [:runway_c, :terminal, :rocks]),
      flock(:common, 6, [:runway_a, :terminal, :hay], at: :terminal),
      flock(:kittiwake, 3, [:runway_e, :hay, :jetty], at: :hay),
    ],
  ),
  morning(
    "Three in a row",
    "Three flocks, three sorties. Point at a flock before you fly, to see where the chain will run.",
    [
      flock(:black_back, 12, [:runway_e, :terminal, :rocks]),
      flock(:herring, 9, [:runway_f, :cafe, :terminal]),
      flock(:common, 7, [:runway_b, :hangar, :rocks]),
      flock(:kittiwake, 4, [:runway_c, :hangar, :dunes], at: :hangar),
      flock(:little, 2, [:tower, :cafe, :dunes], at: :cafe),
    ],
  ),
  morning(
    "Home again",
    "A flock that runs out of places goes home, and these gulls all call the warm tarmac home.",
    [
      flock(:black_back, 11, [:runway_b, :terminal, :rocks]),
      flock(:herring, 7, [:runway_d, :terminal, :rocks]),
      flock(:common, 6, [:runway_a, :radar, :rocks], at: :rocks),
      flock(:kittiwake, 4, [:runway_e, :radar, :jetty], at: :radar),
    ],
  ),
  morning("Make room", "The falcon can flush any flock, not just those on the runway.", [
    flock(:herring, 8, [:runway_a, :dunes, :cafe], at: :dunes),
    flock(:common, 7, [:runway_f, :clover]),
    flock(:kittiwake, 5, [:runway_b, :clover, :dunes], at: :clover),
  ]),
  morning(
    "Pecking order",
    "A flock flies straight past a larger one. That can carry it just where you want it.",
    [
      flock(:black_back, 10, [:runway_f, :cafe, :hangar]),
      flock(:herring, 8, [:runway_a, :hangar, :cafe, :windsock], at: :hangar),
      flock(:common, 5, [:runway_b, :hangar, :windsock, :hay]),
      flock(:kittiwake, 3, [:runway_c, :windsock, :cafe, :hangar], at: :windsock),
    ],
  ),
  morning("Musical chairs", "Line them up, and let the biggest flock do the work.", [
    flock(:black_back, 12, [:runway_c, :hay, :clover]),
    flock(:herring, 11, [:runway_a, :hangar, :hay, :clover]),
    flock(:common, 7, [:runway_f, :hangar, :clover, :dunes]),
    flock(:kittiwake, 5, [:runway_e, :hay, :hangar], at: :hay),
    flock(:little, 4, [:cafe, :clover, :dunes], at: :clover),
  ]),
  morning("Dead heat", "Two flocks of the same size won't budge for each other.", [
    flock(:black_back, 12, [:runway_a, :radar, :terminal]),
    flock(:herring, 12, [:runway_d, :radar, :hangar], at: :radar),
    flock(:common, 10, [:runway_b, :cafe, :hangar]),
    flock(:kittiwake, 8, [:runway_f, :cafe, :radar], at: :cafe),
  ]),
  morning("Touch and go", "Some gulls' second-favorite spot is just another stretch of runway.", [
    flock(:black_back, 12, [:runway_a, :runway_d, :cafe]),
    flock(:herring, 10, [:runway_c, :terminal, :cafe, :radar], at: :terminal),
    flock(:common, 9, [:runway_e, :radar, :rocks], at: :radar),
    flock(:kittiwake, 3, [:runway_b, :rocks, :dunes], at: :rocks),
    flock(:little, 2, [:runway_f, :runway_d, :terminal], at: :runway_d),
  ]),
  morning("Only one", "There's a single flock on the runway. How hard can it be?", [
    flock(:black_back, 12, [:runway_d, :terminal, :dunes]),
    flock(:herring, 11, [:runway_e, :terminal, :radar, :clover], at: :terminal),
    flock(:common, 6, [:runway_c, :hay, :radar], at: :radar),
    flock(:kittiwake, 5, [:runway_a, :hay, :dunes], at: :hay),
    flock(:little, 2, [:runway_b, :dunes, :radar], at: :dunes),
  ]),
  morning("Rush hour", "Four flocks to shift, and just one sortie to spare.", [
    flock(:black_back, 12, [:runway_e, :hay, :radar]),
    flock(:herring, 10, [:runway_f, :hay, :terminal]),
    flock(:common, 9, [:runway_c, :radar, :jetty], at: :radar),
    flock(:laughing, 7, [:runway_d, :radar, :hangar]),
    flock(:kittiwake, 5, [:runway_a, :radar, :terminal, :dunes]),
    flock(:little, 2, [:runway_b, :terminal, :hay, :radar], at: :terminal),
  ]),
  morning("Two pairs", "Two pairs of equals, and two small flocks caught between them.", [
    flock(:black_back, 11, [:runway_e, :windsock, :clover, :jetty]),
    flock(:herring, 11, [:runway_a, :dunes, :cafe, :rocks], at: :dunes),
    flock(:common, 6, [:runway_c, :jetty, :clover], at: :jetty),
    flock(:laughing, 6, [:runway_d, :jetty, :dunes]),
    flock(:kittiwake, 3, [:runway_f, :windsock, :jetty], at: :windsock),
    flock(:little, 2, [:runway_b, :clover, :jetty, :rocks], at: :clover),
  ]),
  morning("Dominoes", "Set the chain up first. Knock it over last.", [
    flock(:black_back, 11, [:runway_a, :radar, :rocks, :terminal], at: :radar),
    flock(:herring, 10, [:runway_b, :hangar, :radar]),
    flock(:iceland, 9, [:runway_c, :rocks, :radar], at: :rocks),
    flock(:common, 8, [:runway_f, :terminal, :hay], at: :terminal),
    flock(:laughing, 7, [:runway_e, :hangar, :jetty], at: :hangar),
    flock(:kittiwake, 6, [:runway_d, :jetty, :rocks], at: :jetty),
    flock(:little, 2, [:clover, :hay, :rocks], at: :hay),
  ]),
  morning("One step back", "It may have to get worse before it gets better.", [
    flock(:black_back, 12, [:runway_b, :rocks, :terminal], at: :rocks),
    flock(:herring, 11, [:runway_d, :tower, :rocks]),
    flock(:common, 7, [:runway_c, :hay, :jetty]),
    flock(:laughing, 6, [:runway_e, :hay, :jetty]),
    flock(:kittiwake, 4, [:runway_f, :rocks, :windsock, :jetty], at: :jetty),
    flock(:little, 2, [:runway_a, :hay, :tower, :rocks], at: :hay),
  ]),
  morning("Full house", "Gulls from end to end. Spend your one spare sortie well.", [
    flock(:black_back, 12, [:runway_c, :windsock, :dunes]),
    flock(:herring, 11, [:runway_f, :radar, :tower]),
    flock(:iceland, 10, [:runway_d, :windsock, :cafe]),
    flock(:common, 8, [:runway_e, :radar, :tower]),
    flock(:laughing, 7, [:runway_a, :dunes, :terminal, :radar]),
    flock(:kittiwake, 3, [:hay, :tower, :dunes, :windsock], at: :tower),
    flock(:little, 2, [:runway_b, :windsock, :tower]),
  ]),
  morning("Crosswind", "Three different flocks have their eye on Runway D.", [
    flock(:black_back, 12, [:runway_c, :jetty, :hangar]),
    flock(:herring, 10, [:terminal, :jetty, :runway_d, :rocks], at: :jetty),
    flock(:iceland, 9, [:runway_f, :jetty, :windsock, :runway_d], at: :runway_d),
    flock(:common, 7, [:dunes, :runway_d, :windsock, :radar], at: :windsock),
    flock(:laughing, 6, [:runway_a, :rocks, :tower], at: :rocks),
    flock(:kittiwake, 5, [:runway_b, :tower, :rocks, :jetty], at: :tower),
    flock(:little, 4, [:cafe, :radar, :hangar, :jetty], at: :radar),
  ]),
  morning("Stalemate", "Equals block each other all over the field. Find the loose thread.", [
    flock(:black_back, 11, [:runway_a, :radar, :jetty]),
    flock(:herring, 10, [:runway_b, :terminal, :dunes], at: :terminal),
    flock(:iceland, 10, [:runway_c, :radar, :jetty, :terminal], at: :radar),
    flock(:common, 8, [:runway_d, :hangar, :tower, :terminal]),
    flock(:laughing, 8, [:clover, :terminal, :hangar, :tower], at: :hangar),
    flock(:kittiwake, 3, [:runway_e, :terminal, :hangar]),
    flock(:little, 2, [:runway_f, :tower, :jetty, :terminal], at: :tower),
  ]),
  morning("The last straw", "Seven flocks have settled nicely. The eighth has other ideas.", [
    flock(:black_back, 12, [:cafe, :radar, :hay, :tower], at: :radar),
    flock(:herring, 10, [:runway_b, :hangar, :jetty]),
    flock(:iceland, 8, [:runway_d, :jetty, :dunes], at: :jetty),
    flock(:common, 7, [:runway_f, :hangar, :radar, :hay], at: :hangar),
    flock(:laughing, 5, [:windsock, :dunes, :tower], at: :dunes),
    flock(:ring_bill, 4, [:runway_a, :hay, :radar], at: :hay),
    flock(:kittiwake, 3, [:runway_c, :tower, :rocks], at: :tower),
    flock(:little, 2, [:runway_e, :rocks, :radar, :hangar], at: :rocks),
  ]),
  morning("The air show", "Everyone is watching, and every gull on the coast has come.", [
    flock(:black_back, 12, [:runway_e, :radar, :dunes]),
    flock(:herring, 11, [:runway_b, :rocks, :tower]),
    flock(:iceland, 10, [:clover, :hangar, :rocks, :hay], at: :rocks),
    flock(:common, 9, [:runway_d, :cafe, :hay], at: :cafe),
    flock(:laughing, 8, [:runway_c, :hay, :cafe, :rocks]),
    flock(:ring_bill, 7, [:jetty, :hay, :radar, :runway_a], at: :hay),
    flock(:kittiwake, 4, [:runway_f, :runway_a, :cafe], at: :runway_a),
    flock(:little, 2, [:terminal, :hay, :runway_a, :tower], at: :tower),
  ]),
]
