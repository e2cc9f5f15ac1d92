// The arrows that forecast a chain.
import ../rules/airfield { Airfield, Hop }
import ../rules/places { Place }
import ./curves { Curve, arch, swoop }
import ./geometry { Point, point, spot }

const samples = 100

// Where an arrow ends in an empty place, from its middle. That's above the place's sign, and inside
// the runway's edge, with room for the head whichever way it points.
const touchdown = point(0, -10)

// Where an arrow may stop short of a flock, from its middle. The last is under the place's sign.
const upper_left = point(-40, -48)
const upper_right = point(40, -48)
const left = point(-80, -10)
const right = point(80, -10)
const below = point(0, 70)

// The stops that each place has room for. They're those of the five that pass the test "at any
// stop" in arrows.tests, where the arrow has to stay in the picture, with its head nearest its own
// place and clear of every sign and flock on a phone. Clover's and Hay's upper stops pass too, but
// are left out, since the runway's signs would hide the end of their shafts.
//
// If a place moves or a sign grows, give all five to that place and its neighbors, and take out
// each that the test refuses. Then look at those that are left on a phone.
table stops(place: Place) -> List<Point> {
  :runway_a                  => [upper_left, left, below]
  :runway_b or :runway_e     => [upper_right, below]
  :runway_c or :runway_f     => [upper_left, upper_right, below]
  :runway_d                  => [upper_left, below]
  :clover or :hay            => [left, right, below]
  :windsock or :radar        => [upper_left, upper_right, left, right]
  :dunes or :jetty or :rocks => [upper_left, upper_right, left, right]
  else                       => [upper_left, upper_right, left, right, below]
}

// Any shorter, and an arrow is little but a head.
const shortest_shaft = 60.0

// A head and a shaft touch if they're this close.
const clearance = 28.0

// An oval that roughly covers the largest flock. Its gulls stand up to 47 to either side of the
// middle (geometry.formation), and their bodies are above their feet, so it sits a little high.
// These are a fit to the drawing, and only decide where an arrow starts.
const gulls_reach = point(56, 34)
const gulls_rise = 4.0

// On a phone, a flock's badge reaches 22.5 with its outline (birds.stet), and this leaves a gap.
const badge_reach = 24.0

// Whether a point is far enough from a flock's middle to miss its gulls and its badge.
fn misses(at: Point, middle: Point) -> Bool {
  in_oval = point((at.x - middle.x) / gulls_reach.x, (at.y - middle.y + gulls_rise) / gulls_reach.y)
  in_oval.distance_to(point(0, 0)) > 1.0
    and at.distance_to(middle.plus(geometry.badge)) > badge_reach
}

// The points of a line, from where it's clear of the flock that's leaving.
fn departure(line: Curve) -> List<Point> {
  List
    .filled_by(samples + 1, i => line.at(F64(i) / F64(samples)))
    .filter(at => misses(at, line.from))
}

// The line of a hop. One to a held place stops on the side that the flock would come in from,
// unless another stop keeps its head from under the `later` arrows' points, or saves it from being
// a stub.
fn shaft(hop: Hop, is_to_empty_place: Bool, later: [Point]) -> List<Point> {
  (from, middle) = (spot(hop.from), spot(hop.to))
  if is_to_empty_place { return departure(arch(from, middle.plus(touchdown))) }
  way_in = arch(from, middle).descent
  lines = stops(hop.to).map(offset => departure(swoop(from, middle.plus(offset), middle)))
  lines.min_by(line => {
    tip = line[line.size - 1]
    is_covered = later.any(at => at.distance_to(tip) < clearance)
    is_stub = line.all(at => at.distance_to(tip) < shortest_shaft)
    (is_covered, is_stub, tip.distance_to(way_in))
  }) else panic("the place has no stop")
}

// The line of each hop. A later arrow is drawn over an earlier one, so it's placed first.
pub fn shafts(field: Airfield, chain: [Hop]) -> List<List<Point>> {
  var lines = List<List<Point>>(), later = List<Point>()
  for hop in reverse chain {
    line = shaft(hop, field.flock_at(hop.to) is none, later)
    later.extend(line)
    lines.insert(0, line)
  }

  lines
}

pub view Arrow(points: [Point], color: Literal) {
  live path = "M" + points.map(at => at.svg()).join("L")
  live tip = points[points.size - 1]
  live heading = points[points.size - 2].degrees_to(@tip)

  <g class="arrow" style.--flock={color}>
    <path class="edge" d={@path}/>
    <path class="dashes" d={@path}/>
    <path
      class="head"
      d="M-14-11L9 0l-23 11 5-11z"
      transform="{@tip.translation()} rotate({@heading})"
    />
  </g>
}
