// The arrows that forecast a chain.
import ../rules/airfield { Hop }
import ../rules/places { Place }
import ./curves { arch }
import ./geometry { Point, point, spot }

const samples = 100

// On a phone, map.css draws the signs this much larger.
const largest_lettering = 1.5

// Where an arrow ends in an empty runway place, from its middle. That's between the runway's edge
// and the place's sign, with room for the head whichever way it points.
const touchdown = point(0, -10)

// Whether a point is far enough from a flock's middle to miss its gulls and its badge.
fn misses(at: Point, middle: Point) -> Bool {
  point((at.x - middle.x) / 56.0, (at.y - middle.y + 4.0) / 34.0).distance_to(point(0, 0)) > 1.0
    and at.distance_to(middle.plus(geometry.badge)) > 24.0
}

// Whether a place's sign would hide an arrow's head at this point.
fn is_under_sign(at: Point, place: Place) -> Bool {
  (middle, reach) = (spot(place).plus(geometry.sign), geometry.sign_reach(place))
  (at.x - middle.x).abs() < largest_lettering * reach.x
    and (at.y - middle.y).abs() < largest_lettering * reach.y + 4.0
}

// The points of an arch, from where it's clear of the flock that's leaving.
fn departure(from: Place, to: Point) -> List<Point> {
  line = arch(spot(from), to)
  List.filled_by(samples, i => line.at(F64(i) / F64(samples))).filter(at => misses(at, line.from))
}

// The line of a hop, without the ends that would cover a flock or go under a sign. Stopping short
// of an empty runway place could leave it on the grass, so there it goes all the way.
fn shaft(hop: Hop, is_to_empty_place: Bool) -> List<Point> {
  middle = spot(hop.to)
  if is_to_empty_place and hop.to.is_runway() { return departure(hop.from, middle.plus(touchdown)) }
  departure(hop.from, middle).filter(at => misses(at, middle) and not is_under_sign(at, hop.to))
}

pub view Arrow(hop: Hop, is_to_empty_place: Bool, color: Literal) {
  live points = shaft(hop, is_to_empty_place)
  live path = "M" + @points.map(at => at.svg()).join("L")
  live tip = @points[@points.size - 1]
  live heading = @points[@points.size - 2].degrees_to(@tip)

  <g class="arrow" style.--flock={color}>
    <path class="edge" d={@path}/>
    <path class="dashes" d={@path}/>
    <path
      class="head"
      d="M-14-11L9 0l-23 11 5-11z"
      transform="{@tip.translation()} rotate({@heading})"
    />
  </g>
}
