// The arrows that forecast a chain.
import ../rules/airfield { Hop }
import ../rules/places { Place }
import ./curves { arch }
import ./geometry { Point, point, spot }

const samples = 100

// On a phone, map.css draws the signs this much larger.
const largest_lettering = 1.5

// Whether a point is far enough from a flock's middle to miss its gulls and its badge.
fn misses(at: Point, middle: Point) -> Bool {
  point((at.x - middle.x) / 56.0, (at.y - middle.y + 4.0) / 34.0).distance_to(point(0, 0)) > 1.0
    and at.distance_to(middle.plus(geometry.badge)) > 24.0
}

// Whether a place's sign would hide an arrow's head at this point.
fn is_under_sign(at: Point, place: Place) -> Bool {
  (middle, reach) = (spot(place).plus(geometry.sign), geometry.sign_reach(place))
  (at.x - middle.x).abs() < largest_lettering * reach.x
    and (at.y - middle.y).abs() < largest_lettering * reach.y + 4.0
}

// The line of a hop, without the ends that would cover a flock or go under a sign.
fn shaft(hop: Hop) -> List<Point> {
  line = arch(spot(hop.from), spot(hop.to))
  List
    .filled_by(samples, i => line.at(F64(i) / F64(samples)))
    .filter(at => misses(at, line.from) and misses(at, line.to) and not is_under_sign(at, hop.to))
}

pub view Arrow(hop: Hop, color: Literal) {
  live points = shaft(hop)
  live path = "M" + @points.map(at => at.svg()).join("L")
  live tip = @points[@points.size - 1]
  live heading = @points[@points.size - 2].degrees_to(@tip)

  <g class="arrow" style.--flock={color}>
    <path class="edge" d={@path}/>
    <path class="dashes" d={@path}/>
    <path
      class="head"
      d="M-14-11L9 0l-23 11 5-11z"
      transform="{@tip.translation()} rotate({@heading})"
    />
  </g>
}
