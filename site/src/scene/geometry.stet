// Where things are in the picture.
import math { tau }
import ../rules/flocks { GullCount }
import ../rules/places { Place }

pub const width = 1000.0
pub const height = 720.0

pub data Point { x: F64, y: F64 }

pub fn point(x: F64, y: F64) -> Point { Point { x, y } }

pub fn Point.plus(self, other: Point) -> Point { point(@x + other.x, @y + other.y) }

pub fn Point.toward(self, other: Point, share: F64) -> Point {
  point(@x + (other.x - @x) * share, @y + (other.y - @y) * share)
}

pub fn Point.distance_to(self, other: Point) -> F64 { (other.x - @x).hypot(other.y - @y) }

pub fn Point.degrees_to(self, other: Point) -> F64 {
  (other.y - @y).atan2(other.x - @x) * 360.0 / tau
}

pub fn Point.in_frame(self) -> Point { point(@x.clamp(0.0, width), @y.clamp(0.0, height)) }

pub fn Point.svg(self) -> Text { "{@x.to_fixed(1)} {@y.to_fixed(1)}" }

pub fn Point.translation(self) -> Text { "translate({@svg()})" }

pub const falconer = point(110, 556)
pub const glove = falconer.plus(point(38, -66))
pub const plane = point(105, 424)

// The runway crosses the whole picture, between these lines.
pub const runway_top = 368.0
pub const runway_bottom = 460.0

// How far the ground that a flock stands on reaches from its middle.
pub const reach = point(60, 20)

// The middle of the ground that a flock stands on.
pub table spot(place: Place) -> Point {
  :runway_a => point(270, 410)
  :runway_b => point(400, 410)
  :runway_c => point(530, 410)
  :runway_d => point(660, 410)
  :runway_e => point(790, 410)
  :runway_f => point(920, 410)
  :hangar   => point(140, 158)
  :tower    => point(380, 98)
  :terminal => point(605, 168)
  :cafe     => point(870, 176)
  :windsock => point(335, 306)
  :radar    => point(725, 306)
  :clover   => point(335, 530)
  :hay      => point(725, 530)
  :dunes    => point(170, 642)
  :jetty    => point(520, 658)
  :rocks    => point(860, 652)
}

// No two places share any ground.
claim every one: Place {
  every other: Place {
    one == other
      or (spot(one).x - spot(other).x).abs() > 2.0 * reach.x
      or (spot(one).y - spot(other).y).abs() > 2.0 * reach.y
  }
}

// A place's ground is wholly on the runway if the rules count it so, and otherwise wholly off it.
claim every place: Place {
  if place.is_runway() {
    runway_top + reach.y <= spot(place).y <= runway_bottom - reach.y
  } else {
    spot(place).y < runway_top - reach.y or spot(place).y > runway_bottom + reach.y
  }
}

// None of it is out of the picture.
claim every place: Place {
  reach.x <= spot(place).x <= width - reach.x and reach.y <= spot(place).y <= height - reach.y
}

// Where a flock's size is shown, from its middle.
pub const badge = point(0, -46)

// Where a place's sign is, from its middle, and how far the sign reaches from there.
pub const sign = point(0, 32)

pub fn sign_reach(place: Place) -> Point { point(10.0 + 4.0 * F64(place.label.char_count()), 10) }

// Where each gull stands in its flock. The middle fills up first, so a small flock stays together.
const stands: List<Point> = [
  point(-10, 1), point(13, 3), point(2, -9), point(0, 13), point(-23, -8), point(26, -7),
  point(-24, 12), point(24, 13), point(-34, 2), point(37, 3), point(-45, -5), point(47, -4),
]

// The stands of a flock, from back to front, which is the order to draw them in.
pub fn formation(size: GullCount) -> List<Point> {
  // No gull goes missing from the picture.
  claim result.size == size

  // Nor does one stand off its flock's ground.
  claim every stand in result { stand.x.abs() <= reach.x and stand.y.abs() <= reach.y }
  claim never panics

  var taken: List<Point> = stands[..size]
  taken.sort_with((a, b) => a.y < b.y)
  taken
}
