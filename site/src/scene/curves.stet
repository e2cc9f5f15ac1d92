// The lines that birds fly along.
import ./geometry { Point, point }

// A cubic Bézier curve.
pub data Curve { from: Point, climb: Point, descent: Point, to: Point }

pub fn Curve.at(self, share: F64) -> Point {
  a = @from.toward(@climb, share)
  b = @climb.toward(@descent, share)
  c = @descent.toward(@to, share)
  a.toward(b, share).toward(b.toward(c, share), share)
}

// A curve stays between its four points, so keeping those in the picture keeps all of it there.
fn framed(from: Point, climb: Point, descent: Point, to: Point) -> Curve {
  Curve { from, climb: climb.in_frame(), descent: descent.in_frame(), to }
}

// An arch between two points, or a loop if they're the same one.
pub fn arch(from: Point, to: Point) -> Curve {
  distance = from.distance_to(to)
  if distance < 1.0 {
    return framed(from, from.plus(point(210, -190)), to.plus(point(-210, -190)), to)
  }

  // Eastward flights arch higher, so that two flocks that swap places don't share a line.
  bow = if to.x >= from.x { 0.1 + 70.0 / distance } else { -0.04 - 45.0 / distance }
  lift = point((to.y - from.y) * bow, (from.x - to.x) * bow)
  framed(from, from.toward(to, 0.2).plus(lift), from.toward(to, 0.8).plus(lift), to)
}

// An arch that stops beside `target`, and is heading straight for it by then. If that's where it
// started, it loops round from the other side.
pub fn swoop(from: Point, stop: Point, target: Point) -> Curve {
  if from.distance_to(target) < 1.0 {
    climb = from.plus(point(if stop.x < from.x { 210 } else { -210 }, -190))
    return framed(from, climb, target.toward(stop, 3.0), stop)
  }

  framed(from, arch(from, stop).climb, target.toward(stop, 2.0), stop)
}
