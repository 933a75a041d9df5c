// Decides whether a box is inside a shape with no rounding at all, by big integers.

import big { Integer }
import ./model { Point, Scene }

// Whether the filled box is inside the outline and the viewport, and touches none of their edges
// and no hole.
pub fn is_strictly_inside(scene: Scene, box: [Point]) -> Bool {
  corners = box.map(corner => exact(corner))
  var fences: List<List<Point>> = [scene.outline]
  if scene.view is some(view) { fences.push(view) }
  fences.all(ring => winding_if_apart(ring, corners) is some(turns) and turns % 2 != 0)
    and scene.holes.all(ring => winding_if_apart(ring, corners) == 0)
}

// Whether two filled rings have no point in common.
pub fn are_apart(one: [Point], other: [Point]) -> Bool {
  winding_if_apart(one, other.map(point => exact(point))) == 0
}

// Every float is a whole multiple of 2^-1074.
data ExactPoint { x: Integer, y: Integer }

fn exact(point: Point) -> ExactPoint { ExactPoint { x: scaled(point.x), y: scaled(point.y) } }

fn scaled(x: F64) -> Integer {
  (fraction, exponent) = x.frexp()
  digits = Integer.from_float(fraction.ldexp(53)) else panic("coordinates are finite")
  digits.shl(exponent + 1074)
}

// Returns how many times the ring goes around the box, or none if they touch.
fn winding_if_apart(points: [Point], box: [ExactPoint]) -> Int? {
  ring = points.map(point => exact(point))
  if winding(box, ring[0]) != 0 { return none }
  for i, a in ring {
    for k, c in box {
      if segments_meet(a, ring[(i + 1) % ring.size], c, box[(k + 1) % box.size]) { return none }
    }
  }

  winding(ring, box[0])
}

fn winding(ring: [ExactPoint], point: ExactPoint) -> Int {
  var turns = 0
  for i, a in ring {
    b = ring[(i + 1) % ring.size]
    (a_is_above, b_is_above) = (a.y.compare(point.y) > 0, b.y.compare(point.y) > 0)
    if b_is_above and not a_is_above and side(a, b, point) > 0 { turns += 1 }
    if a_is_above and not b_is_above and side(a, b, point) < 0 { turns -= 1 }
  }

  turns
}

fn segments_meet(a: ExactPoint, b: ExactPoint, c: ExactPoint, d: ExactPoint) -> Bool {
  ranges_meet(a.x, b.x, c.x, d.x)
    and ranges_meet(a.y, b.y, c.y, d.y)
    and side(a, b, c) * side(a, b, d) <= 0
    and side(c, d, a) * side(c, d, b) <= 0
}

fn ranges_meet(a: Integer, b: Integer, c: Integer, d: Integer) -> Bool {
  orders = [a.compare(c), a.compare(d), b.compare(c), b.compare(d)]
  not orders.all(order => order < 0) and not orders.all(order => order > 0)
}

fn side(a: ExactPoint, b: ExactPoint, point: ExactPoint) -> Int {
  b.x.sub(a.x).mul(point.y.sub(a.y)).sub(b.y.sub(a.y).mul(point.x.sub(a.x))).sign()
}
