// A slow, plain account of clearance, written from the spec. It calls none of the package's code.

import math { pi }
import vectors { Vec2, vec2 }

pub type Point = Vec2<F64>

// A shape, the corners of the viewport if there is one, and what's taken if it's on a map.
pub data Scene {
  outline: List<Point>,
  holes: List<List<Point>> = [],
  view: List<Point>? = none,
  taken: List<List<Point>> = [],
  spacing: F64 = 0.0,
}

// Returns the distance from a box to the nearest thing that it mustn't touch, or 0 if it isn't
// wholly inside the shape and the viewport. What's taken counts as nearer by the spacing.
pub fn Scene.clearance(self, box: [Point]) -> F64 {
  if winding(@outline, box[0]) % 2 == 0 { return 0.0 }
  var least = box_to_ring(box, @outline)
  for hole in @holes {
    if winding(hole, box[0]) != 0 { return 0.0 }
    least = min(least, box_to_ring(box, hole))
  }

  if @view is some(view) {
    if winding(view, box[0]) == 0 { return 0.0 }
    least = min(least, box_to_ring(box, view))
  }

  for thing in @taken { least = min(least, between_solids(box, thing) - @spacing) }
  max(least, 0.0)
}

// Returns the most clearance that can be found for a box by trying a grid over the test scenes, and
// climbing from `hint` and from the best points of the grid. The true best is at least this.
pub fn Scene.best_found(self, width: F64, height: F64, degrees: F64, hint: Point) -> F64 {
  box = box_corners(vec2(0.0, 0.0), width, height, degrees)
  grid = List.filled_by(225, i => vec2(F64(i % 15 - 7), F64(i / 15 - 7)) * 5.0)
  ranked = grid.map(center => (@clearance_at(box, center), center)).sorted_by(spot => -spot.0)
  max(@climb(box, hint), max(@climb(box, ranked[0].1), @climb(box, ranked[2].1)))
}

// Returns the longer side of the part of the outline's bounds that's in the viewport.
pub fn Scene.longer_visible_side(self) -> F64 {
  view = @view else @outline
  max(
    overlap(@outline.map(point => point.x), view.map(point => point.x)),
    overlap(@outline.map(point => point.y), view.map(point => point.y)),
  )
}

// Returns the length of the range that both lists span.
fn overlap(these: [F64], those: [F64]) -> F64 {
  (a, b) = (these.sorted(), those.sorted())
  min(a[a.size - 1], b[b.size - 1]) - max(a[0], b[0])
}

fn Scene.climb(self, box: [Point], start: Point) -> F64 {
  var center = start, best = @clearance_at(box, start), step = 4.0
  for i in 0..150 {
    // Turning by the golden angle tries a new direction each time.
    next = center + vec2((F64(i) * 2.4).cos(), (F64(i) * 2.4).sin()) * step
    clearance = @clearance_at(box, next)
    if clearance > best { (center, best) = (next, clearance) } else { step *= 0.92 }
  }

  best
}

fn Scene.clearance_at(self, box: [Point], center: Point) -> F64 {
  @clearance(box.map(corner => corner + center))
}

pub fn box_corners(center: Point, width: F64, height: F64, degrees: F64) -> List<Point> {
  sin = (degrees * pi / 180.0).sin()
  cos = (degrees * pi / 180.0).cos()
  [(-0.5, -0.5), (0.5, -0.5), (0.5, 0.5), (-0.5, 0.5)].map(((across, up)) => {
    x = across * width
    y = up * height
    vec2(center.x + x * cos - y * sin, center.y + x * sin + y * cos)
  })
}

pub fn box_to_ring(box: [Point], ring: [Point]) -> F64 {
  var least = F64.infinity()
  for i, a in ring {
    least = min(least, box_to_segment(box, a, ring[(i + 1) % ring.size]))
  }

  least
}

// Returns the distance between two filled rings, which is 0 if they meet or one is in the other.
pub fn between_solids(one: [Point], other: [Point]) -> F64 {
  if one.is_empty() or other.is_empty() { return F64.infinity() }
  if winding(one, other[0]) != 0 or winding(other, one[0]) != 0 { return 0.0 }
  var least = F64.infinity()
  for i, a in one {
    b = one[(i + 1) % one.size]
    for k, c in other {
      least = min(least, segment_to_segment(a, b, c, other[(k + 1) % other.size]))
    }
  }

  least
}

// Returns the distance from a filled box to the segment from a to b, which is 0 if they meet.
pub fn box_to_segment(box: [Point], a: Point, b: Point) -> F64 {
  if winding(box, a) != 0 { return 0.0 }
  var least = F64.infinity()
  for i, corner in box {
    least = min(least, segment_to_segment(corner, box[(i + 1) % 4], a, b))
  }

  least
}

// Returns how many times a ring goes around a point.
pub fn winding(ring: [Point], point: Point) -> Int {
  var turns = 0
  for i, a in ring {
    b = ring[(i + 1) % ring.size]
    if a.y <= point.y < b.y and side(a, b, point) > 0.0 { turns += 1 }
    if b.y <= point.y < a.y and side(a, b, point) < 0.0 { turns -= 1 }
  }

  turns
}

fn segment_to_segment(a: Point, b: Point, c: Point, d: Point) -> F64 {
  if straddles(a, b, c, d) and straddles(c, d, a, b) { return 0.0 }
  min(
    min(point_to_segment(a, c, d), point_to_segment(b, c, d)),
    min(point_to_segment(c, a, b), point_to_segment(d, a, b)),
  )
}

// Whether c and d are on opposite sides of the line through a and b. The test of their ranges keeps
// rounding from joining two segments that lie apart on one line.
fn straddles(a: Point, b: Point, c: Point, d: Point) -> Bool {
  side(a, b, c).sign() * side(a, b, d).sign() < 0.0
    and max(a.x, b.x) >= min(c.x, d.x)
    and max(a.y, b.y) >= min(c.y, d.y)
}

fn point_to_segment(point: Point, a: Point, b: Point) -> F64 {
  if (point - a).dot(b - a) <= 0.0 { return (point - a).length() }
  if (point - b).dot(a - b) <= 0.0 { return (point - b).length() }
  side(a, b, point).abs() / (b - a).length()
}

fn side(a: Point, b: Point, point: Point) -> F64 { (b - a).cross(point - a) }
