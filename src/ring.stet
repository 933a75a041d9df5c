// A closed ring, and the open stretches that one can be cut into.

import ./geometry { Point, Rect }
import ./polyline { Polyline }

// The edges end where they began.
pub type Ring { pub readonly edges: Polyline, pub readonly bounds: Rect }

// A run of a ring's edges, which fills nothing. Its ring's bounds say how much rounding to allow
// for.
pub data Stretch { edges: Polyline, ring_bounds: Rect }

pub fn Ring.new(points: [Point]) -> Ring {
  require points.size > 0

  bounds = Rect.around(points)
  Ring { edges: Polyline.new(points + [points[0]], bounds), bounds }
}

// Returns the points that the ring was made from.
pub fn Ring.corners(self) -> [Point] { @edges.points[..@edges.points.size - 1] }

// Returns how many times the ring goes counterclockwise around a point. A point on the ring, or
// within a rounding error of it, may count as being on either side.
pub fn Ring.winding(self, point: Point) -> Int { @edges.ray_crossings(point) }

// Cuts the ring into stretches that stray no more than `most_spread` from their chords.
pub fn Ring.stretches(self, most_spread: F64) -> List<Stretch> {
  var stretches = List<Stretch>()
  for edges in take @edges.stretches(most_spread) {
    stretches.push(Stretch { edges, ring_bounds: @bounds })
  }

  stretches
}
