// The rectangle that a label covers, and how far it is from a segment.

import vectors { vec2 }
import ./geometry { Point, Rect, Segment, negligible_length }

// A turned rectangle that has no position yet. `half` is half of its width and height, and
// `baseline` is the unit vector along its width.
pub data Footprint { half: Point, baseline: Point }

pub fn Footprint.new(width: F64, height: F64, degrees: F64) -> Footprint {
  angle = degrees.floor_mod(360.0).to_radians()
  Footprint { half: vec2(width / 2.0, height / 2.0), baseline: vec2(angle.cos(), angle.sin()) }
}

pub fn Footprint.point() -> Footprint {
  Footprint { half: vec2(0.0, 0.0), baseline: vec2(1.0, 0.0) }
}

pub fn Footprint.line(length: F64, baseline: Point) -> Footprint {
  Footprint { half: vec2(length / 2.0, 0.0), baseline }
}

pub fn Footprint.covering(rect: Rect) -> Footprint {
  Footprint { half: rect.extent() * 0.5, baseline: vec2(1.0, 0.0) }
}

pub fn Footprint.inner_radius(self) -> F64 { min(@half.x, @half.y) }

// Returns how far the rectangle extends from its center along x and y.
pub fn Footprint.reach(self) -> Point {
  @baseline.abs() * @half.x + @baseline.perpendicular().abs() * @half.y
}

// Returns the corners in order around the rectangle.
pub fn Footprint.corners(self, center: Point) -> [Point; 4] {
  along = @baseline * @half.x
  across = @baseline.perpendicular() * @half.y
  [
    center - along - across,
    center + along - across,
    center + along + across,
    center - along + across,
  ]
}

// Returns the distance from the rectangle at `center` to the segment. If they overlap it's
// negative, and says how far the rectangle would have to move to get clear.
//
// The search relies on two facts about this, as a function of `center`: it's convex, and it changes
// no faster than `center` moves.
//
// Most of a search's time is spent here, and `inline` saves about a tenth of it.
pub inline fn Footprint.gap(self, center: Point, segment: Segment) -> F64 {
  from = @in_own_axes(segment.from - center)
  to = @in_own_axes(segment.to - center)

  // Three axes can separate the two: the rectangle's own, and the segment's normal.
  apart = from.min(to).max(-from.max(to)) - @half
  var separation = max(apart.x, apart.y)
  var normal = (to - from).perpendicular()
  if normal.dot(from) < 0.0 { normal = -normal }
  length = normal.length()
  if length > negligible_length {
    separation = max(separation, (normal.dot(from) - normal.abs().dot(@half)) / length)
  }

  if separation <= 0.0 { return separation }

  // The closest approach is at an end of the segment, or at the corner that faces it.
  corner = vec2(@half.x.copysign(normal.x), @half.y.copysign(normal.y))
  to_ends = min(@overhang(from).length_squared(), @overhang(to).length_squared()).sqrt()
  min(to_ends, Segment { from, to }.distance_to(corner))
}

// Returns how far `other` reaches from its center along this rectangle's two axes.
pub fn Footprint.reach_of(self, other: Footprint) -> Point {
  Footprint { ..other, baseline: @in_own_axes(other.baseline) }.reach()
}

// Returns how far apart two rectangles are along whichever of this one's axes separates them more,
// if their centers differ by `offset`.
pub fn Footprint.separation(self, other: Footprint, offset: Point) -> F64 {
  apart = @in_own_axes(offset).abs() - @half - @reach_of(other)
  max(apart.x, apart.y)
}

pub fn Footprint.in_own_axes(self, offset: Point) -> Point {
  vec2(@baseline.dot(offset), @baseline.cross(offset))
}

// Returns how far beyond the rectangle a point lies, along each of the rectangle's axes.
fn Footprint.overhang(self, point: Point) -> Point { (point.abs() - @half).max(vec2(0.0, 0.0)) }
