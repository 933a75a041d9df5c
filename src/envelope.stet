// A turned rectangle around some points, which lets a query skip all of them at once. Unlike an
// upright one, it stays close around long edges that lie side by side at any angle.

import vectors { vec2 }
import ./footprint { Footprint }
import ./geometry { Point, negligible_length }

// An envelope is made larger by this fraction of its largest coordinate. So whatever the rounding,
// a point that's found to be outside it is well clear of any segment between its points.
const padding = 1e-14

pub data Envelope { center: Point, box: Footprint }

// Returns an envelope for a path. If the path runs to and fro, then the way from its start to its
// farthest point is close to the way that it runs.
pub fn Envelope.of_path(points: [Point]) -> Envelope {
  require points.size > 0

  start = points[0]
  farthest = points.max_by(point => (point - start).length_squared()) else start
  Envelope.around(points, farthest - start)
}

// Returns an envelope around some others. It may be turned as the longest of them is.
pub fn Envelope.of_parts(parts: [Envelope]) -> Envelope {
  require parts.size > 0

  var corners = List<Point>()
  for part in parts { corners.extend(part.box.corners(part.center)) }
  longest = parts.max_by(part => part.box.half.max_abs_component()) else parts[0]
  Envelope.around(corners, longest.box.baseline)
}

// Returns an envelope that's either upright or turned to lie along `direction`, whichever is
// smaller.
fn Envelope.around(points: [Point], direction: Point) -> Envelope {
  require points.size > 0

  upright = Envelope.along(points, vec2(1.0, 0.0))
  length = direction.length()
  if not (length > negligible_length) { return upright }
  turned = Envelope.along(points, direction / length)
  if turned.area() < upright.area() { turned } else { upright }
}

fn Envelope.along(points: [Point], baseline: Point) -> Envelope {
  require points.size > 0

  var low = Point.zero(), high = Point.zero()
  for point in points {
    offset = point - points[0]
    turned = vec2(baseline.dot(offset), baseline.cross(offset))
    (low, high) = (low.min(turned), high.max(turned))
  }

  (middle, half) = ((low + high) * 0.5, (high - low) * 0.5)
  center = points[0] + middle.rotate(baseline)
  slack = (center.max_abs_component() + half.x + half.y) * padding
  Envelope { center, box: Footprint { half: half + vec2(slack, slack), baseline } }
}

fn Envelope.area(self) -> F64 { 4.0 * @box.half.x * @box.half.y }

// How well an envelope stands in for a ring. A hollow ring fills little of it, and a coiled one
// goes around in it many times.
pub type Fit = snug | hollow | coiled

pub fn Envelope.fit(self, ring: [Point]) -> Fit {
  if ring.size < 3 { return :snug }

  // A line from the center that follows the ring sweeps out what the ring fills, if its way back
  // is taken off.
  var filled = 0.0, swept = 0.0, from = ring[ring.size - 1]
  for to in ring {
    triangle = (from - @center).cross(to - @center) / 2.0
    filled += triangle
    swept += triangle.abs()
    from = to
  }

  if swept > @area() * 2.0 { return :coiled }
  if filled.abs() < @area() / 4.0 { :hollow } else { :snug }
}

pub fn Envelope.contains(self, point: Point) -> Bool {
  offset = @box.in_own_axes(point - @center).abs()
  offset.x <= @box.half.x and offset.y <= @box.half.y
}

// Returns a lower limit on the gap from a box at `center` to any segment in the envelope, which is
// how far apart the two rectangles are along the axis of either that separates them most.
pub fn Envelope.least_gap(self, box: Footprint, center: Point) -> F64 {
  offset = @center - center
  max(@box.separation(box, offset), box.separation(@box, offset))
}

pub fn Envelope.may_be_within(self, distance: F64, other: Envelope) -> Bool {
  not (@least_gap(other.box, other.center) > distance)
}
