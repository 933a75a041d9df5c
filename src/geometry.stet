// Points, segments and upright rectangles.

import vectors { Vec2, vec2 }

pub type Point = Vec2<F64>

// A length below this counts as zero, since its square would underflow.
pub const negligible_length = 1e-150

pub data Segment { from: Point, to: Point }

pub fn Segment.distance_to(self, point: Point) -> F64 {
  along = @to - @from
  offset = point - @from
  projection = offset.dot(along)
  length_squared = along.length_squared()
  if projection <= 0.0 { return offset.length() }
  if projection >= length_squared { return (point - @to).length() }
  (offset - along * (projection / length_squared)).length()
}

// Returns 1 if the segment crosses the ray from `point` along +x while going toward +y, -1 if it
// crosses going the other way, and otherwise 0. Over a ring, these add up to the winding number.
pub fn Segment.ray_crossing(self, point: Point) -> Int {
  claim -1 <= result <= 1

  if (@from.y <= point.y) == (@to.y <= point.y) { return 0 }
  x = @from.x + (point.y - @from.y) / (@to.y - @from.y) * (@to.x - @from.x)
  if x <= point.x { 0 } else if @from.y < @to.y { 1 } else { -1 }
}

// Returns the fraction of the way along this segment at which the other's line crosses it.
pub fn Segment.cut_by(self, other: Segment) -> F64? {
  along = other.to - other.from
  start = along.cross(@from - other.from)
  end = along.cross(@to - other.from)
  if start < 0.0 < end or end < 0.0 < start { start / (start - end) } else { none }
}

// A rectangle whose sides are parallel to the axes.
pub data Rect { min: Point, max: Point }

// Returns the smallest rectangle that holds the points.
pub fn Rect.around(points: [Point]) -> Rect {
  require points.size > 0

  claim if points.all(point => not point.x.is_nan() and not point.y.is_nan()) {
    every point in points { result.contains(point) }
  }

  var bounds = Rect { min: points[0], max: points[0] }
  for point in points { bounds = bounds.union(Rect { min: point, max: point }) }
  bounds
}

pub fn Rect.union(self, other: Rect) -> Rect {
  Rect { min: @min.min(other.min), max: @max.max(other.max) }
}

// If the two don't meet, the result is inside out, and has no area.
pub fn Rect.intersection(self, other: Rect) -> Rect {
  Rect { min: @min.max(other.min), max: @max.min(other.max) }
}

pub fn Rect.has_area(self) -> Bool { @min.x < @max.x and @min.y < @max.y }

pub fn Rect.meets(self, other: Rect) -> Bool {
  @min.x <= other.max.x
    and other.min.x <= @max.x
    and @min.y <= other.max.y
    and other.min.y <= @max.y
}

pub fn Rect.contains(self, point: Point) -> Bool {
  @min.x <= point.x <= @max.x and @min.y <= point.y <= @max.y
}

pub fn Rect.center(self) -> Point { (@min + @max) * 0.5 }

pub fn Rect.extent(self) -> Point { @max - @min }

pub fn Rect.radius(self) -> F64 { @extent().length() / 2.0 }

pub fn Rect.is_wide(self) -> Bool { @extent().x >= @extent().y }

// Halves the rectangle across its longer side.
pub fn Rect.halves(self) -> (Rect, Rect) {
  claim every point: Point {
    if @contains(point) and not @center().x.is_nan() and not @center().y.is_nan() {
      result.0.contains(point) or result.1.contains(point)
    }
  }

  middle = @center()
  if @is_wide() {
    (Rect { ..self, max: vec2(middle.x, @max.y) }, Rect { ..self, min: vec2(middle.x, @min.y) })
  } else {
    (Rect { ..self, max: vec2(@max.x, middle.y) }, Rect { ..self, min: vec2(@min.x, middle.y) })
  }
}

// Returns the corners in order around the rectangle, starting from `min`.
pub fn Rect.corners(self) -> [Point; 4] { [@min, vec2(@max.x, @min.y), @max, vec2(@min.x, @max.y)] }
