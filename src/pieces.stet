// Cuts a rectangle into convex pieces, so that none of some edges passes through any piece.

import ./geometry { Point, Rect, Segment }

// A convex polygon.
pub data Piece { corners: List<Point> }

// The part of an edge that's in a piece, and the line of the whole edge.
pub data Crossing { part: Segment, line: Line }

pub fn Piece.middle(self) -> Point {
  var sum = Point.zero()
  for corner in @corners { sum += corner }
  sum / F64(@corners.size)
}

// Each cut follows the whole line that its edge lies on. A corner that's within `tolerance` of a
// line counts as on it. Otherwise rounding would let each copy of an edge split the last one's
// shavings again, and their number could double each time.
pub fn cut(rect: Rect, edges: [Segment], tolerance: F64) -> List<Piece> {
  var pieces: List<Piece> = [Piece { corners: rect.corners() }]
  for edge in edges {
    line = Line.of(edge, tolerance) else continue
    var others = List<Piece>()
    for edit piece in pieces {
      if piece.straddles(line) { others.push(piece.split_off(line)) }
    }

    pieces.append(others)
  }

  pieces
}

// `along` has a length of 1.
pub data Line { through: Point, along: Point, tolerance: F64 }

// Returns none if the edge is a dot. It's the very same line whichever way the edge runs.
pub fn Line.of(edge: Segment, tolerance: F64) -> Line? {
  is_forward = (edge.from.x, edge.from.y) < (edge.to.x, edge.to.y)
  (start, end) = if is_forward { (edge.from, edge.to) } else { (edge.to, edge.from) }
  Line { through: start, along: try (end - start).normalize(), tolerance }
}

// Returns how far a point is to the left of the line, which is negative if it's to the right.
pub fn Line.side(self, point: Point) -> F64 {
  side = @along.cross(point - @through)
  if side.abs() <= @tolerance { 0.0 } else { side }
}

// Returns how far along the line a point is.
fn Line.position(self, point: Point) -> F64 { @along.dot(point - @through) }

// Moves a point that's on the line to the nearer of two positions, unless it's between them.
fn Line.confine(self, point: Point, low: F64, high: F64) -> Point {
  if @position(point) < low { return @through + @along * low }
  if @position(point) > high { @through + @along * high } else { point }
}

pub fn Piece.straddles(self, line: Line) -> Bool {
  @corners.any(corner => line.side(corner) < 0.0)
    and @corners.any(corner => line.side(corner) > 0.0)
}

// Returns the part of an edge that's in the piece, if there's any. `line` is the edge's own.
pub fn Piece.part_of(self, edge: Segment, line: Line) -> Segment? {
  var enters = F64.infinity(), leaves = -F64.infinity()
  for i, corner in @corners {
    next = @corners[(i + 1) % @corners.size]
    (here, there) = (line.side(corner), line.side(next))
    if here == there or min(here, there) > 0.0 or max(here, there) < 0.0 { continue }
    position = line.position(corner.mix(next, here / (here - there)))
    (enters, leaves) = (min(enters, position), max(leaves, position))
  }

  (from, to) = (line.position(edge.from), line.position(edge.to))
  if enters >= max(from, to) or leaves <= min(from, to) { return none }
  Segment {
    from: line.confine(edge.from, enters, leaves),
    to: line.confine(edge.to, enters, leaves),
  }
}

// Keeps the part that's to the left of a line, and returns the part to the right.
pub fn Piece.split_off(edit self, line: Line) -> Piece {
  sides = @corners.map(corner => line.side(corner))
  var left = List<Point>(), right = List<Point>()
  for i, corner in @corners {
    if sides[i] >= 0.0 { left.push(corner) }
    if sides[i] <= 0.0 { right.push(corner) }
    next = (i + 1) % @corners.size
    if sides[i] < 0.0 < sides[next] or sides[next] < 0.0 < sides[i] {
      crossing = corner.mix(@corners[next], sides[i] / (sides[i] - sides[next]))
      left.push(crossing)
      right.push(crossing)
    }
  }

  @corners = left
  Piece { corners: right }
}
