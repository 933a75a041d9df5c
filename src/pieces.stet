// Cuts a rectangle into convex pieces, so that none of some edges passes through any piece.

import ./geometry { Point, Rect, Segment }

// A convex polygon.
pub data Piece { corners: List<Point> }

pub fn Piece.middle(self) -> Point {
  var sum = Point.zero()
  for corner in @corners { sum += corner }
  sum / F64(@corners.size)
}

// Each cut follows the whole line that its edge lies on.
pub fn cut(rect: Rect, edges: [Segment]) -> List<Piece> {
  var pieces: List<Piece> = [Piece { corners: rect.corners() }]
  for edge in edges {
    along = (edge.to - edge.from).normalize() else continue
    pieces = pieces.flat_map(piece => piece.split(edge.from, along))
  }

  pieces
}

// Returns the parts on each side of a line, or just this piece if the line misses it.
fn Piece.split(self, on_line: Point, along: Point) -> List<Piece> {
  sides = @corners.map(corner => along.cross(corner - on_line))
  if sides.all(side => side >= 0.0) or sides.all(side => side <= 0.0) { return [self] }

  var left = List<Point>(), right = List<Point>()
  for i, corner in @corners {
    if sides[i] >= 0.0 { left.push(corner) }
    if sides[i] <= 0.0 { right.push(corner) }
    next = (i + 1) % @corners.size
    if sides[i] < 0.0 < sides[next] or sides[next] < 0.0 < sides[i] {
      crossing = corner.mix(@corners[next], sides[i] / (sides[i] - sides[next]))
      left.push(crossing)
      right.push(crossing)
    }
  }

  [Piece { corners: left }, Piece { corners: right }]
}
