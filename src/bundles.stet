// Counts edges as a search sees them. Edges that run together across a cell are one bundle, since
// splitting the cell would only give more cells that have them all.

import ./geometry { Point, Rect, Segment }

// Two edges run together if their lines stay within this fraction of the cell's radius.
const closeness = 1.0 / 64.0

// `direction` has a length of 1, and `offset` is the signed distance from the cell's center.
data Line { direction: Point, offset: F64 }

// Whether the edges make more than `most` bundles in the cell.
pub fn exceed(edges: [Segment], cell: Rect, most: Size) -> Bool {
  if edges.size <= most { return false }
  radius = cell.radius()
  var lines = List<Line>(), short_edges = 0
  for edge in edges {
    // Short edges may lie end to end, where splitting does part them, so each one counts.
    along = edge.to - edge.from
    if along.length() > radius and along.normalize() is some(direction) {
      line = Line { direction, offset: direction.cross(edge.from - cell.center()) }
      if not lines.any(other => line.runs_with(other, radius)) { lines.push(line) }
    } else {
      short_edges += 1
    }

    if lines.size > most - short_edges { return true }
  }

  false
}

fn Line.runs_with(self, other: Line, radius: F64) -> Bool {
  other_offset = if @direction.dot(other.direction) < 0.0 { -other.offset } else { other.offset }
  drift = @direction.cross(other.direction).abs() * radius
  (@offset - other_offset).abs() + drift <= radius * closeness
}
