// Counts edges as a search sees them. Edges that run together across a cell are one bundle, since
// splitting the cell would only give more cells that have them all. Edges that lie side by side
// have corridors between them, and splitting would give more cells along each.

import ./geometry { Point, Rect, Segment }

// Two edges run together if their lines stay within this fraction of the cell's radius.
const closeness = 1.0 / 64.0

// `direction` has a length of 1, and `offset` is the signed distance from the cell's center.
data Line { direction: Point, offset: F64 }

// Returns the line that an edge lies on, or none if the edge is short for the cell.
fn Line.of(edge: Segment, cell: Rect) -> Line? {
  along = edge.to - edge.from
  if not (along.length() > cell.radius()) { return none }
  direction = try along.normalize()
  Line { direction, offset: direction.cross(edge.from - cell.center()) }
}

// Whether the edges make more than `most` bundles in the cell.
pub fn exceed(edges: [Segment], cell: Rect, most: Size) -> Bool {
  if edges.size <= most { return false }
  radius = cell.radius()
  var lines = List<Line>(), short_edges = 0
  for edge in edges {
    // Short edges may lie end to end, where splitting does part them, so each one counts.
    if Line.of(edge, cell) is some(line) {
      if not lines.any(other => line.runs_with(other, radius)) { lines.push(line) }
    } else {
      short_edges += 1
    }

    if lines.size > most - short_edges { return true }
  }

  false
}

// Whether all but `most_short` of the edges are long, and they seldom cross in the cell. Then they
// cut it into only a few pieces each.
pub fn lie_side_by_side(edges: [Segment], cell: Rect, most_short: Size) -> Bool {
  lines = edges.filter_map(edge => Line.of(edge, cell))
  if edges.size - lines.size > most_short { return false }
  radius = cell.radius()

  // This allows for two lines that cross all the others, as the back of a comb does.
  var crossings_left = 2 * lines.size
  for i, line in lines {
    crossings_left -= lines[..i].count(other => line.crosses(other, radius))
    if crossings_left < 0 { return false }
  }

  true
}

// Whether two lines cross within `radius` of the cell's center.
fn Line.crosses(self, other: Line, radius: F64) -> Bool {
  sine = @direction.cross(other.direction)
  (@direction * other.offset - other.direction * @offset).length() < sine.abs() * radius
}

fn Line.runs_with(self, other: Line, radius: F64) -> Bool {
  other_offset = if @direction.dot(other.direction) < 0.0 { -other.offset } else { other.offset }
  drift = @direction.cross(other.direction).abs() * radius
  (@offset - other_offset).abs() + drift <= radius * closeness
}
