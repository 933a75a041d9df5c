// Counts edges as a search sees them. Edges that run together across a cell are one bundle, since
// splitting the cell would only give more cells that have them all. Edges that lie side by side
// have corridors between them, and splitting would give more cells along each.

import ./geometry { Point, Rect, Segment }

// Two edges run together if their courses stay within this fraction of the cell's radius.
const closeness = 1.0 / 64.0

// The way that an edge runs across one cell. `direction` has a length of 1, and `offset` is the
// signed distance from the cell's center.
data Course { direction: Point, offset: F64 }

// Returns none if the edge is short for the cell.
fn Course.across(edge: Segment, cell: Rect) -> Course? {
  along = edge.to - edge.from
  if not (along.length() > cell.radius()) { return none }
  direction = try along.normalize()
  Course { direction, offset: direction.cross(edge.from - cell.center()) }
}

// Whether the edges make more than `most` bundles in the cell.
pub fn exceed(edges: [Segment], cell: Rect, most: Size) -> Bool {
  if edges.size <= most { return false }
  radius = cell.radius()
  var courses = List<Course>(), short_edges = 0
  for edge in edges {
    // Short edges may lie end to end, where splitting does part them, so each one counts.
    if Course.across(edge, cell) is some(course) {
      if not courses.any(other => course.runs_with(other, radius)) { courses.push(course) }
    } else {
      short_edges += 1
    }

    if courses.size > most - short_edges { return true }
  }

  false
}

// Whether all but `most_short` of the edges are long, and they seldom cross in the cell. Then they
// cut it into only a few pieces each.
pub fn lie_side_by_side(edges: [Segment], cell: Rect, most_short: Size) -> Bool {
  courses = edges.filter_map(edge => Course.across(edge, cell))
  if edges.size - courses.size > most_short { return false }
  radius = cell.radius()

  // This allows for two courses that cross all the others, as the back of a comb does.
  var crossings_left = 2 * courses.size
  for i, course in courses {
    crossings_left -= courses[..i].count(other => course.crosses(other, radius))
    if crossings_left < 0 { return false }
  }

  true
}

// Whether two courses cross within `radius` of the cell's center.
fn Course.crosses(self, other: Course, radius: F64) -> Bool {
  sine = @direction.cross(other.direction)
  (@direction * other.offset - other.direction * @offset).length() < sine.abs() * radius
}

fn Course.runs_with(self, other: Course, radius: F64) -> Bool {
  other_offset = if @direction.dot(other.direction) < 0.0 { -other.offset } else { other.offset }
  drift = @direction.cross(other.direction).abs() * radius
  (@offset - other_offset).abs() + drift <= radius * closeness
}
