// The ways to slide a box so that it starts on a whole pixel.

import vectors { vec2 }
import ./geometry { Point }
import ./rounding

// Returns the moves from `start` to the grid's points around it, with the shortest first. Between
// equals, the lower x comes first, and then the lower y. The margin is a shape's rounding margin.
pub fn nudges(start: Point, pixel_size: F64, margin: F64) -> List<Point> {
  // A turned box's corners are a few roundings off, and that mustn't decide a tie.
  slack = rounding.nudge_tie(margin)
  var ranked = List<Point>()
  for x in steps(start.x, pixel_size, slack) {
    for y in steps(start.y, pixel_size, slack) {
      nudge = vec2(x, y)
      rank = ranked.find_where(other => other.length() > nudge.length() + slack) else ranked.size
      ranked.insert(rank, nudge)
    }
  }

  ranked
}

// Returns the moves along one axis to the multiples on either side, with the lower first.
fn steps(start: F64, pixel_size: F64, slack: F64) -> List<F64> {
  // A remainder is exact, where dividing by a tiny pixel size could overflow.
  inward = -(start % pixel_size)
  outward = inward + pixel_size.copysign(start)

  // If the start is on a multiple but for rounding, the next is a whole pixel away.
  shorter = if inward.abs() <= outward.abs() { inward } else { outward }
  if shorter.abs() <= slack { [shorter] } else { [min(inward, outward), max(inward, outward)] }
}

// Whether two points are under a pixel apart on each axis. Rounding can stretch a nudge to a whole
// pixel, so a name that's been moved is measured again.
pub fn are_within(pixel_size: F64, one: Point, other: Point) -> Bool {
  (one.x - other.x).abs() < pixel_size and (one.y - other.y).abs() < pixel_size
}
