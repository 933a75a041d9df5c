// Pairs off edges that run along each other. Crossing both of a pair doesn't change whether a point
// is inside by the even-odd rule, so a piece needn't be cut along them.

import ./geometry { Point }
import ./pieces { Crossing }

// A square of a grid that's as fine as a line's tolerance. This holds the bits of its column and
// row, since a float can't be a key.
type Square = (u64, u64)

// Returns the crossings that have no partner. Leaving out the others only changes what's inside
// within three tolerances of them. Rounding may keep some partners apart, which only costs time.
pub fn unpaired(crossings: [Crossing]) -> List<Crossing> {
  var waiting = Map<(Square, Square), Crossing>()
  for crossing in joined(crossings) {
    from = square_at(crossing.part.from, crossing.line.tolerance)
    to = square_at(crossing.part.to, crossing.line.tolerance)
    ends = if from < to { (from, to) } else { (to, from) }
    if from != to and waiting.swap_remove(ends) is none { waiting[ends] = crossing }
  }

  waiting.values()
}

// Makes one crossing of those that carry on in a line, since their partner may be a single edge.
fn joined(crossings: [Crossing]) -> List<Crossing> {
  var all = List<Crossing>()
  for next in crossings {
    if edit all.last() is some(last)
        and last.part.to == next.part.from
        and last.line.side(next.part.to) == 0.0 {
      last.part.to = next.part.to
    } else {
      all.push(next)
    }
  }

  all
}

fn square_at(point: Point, width: F64) -> Square {
  // Adding 0 turns -0 into 0.
  place = (point / width).map(steps => steps.round() + 0.0)
  (place.x.bits(), place.y.bits())
}
