// What's taken on a map: its obstacles, and the labels, callout texts and leaders so far, which are
// called marks here. All of them are solid.

import ./clip
import ./envelope { Envelope }
import ./geometry { Point, Rect }
import ./holes { Holes }
import ./region { rounding_margin }
import ./ring { Ring }

pub type Taken {
  obstacles: Holes,
  // A group can't be added to, so the marks are in several, whose sizes are falling powers of two.
  // Then each mark is only regrouped about log n times.
  marks: List<Holes>,
  pub readonly spacing: F64,
  // The rounding margin of the obstacles.
  pub readonly margin: F64,
}

pub fn Taken.new(obstacles: [List<Point>], spacing: F64) -> Taken {
  rings =
    obstacles.filter_map(ring => if ring.size > 0 { some(Frozen.of(Ring.new(ring))) } else { none })
  Taken { obstacles: Holes.new(rings), marks: [], spacing, margin: rounding_margin([], obstacles) }
}

// The mark has to be convex.
pub fn Taken.add(edit self, mark: [Point]) {
  require mark.size > 0

  var rings: List<Frozen<Ring>> = [Frozen.of(Ring.new(mark))]
  while @marks.last()?.count() == rings.size and @marks.pop() is some(group) {
    rings.append(group.rings())
  }

  @marks.push(Holes.new(rings))
}

// Whether a convex ring is further than `distance` from everything taken, by more than rounding
// could hide.
pub fn Taken.is_clear(self, mark: [Point], distance: F64) -> Bool {
  require mark.size > 0

  not @any_near(mark, distance, thing => comes_within(thing.value, mark, distance))
}

fn comes_within(thing: Ring, mark: [Point], distance: F64) -> Bool {
  points = clip.part_near(mark, thing.bounds, distance)
  if points.is_empty() { return false }
  nearby = Ring.new(points)
  not thing.is_apart_from(nearby, distance + rounding_error(thing.bounds, nearby.bounds))
}

// Returns the most that a gap between things with these bounds could be off by. It's well under the
// margin that a search leaves, so that a spot which the search accepts is never refused here.
fn rounding_error(one: Rect, other: Rect) -> F64 {
  rounding_margin([one.min, one.max, other.min, other.max], []) / 8.0
}

// Whether anything taken passes a test. Only what may be within `distance` of `area` is tried, so
// a mark may be cut down.
fn Taken.any_near(self, area: [Point], distance: F64, passes: fn(Frozen<Ring>) -> Bool) -> Bool {
  require area.size > 0

  (envelope, window) = (Envelope.of_path(area), Rect.around(area))
  @obstacles.any_near(envelope, distance, passes) or @marks.any(group => {
    group.any_near(envelope, distance, mark => {
      points = clip.part_near(mark.corners(), window, distance)
      points.size > 0 and passes(Frozen.of(Ring.new(points)))
    })
  })
}
