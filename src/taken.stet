// What's taken on a map: its obstacles, and the labels, callout texts and leaders so far, which are
// called marks here. All of them are solid.

import ./clip
import ./figure { Figure }
import ./figures { Figures }
import ./footprint { Footprint }
import ./geometry { Point, Rect }
import ./neighbors { Neighbors }
import ./reach { Reach }
import ./region { Region }
import ./ring { Ring }
import ./rounding { gap_error }
import ./solids { Solids }
import ./sprawl
import ./walk { Next, stop_if }

pub type Taken {
  obstacles: Solids,
  // A group can't be added to, so the marks are in several, whose sizes are falling powers of two.
  // Then each mark is only regrouped about log n times.
  marks: List<Figures>,
  pub readonly spacing: F64,
}

pub fn Taken.new(obstacles: [List<Point>], spacing: F64) -> Taken {
  Taken { obstacles: sprawl.index(obstacles), marks: [], spacing }
}

// Returns the rounding margin of the obstacles.
pub fn Taken.margin(self) -> F64 { @obstacles.margin }

// The mark has to be convex.
pub fn Taken.add(edit self, mark: [Point]) {
  require mark.size > 0

  var things: List<Figure> = [Figure.sharing(Ring.new(mark))]
  while @marks.last()?.count() == things.size and @marks.pop() is some(group) {
    things.extend(group.items())
  }

  @marks.push(Figures.new(things))
}

// Whether a convex ring is further than `distance` from everything taken, by more than rounding
// could hide.
pub fn Taken.is_clear(self, mark: [Point], distance: F64) -> Bool {
  require mark.size > 0

  reach = Reach.around(mark, distance)
  not @intrudes(reach, mark[0], thing => comes_within(thing, mark, distance))
}

fn comes_within(thing: Figure, mark: [Point], distance: F64) -> Bool {
  points = clip.part_near(mark, thing.ring_bounds(), distance)
  if points.is_empty() { return false }
  nearby = Ring.new(points)
  not thing.is_apart_from(nearby, distance + gap_error(thing.ring_bounds(), nearby.bounds))
}

// Whether anything taken is within the spacing of the bounds, by more than rounding could explain.
pub fn Taken.crowds(self, bounds: Rect) -> Bool {
  reach = Reach.around(bounds.corners(), @spacing)
  @intrudes(reach, bounds.center(), thing => is_crowding(thing, bounds, @spacing))
}

fn is_crowding(thing: Figure, bounds: Rect, spacing: F64) -> Bool {
  gap = thing.edges().nearest(Footprint.covering(bounds), bounds.center()).gap
  gap < spacing - gap_error(thing.ring_bounds(), bounds) or thing.fills(bounds.center())
}

// Returns the things that could limit the clearance of a box in the region. Those are within the
// spacing of its shape, since the shape's own edge is nearer than any other.
pub fn Taken.neighbors(self, region: Region) -> Neighbors {
  bounds = region.bounds()
  reach = Reach { ..Reach.around(bounds.corners(), @spacing), region }

  // Very many things may reach the shape, but one that leaves no room is as good as all.
  var things = List<Figure>()
  @walk_near(reach, thing => {
    things.push(thing)
    stop_if(smothers(thing, bounds, @spacing))
  })

  Neighbors { things: @obstacles.narrowed(reach, things), spacing: @spacing }
}

// Whether the thing is within the spacing of every point in the circle around the bounds.
fn smothers(thing: Figure, bounds: Rect, spacing: F64) -> Bool {
  depth_needed = bounds.radius() - spacing
  if thing.envelope.box.inner_radius() <= depth_needed { return false }
  gap = thing.edges().nearest(Footprint.point(), bounds.center()).gap
  depth = if thing.fills(bounds.center()) { gap } else { -gap }
  depth > depth_needed
}

// Whether anything taken is too near the reach's ring, which has the point `inside` in it.
fn Taken.intrudes(self, reach: Reach, inside: Point, is_too_near: fn(Figure) -> Bool) -> Bool {
  @obstacles.intrude(reach, inside, is_too_near)
    or @walk_marks(reach, mark => stop_if(is_too_near(mark))) is :stop
}

fn Taken.walk_near(self, reach: Reach, visit: fn(Figure) -> Next) -> ignorable Next {
  if @obstacles.walk(reach, visit) is :stop { :stop } else { @walk_marks(reach, visit) }
}

// Visits the part of each mark that may be in reach.
fn Taken.walk_marks(self, reach: Reach, visit: fn(Figure) -> Next) -> Next {
  for group in @marks {
    next = group.walk(
      part => reach.may_meet(part),
      mark => {
        points = clip.part_near(mark.corners(), reach.window, reach.distance)
        if points.is_empty() { :go_on } else { visit(Figure.new(Ring.new(points))) }
      },
    )

    if next is :stop { return :stop }
  }

  :go_on
}
