// What's taken on a map: its obstacles, and the labels, callout texts and leaders so far, which are
// called marks here. All of them are solid.

import ./clip
import ./envelope { Envelope }
import ./figure { Figure }
import ./figures { Figures }
import ./footprint { Footprint }
import ./geometry { Point, Rect }
import ./neighbors { Neighbors }
import ./region { Region }
import ./ring { Ring }
import ./rounding { gap_error }
import ./sprawl
import ./tiles { Tiles }
import ./walk { Next, gather, stop_if }

pub type Taken {
  // An obstacle that sprawls is here as stretches, and what it fills is in `tiles`.
  obstacles: Figures,
  tiles: Tiles,
  // A group can't be added to, so the marks are in several, whose sizes are falling powers of two.
  // Then each mark is only regrouped about log n times.
  marks: List<Figures>,
  pub readonly spacing: F64,
  // The rounding margin of the obstacles.
  pub readonly margin: F64,
}

pub fn Taken.new(obstacles: [List<Point>], spacing: F64) -> Taken {
  (things, fills) = sprawl.index(obstacles)
  Taken {
    obstacles: things,
    tiles: fills,
    marks: [],
    spacing,
    margin: rounding.margin_of_rings(obstacles),
  }
}

// The mark has to be convex.
pub fn Taken.add(edit self, mark: [Point]) {
  require mark.size > 0

  var things: List<Figure> = [Figure.sharing(Ring.new(mark))]
  while @marks.last()?.count() == things.size and @marks.pop() is some(group) {
    things.extend(group.items())
  }

  @marks.push(Figures.new(things))
}

// Whether a convex ring is further than `distance` from everything taken, by more than rounding
// could hide.
pub fn Taken.is_clear(self, mark: [Point], distance: F64) -> Bool {
  require mark.size > 0

  if @tiles.cover(mark[0]) { return false }
  reach = Reach.around(mark, distance)
  @walk_near(reach, thing => stop_if(comes_within(thing, mark, distance))) is :go_on
}

fn comes_within(thing: Figure, mark: [Point], distance: F64) -> Bool {
  points = clip.part_near(mark, thing.ring_bounds(), distance)
  if points.is_empty() { return false }
  nearby = Ring.new(points)
  not thing.is_apart_from(nearby, distance + gap_error(thing.ring_bounds(), nearby.bounds))
}

// Whether anything taken is within the spacing of the bounds, by more than rounding could explain.
pub fn Taken.crowds(self, bounds: Rect) -> Bool {
  if @tiles.cover(bounds.center()) { return true }
  reach = Reach.around(bounds.corners(), @spacing)
  @walk_near(reach, thing => stop_if(is_crowding(thing, bounds, @spacing))) is :stop
}

fn is_crowding(thing: Figure, bounds: Rect, spacing: F64) -> Bool {
  gap = thing.edges().nearest(Footprint.covering(bounds), bounds.center()).gap
  gap < spacing - gap_error(thing.ring_bounds(), bounds) or thing.fills(bounds.center())
}

// Returns the things that could limit the clearance of a box in the region. Those are within the
// spacing of its shape, since the shape's own edge is nearer than any other.
pub fn Taken.neighbors(self, region: Region) -> Neighbors {
  bounds = region.bounds()
  reach = Reach { ..Reach.around(bounds.corners(), @spacing), region }

  // Very many things may reach the shape, but one that leaves no room is as good as all.
  var things = List<Figure>()
  @walk_near(reach, thing => {
    things.push(thing)
    stop_if(smothers(thing, bounds, @spacing))
  })

  var parts = List<Figure>()
  Reach { ..reach, distance: 0.0 }.walk(@tiles.parts, tile => gather(edit parts, tile))

  // A mark has been cut down, so its coordinates only exceed the shape's by the spacing.
  margin = max(@margin, rounding.spacing_margin(@spacing))
  Neighbors {
    things: Figures.new(things),
    tiles: Tiles { parts: Figures.new(parts) },
    spacing: @spacing,
    margin,
  }
}

// Whether the thing is within the spacing of every point in the circle around the bounds.
fn smothers(thing: Figure, bounds: Rect, spacing: F64) -> Bool {
  depth_needed = bounds.radius() - spacing
  if thing.envelope.box.inner_radius() <= depth_needed { return false }
  gap = thing.edges().nearest(Footprint.point(), bounds.center()).gap
  depth = if thing.fills(bounds.center()) { gap } else { -gap }
  depth > depth_needed
}

// Visits what's taken and may be in reach. A mark may be cut down to the part that is.
fn Taken.walk_near(self, reach: Reach, visit: fn(Figure) -> Next) -> ignorable Next {
  next = reach.walk(@obstacles, thing => {
    if goes_around(thing, reach.area, reach.distance + @margin) { :go_on } else { visit(thing) }
  })

  if next is :stop { return :stop }
  for group in @marks {
    if reach.walk_marks(group, visit) is :stop { return :stop }
  }

  :go_on
}

// What's within `distance` of some points, which `area` and `window` are both around. If there's a
// region, it also has to be that near its shape, which may fill very little of its bounds.
data Reach { area: Envelope, window: Rect, distance: F64, region: read Region? = none }

fn Reach.around(points: [Point], distance: F64) -> Reach {
  require points.size > 0

  Reach { area: Envelope.of_path(points), window: Rect.around(points), distance }
}

// Visits the things that may be in reach.
fn Reach.walk(self, things: Figures, visit: fn(Figure) -> Next) -> ignorable Next {
  things.walk(part => @may_meet(part), visit)
}

fn Reach.walk_marks(self, marks: Figures, visit: fn(Figure) -> Next) -> Next {
  @walk(marks, mark => {
    points = clip.part_near(mark.corners(), @window, @distance)
    if points.is_empty() { :go_on } else { visit(Figure.new(Ring.new(points))) }
  })
}

fn Reach.may_meet(self, part: Envelope) -> Bool {
  if not part.may_be_within(@distance, @area) { return false }

  // The shape is slower to ask, and would seldom rule out a part that's thicker than its bounds.
  region = @region else return true
  part.box.inner_radius() > @area.box.half.max_abs_component()
    or region.may_be_within(@distance, part)
}

// Whether a thing that's thicker than the area keeps further than `distance` from it.
fn goes_around(thing: Figure, area: Envelope, distance: F64) -> Bool {
  thing.envelope.box.inner_radius() > area.box.half.max_abs_component()
    and thing.edges().walk(area, distance, _ => :stop) is :go_on
    and not thing.fills(area.center)
}
