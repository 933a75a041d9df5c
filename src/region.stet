// The visible part of a shape, which is inside its outline and the viewport, and outside its holes.
// On a map, it's also outside whatever is taken.

import ./envelope { Envelope }
import ./figure { Figure }
import ./figures { Cover, Figures }
import ./footprint { Footprint }
import ./geometry { Point, Rect, Segment }
import ./neighbors { Neighbors }
import ./polyline { Nearest }
import ./ring { Ring }
import ./rounding { shape_margin }
import ./walk { Next, gather }

pub type Region {
  pub readonly outline: Ring,
  holes: Figures,
  // The viewport, cut down to the outline's bounds so that a huge one costs no accuracy. The cut
  // changes no clearance, since the outline is always at least as near as its bounds.
  frame: Ring,
  neighbors: Neighbors? = none,
  // A distance that's larger than any rounding error in this region's gaps.
  pub readonly margin: F64,
}
  claim not (@margin < 0.0)

// Returns none if it's plain from the outline's bounds that nothing is visible.
pub fn Region.new(outline: [Point], holes: [List<Point>], viewport: Rect?) -> Region? {
  claim if result is some(region) { identical(region.margin, shape_margin(outline, holes)) }
  claim if outline.size >= 3 {
    around = Rect.around(outline)
    visible = if viewport is some(view) { around.intersection(view) } else { around }
    (result is none) == not visible.has_area()
  }

  bounds = try visible_bounds(outline, viewport)
  in_view = holes.filter_map(hole => {
    if hole.size > 0 and Rect.around(hole).meets(bounds) {
      some(Figure.new(Ring.new(hole)))
    } else {
      none
    }
  })

  Region {
    outline: Ring.new(outline),
    holes: Figures.new(in_view),
    frame: Ring.new(bounds.corners()),
    margin: shape_margin(outline, holes),
  }
}

// Returns the outline's bounds, cut down to the viewport, unless that leaves no area.
pub fn visible_bounds(outline: [Point], viewport: Rect?) -> Rect? {
  if outline.size < 3 { return none }
  var bounds = Rect.around(outline)
  if viewport is some(view) { bounds = bounds.intersection(view) }
  if bounds.has_area() { bounds } else { none }
}

// Returns what its neighbors leave of a region that had none.
pub fn Region.among(take self, take neighbors: Neighbors) -> Region {
  margin = max(@margin, neighbors.margin())
  Region { ..self, neighbors, margin }
}

pub fn Region.bounds(self) -> Rect { @frame.bounds }

pub fn Region.contains(self, point: Point) -> Bool {
  @is_in_shape(point) and not (@neighbors is some(near) and near.things.cover(point))
}

// Where rings cross themselves or each other, fill rules disagree. This accepts only the points
// that the even-odd and the nonzero rule both fill.
fn Region.is_in_shape(self, point: Point) -> Bool {
  @frame.bounds.contains(point) and @outline.winding(point) % 2 != 0 and not @holes.cover(point)
}

// Returns rings that go around the point and have nothing visible in them, apart from any that are
// shorter than `shortest`. For a point on a ring's edge, that ring may be a mistake.
pub fn Region.rings_over(self, point: Point, shortest: F64) -> List<Cover> {
  var found = @holes.over(point, shortest)
  if @neighbors is some(near) { found.append(near.things.over(point, shortest)) }

  found
}

// Whether some of the visible shape may be within `distance` of an area, whatever is taken.
pub fn Region.may_be_within(self, distance: F64, area: Envelope) -> Bool {
  @is_in_shape(area.center) or @walk_shape_edges(area, distance + @margin, _ => :stop) is :stop
}

// Returns the wall that's nearest to the box, whichever side of it the box is on.
pub fn Region.nearest(self, box: Footprint, center: Point) -> Nearest {
  var nearest = @nearest_of_shape(box, center)
  if @neighbors is some(near) { near.find_nearer(box, center, edit nearest) }
  nearest
}

// For a point that the region doesn't contain, returns a wall that's in its way, and a distance
// that it would have to go before it had any clearance.
pub fn Region.way_in(self, point: Point) -> Nearest {
  var way = @nearest_of_shape(Footprint.point(), point)
  if @neighbors is some(near) {
    if @is_in_shape(point) { way.gap = -way.gap }
    near.find_deeper(point, edit way)
  }

  way
}

fn Region.nearest_of_shape(self, box: Footprint, center: Point) -> Nearest {
  var nearest = @frame.edges.nearest(box, center)
  @outline.edges.find_nearer(box, center, edit nearest)
  @holes.find_nearer(box, center, edit nearest)
  nearest
}

// Returns the edges that touch the box, or would but for rounding. The viewport's sides count too.
pub fn Region.edges_near(
  self,
  box: Footprint,
  center: Point,
  most: Int = Int.max_value(),
) -> List<Segment> {
  area = Envelope { center, box }
  var edges = List<Segment>()
  next = @walk_shape_edges(area, @margin, edge => gather(edit edges, edge, most))
  if next is :go_on and @neighbors is some(near) {
    near.things.walk_edges(area, @margin, edge => gather(edit edges, edge, most))
  }

  edges
}

fn Region.walk_shape_edges(
  self,
  area: Envelope,
  distance: F64,
  visit: fn(Segment) -> Next,
) -> Next {
  if @outline.edges.walk(area, distance, visit) is :stop { return :stop }
  if @frame.edges.walk(area, distance, visit) is :stop { return :stop }
  @holes.walk_edges(area, distance, visit)
}
