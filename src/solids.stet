// Some filled rings, such as a map's obstacles.
//
// A ring is either one figure, or has been cut up into stretches, which have its edges, and tiles,
// which have what it fills. The queries here give their answers for both.

import ./envelope { Envelope }
import ./figure { Figure }
import ./figures { Cover, Figures }
import ./footprint { Footprint }
import ./geometry { Point, Segment }
import ./polyline { Nearest, Wall }
import ./reach { Reach }
import ./tiles { Tiles }
import ./walk { Next, stop_if }

// The margin is the rounding margin of the map's obstacles.
pub type Solids { figures: Figures, tiles: Tiles, pub readonly margin: F64 }

// The tiles have to be those of the stretches among the figures.
pub fn Solids.new(take figures: List<Figure>, take tiles: Tiles, margin: F64) -> Solids {
  Solids { figures: Figures.new(figures), tiles, margin }
}

// Returns solids that have only the figures that were `found` in a reach. A ring that was cut up
// still fills what it did there.
pub fn Solids.narrowed(self, reach: Reach, take found: List<Figure>) -> Solids {
  Solids.new(found, @tiles.within(Reach { ..reach, distance: 0.0 }), @margin)
}

pub fn Solids.items(self) -> [Figure] { @figures.items() }

pub fn Solids.cover(self, point: Point) -> Bool { @figures.cover(point) or @tiles.cover(point) }

// Returns the whole rings and the tiles that go around the point, apart from any that are shorter
// than `shortest`.
pub fn Solids.over(self, point: Point, shortest: F64) -> List<Cover> {
  var found = @figures.over(point, shortest)
  found.append(@tiles.over(point, shortest))
  found
}

// Replaces `nearest` if one of these rings' walls is nearer.
pub fn Solids.find_nearer(self, box: Footprint, center: Point, edit nearest: Nearest) {
  @figures.find_nearer(box, center, edit nearest)
}

// A point has to go at least `least` to get out of the solids. Its nearest wall alone shows
// `by_wall` of that. Each is negative if the point seems to be that far outside.
pub data Depth { wall: Wall, by_wall: F64, least: F64 }

pub fn Solids.depth(self, point: Point) -> Depth {
  Nearest { wall, gap } = @figures.nearest_to(point)
  by_wall = if @figures.cover(point) { gap } else { -gap }

  // The stretches around a tile may be too far off to be among these, so its own edges are used.
  least = if @tiles.depth(point) is some(in_tile) { max(by_wall, in_tile) } else { by_wall }
  Depth { wall, by_wall, least }
}

// Visits the edges that are within `distance` of `area`.
pub fn Solids.walk_edges(
  self,
  area: Envelope,
  distance: F64,
  visit: fn(Segment) -> Next,
) -> ignorable Next {
  @figures.walk_edges(area, distance, visit)
}

// Visits the figures that may be in reach.
pub fn Solids.walk(self, reach: Reach, visit: fn(Figure) -> Next) -> Next {
  @figures.walk(
    part => reach.may_meet(part),
    figure => {
      if goes_around(figure, reach.area, reach.distance + @margin) { :go_on } else { visit(figure) }
    },
  )
}

// Whether these are too near the reach's ring, which has the point `inside` in it. A stretch can't
// tell if the ring is deep within its solid, so that's judged by the point.
pub fn Solids.intrude(self, reach: Reach, inside: Point, is_too_near: fn(Figure) -> Bool) -> Bool {
  @tiles.cover(inside) or @walk(reach, figure => stop_if(is_too_near(figure))) is :stop
}

// Whether a figure that's thicker than the area keeps further than `distance` from it.
fn goes_around(figure: Figure, area: Envelope, distance: F64) -> Bool {
  figure.envelope.box.inner_radius() > area.box.half.max_abs_component()
    and figure.edges().walk(area, distance, _ => :stop) is :go_on
    and not figure.fills(area.center)
}
