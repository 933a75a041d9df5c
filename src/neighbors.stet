// The taken things that are near one shape. Its label has to keep the spacing from them, so each of
// their walls counts as that much nearer than it is.

import ./figures { Figures }
import ./footprint { Footprint }
import ./geometry { Point }
import ./polyline { Nearest, Wall }
import ./tiles { Tiles }

// The margin is larger than any rounding error that these add to a region's gaps.
pub data Neighbors { things: Figures, tiles: Tiles, spacing: F64, margin: F64 }

pub fn Neighbors.cover(self, point: Point) -> Bool { @things.cover(point) or @tiles.cover(point) }

// Replaces `nearest` if one of these things leaves the box less clearance.
pub fn Neighbors.find_nearer(self, box: Footprint, center: Point, edit nearest: Nearest) {
  reach = nearest.gap + @spacing
  var found = Nearest { ..nearest, gap: reach }
  @things.find_nearer(box, center, edit found)
  if found.gap < reach {
    nearest = Nearest { wall: @spaced(found.wall), gap: found.gap - @spacing }
  }
}

// Replaces `way_in` if the point would have to go further than its gap to get clear of these.
pub fn Neighbors.find_deeper(self, point: Point, edit way_in: Nearest) {
  var found = Nearest { ..way_in, gap: F64.infinity() }
  @things.find_nearer(Footprint.point(), point, edit found)
  depth = if @things.cover(point) { @spacing + found.gap } else { @spacing - found.gap }
  if depth > way_in.gap { way_in = Nearest { wall: @spaced(found.wall), gap: depth } }

  // The stretches around a tile may be too far off to be among these, so its own edges are used.
  if @tiles.cover(point) {
    var way_out = Nearest { ..way_in, gap: F64.infinity() }
    @tiles.parts.find_nearer(Footprint.point(), point, edit way_out)
    way_in.gap = max(way_in.gap, @spacing + way_out.gap)
  }
}

fn Neighbors.spaced(self, wall: Wall) -> Wall { Wall { ..wall, spread: wall.spread - @spacing } }
