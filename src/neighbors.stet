// The taken things that are near one shape. Its label has to keep the spacing from them, so each of
// their walls counts as that much nearer than it is.

import ./footprint { Footprint }
import ./geometry { Point }
import ./polyline { Nearest, Wall }
import ./rounding
import ./solids { Solids }

pub data Neighbors { things: Solids, spacing: F64 }

// Returns a distance that's larger than any rounding error that these add to a region's gaps. A
// mark has been cut down, so its coordinates only exceed the shape's by the spacing.
pub fn Neighbors.margin(self) -> F64 { max(@things.margin, rounding.spacing_margin(@spacing)) }

// Replaces `nearest` if one of these things leaves the box less clearance.
pub fn Neighbors.find_nearer(self, box: Footprint, center: Point, edit nearest: Nearest) {
  reach = nearest.gap + @spacing
  var found = Nearest { ..nearest, gap: reach }
  @things.find_nearer(box, center, edit found)
  if found.gap < reach {
    nearest = Nearest { wall: @spaced(found.wall), gap: found.gap - @spacing }
  }
}

// Replaces `way_in` if the point would have to go further than its gap to get clear of these.
pub fn Neighbors.find_deeper(self, point: Point, edit way_in: Nearest) {
  depth = @things.depth(point)
  if @spacing + depth.by_wall > way_in.gap { way_in.wall = @spaced(depth.wall) }
  way_in.gap = max(way_in.gap, @spacing + depth.least)
}

fn Neighbors.spaced(self, wall: Wall) -> Wall { Wall { ..wall, spread: wall.spread - @spacing } }
