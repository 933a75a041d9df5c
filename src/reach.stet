// The part of a map that a query has to look at.

import ./envelope { Envelope }
import ./geometry { Point, Rect }
import ./region { Region }

// What's within `distance` of a convex ring, which `area` and `window` are both around. If there's
// a region, it also has to be that near its shape, which may fill very little of its bounds.
pub data Reach { area: Envelope, window: Rect, distance: F64, region: read Region? = none }

pub fn Reach.around(ring: [Point], distance: F64) -> Reach {
  require ring.size > 0

  Reach { area: Envelope.of_path(ring), window: Rect.around(ring), distance }
}

pub fn Reach.may_meet(self, part: Envelope) -> Bool {
  if not part.may_be_within(@distance, @area) { return false }

  // The shape is slower to ask, and would seldom rule out a part that's thicker than its bounds.
  region = @region else return true
  part.box.inner_radius() > @area.box.half.max_abs_component()
    or region.may_be_within(@distance, part)
}
