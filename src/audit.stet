// A last look at each answer. It visits every edge, and so doesn't depend on the indexes or on the
// search being right.

import ./footprint { Footprint }
import ./geometry { Point, Rect, Segment }

// Whether the box is inside the outline and the viewport, and touches no edge and no hole.
pub fn is_clear(
  box: Footprint,
  center: Point,
  outline: [Point],
  holes: [List<Point>],
  viewport: Rect?,
) -> Bool {
  if viewport is some(view) and not box.corners(center).all(corner => view.contains(corner)) {
    return false
  }

  winding_if_apart(outline, box, center) is some(turns)
    and turns % 2 != 0
    and holes.all(hole => winding_if_apart(hole, box, center) == 0)
}

// Returns how many times the ring goes around the box, or none if they touch.
fn winding_if_apart(ring: [Point], box: Footprint, center: Point) -> Int? {
  var turns = 0
  for i, to in ring {
    edge = Segment { from: ring[if i == 0 { ring.size - 1 } else { i - 1 }], to }
    if not (box.gap(center, edge) > 0.0) { return none }
    turns += edge.ray_crossing(center)
  }

  turns
}
