// A shape's holes, grouped by position so that a query skips those that are far away.

import ./footprint { Footprint }
import ./geometry { Point, Rect }
import ./ring { Nearby, Nearest, Ring }
import ./span { Span }

pub type Holes {
  // These are ordered so that the rings of each span lie close together.
  rings: List<Ring>,
  span_bounds: List<Rect>,
} where span_bounds.size == rings.size

pub fn Holes.new(take rings: List<Ring>) -> Holes {
  var holes = Holes { span_bounds: rings.map(ring => ring.bounds), rings }
  if holes.whole() is some(all) { holes.group(all) }
  holes
}

// Sorts a span's rings along its longer side, so that halving it separates them.
fn Holes.group(edit self, span: Span) {
  require span.end <= @rings.size

  claim @rings.size == old @rings.size
  decreases span.height()

  if span.is_single() { return }
  var bounds = @rings[span.start].bounds
  for ring in @rings[span.start..span.end] { bounds = bounds.union(ring.bounds) }
  @span_bounds[span.middle()] = bounds

  is_wide = bounds.is_wide()
  @rings[span.start..span.end].sort_by(ring => {
    if is_wide { ring.bounds.center().x } else { ring.bounds.center().y }
  })

  (early, late) = span.halves()
  @group(early)
  @group(late)
}

fn Holes.whole(self) -> Span? {
  if @rings.is_empty() { none } else { Span { start: 0, end: @rings.size } }
}

fn Holes.bounds(self, span: Span) -> Rect {
  require span.end <= @rings.size

  if span.is_single() { @rings[span.start].bounds } else { @span_bounds[span.middle()] }
}

// Whether any hole goes around the point.
pub fn Holes.cover(self, point: Point) -> Bool {
  @whole() is some(all) and @span_covers(all, point)
}

fn Holes.span_covers(self, span: Span, point: Point) -> Bool {
  require span.end <= @rings.size

  decreases span.height()

  if not @bounds(span).contains(point) { return false }
  if span.is_single() { return @rings[span.start].winding(point) != 0 }
  (early, late) = span.halves()
  @span_covers(early, point) or @span_covers(late, point)
}

// Replaces `nearest` if a wall of one of the holes is nearer.
pub fn Holes.find_nearer(self, box: Footprint, center: Point, edit nearest: Nearest) {
  if @whole() is some(all) { @search_span(all, box, center, edit nearest) }
}

fn Holes.search_span(self, span: Span, box: Footprint, center: Point, edit nearest: Nearest) {
  require span.end <= @rings.size

  decreases span.height()

  if span.is_single() {
    return @rings[span.start].find_nearer(box, center, edit nearest)
  }

  var (near, far) = span.halves()
  var near_gap = box.least_gap(center, @bounds(near)), far_gap = box.least_gap(center, @bounds(far))
  if far_gap < near_gap {
    swap(edit near, edit far)
    swap(edit near_gap, edit far_gap)
  }

  if near_gap < nearest.gap { @search_span(near, box, center, edit nearest) }
  if far_gap < nearest.gap { @search_span(far, box, center, edit nearest) }
}

pub fn Holes.collect_edges(self, edit nearby: Nearby) {
  if @whole() is some(all) { @collect_span(all, edit nearby) }
}

fn Holes.collect_span(self, span: Span, edit nearby: Nearby) {
  require span.end <= @rings.size

  decreases span.height()

  if nearby.is_full() { return }
  if nearby.box.least_gap(nearby.center, @bounds(span)) > nearby.distance { return }
  if span.is_single() { return @rings[span.start].collect_edges(edit nearby) }
  (early, late) = span.halves()
  @collect_span(early, edit nearby)
  @collect_span(late, edit nearby)
}
