// A shape's holes, grouped by position so that a query skips those that are far away.

import ./footprint { Footprint }
import ./geometry { Point, Rect }
import ./ring { Nearby, Nearest, Ring }
import ./span { Span }

pub type Holes {
  // These are ordered so that the rings of each span lie close together.
  rings: List<Ring>,
  span_bounds: List<Rect>,
}

pub fn Holes.new(take rings: List<Ring>) -> Holes {
  var holes = Holes { span_bounds: rings.map(ring => ring.bounds), rings }
  holes.group(holes.whole())
  holes
}

// Sorts a span's rings along its longer side, so that halving it separates them.
fn Holes.group(edit self, span: Span) {
  claim terminates
  decreases span.size()  // allow(deep-input): each call halves the span.

  if span.is_single() { return }
  var bounds = @rings[span.start].bounds
  for ring in @rings[span.start..span.end] { bounds = bounds.union(ring.bounds) }
  @span_bounds[span.middle()] = bounds

  axis = bounds.extent().dominant_axis()
  @rings[span.start..span.end].sort_by(ring => ring.bounds.center().component(axis))
  (early, late) = span.halves()
  @group(early)
  @group(late)
}

fn Holes.whole(self) -> Span { Span { start: 0, end: @rings.size } }

fn Holes.bounds(self, span: Span) -> Rect {
  if span.is_single() { @rings[span.start].bounds } else { @span_bounds[span.middle()] }
}

// Whether any hole goes around the point.
pub fn Holes.cover(self, point: Point) -> Bool { @rings.size > 0 and @span_covers(@whole(), point) }

fn Holes.span_covers(self, span: Span, point: Point) -> Bool {
  claim terminates
  decreases span.size()  // allow(deep-input): each call halves the span.

  if not @bounds(span).contains(point) { return false }
  if span.is_single() { return @rings[span.start].winding(point) != 0 }
  (early, late) = span.halves()
  @span_covers(early, point) or @span_covers(late, point)
}

// Replaces `nearest` if a wall of one of the holes is nearer.
pub fn Holes.find_nearer(self, box: Footprint, center: Point, edit nearest: Nearest) {
  if @rings.size > 0 { @search_span(@whole(), box, center, edit nearest) }
}

fn Holes.search_span(self, span: Span, box: Footprint, center: Point, edit nearest: Nearest) {
  claim terminates
  decreases span.size()  // allow(deep-input): each call halves the span.

  if span.is_single() {
    return @rings[span.start].find_nearer(box, center, edit nearest)
  }

  var (near, far) = span.halves()
  var near_gap = box.least_gap(center, @bounds(near)), far_gap = box.least_gap(center, @bounds(far))
  if far_gap < near_gap {
    swap(edit near, edit far)
    swap(edit near_gap, edit far_gap)
  }

  if near_gap < nearest.gap { @search_span(near, box, center, edit nearest) }
  if far_gap < nearest.gap { @search_span(far, box, center, edit nearest) }
}

pub fn Holes.collect_edges(self, edit nearby: Nearby) {
  if @rings.is_empty() { return }
  var spans: List<Span> = [@whole()]
  while not nearby.is_full() and spans.pop() is some(span) {
    if nearby.box.least_gap(nearby.center, @bounds(span)) > nearby.distance { continue }
    if span.is_single() {
      @rings[span.start].collect_edges(edit nearby)
    } else {
      (early, late) = span.halves()
      spans.extend([late, early])
    }
  }
}
