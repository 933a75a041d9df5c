// Solid rings, such as a shape's holes, grouped by position so that a query skips those that are
// far away.

import ./envelope { Envelope }
import ./footprint { Footprint }
import ./geometry { Point }
import ./ring { Nearby, Nearest, Ring }
import ./span { Span }

// One large obstacle may be beside many shapes, so it's shared. Sharing a shape's own holes too
// would slow a search among many of them by nearly a tenth.
type Held = alone(Ring) | in_common(Frozen<Ring>)

pub type Hole { held: Held, pub readonly envelope: Envelope }

pub fn Hole.new(take ring: Ring) -> Hole { Hole { envelope: ring.enclose(), held: :alone(ring) } }

// Returns a hole that's cheap to copy.
pub fn Hole.sharing(take ring: Ring) -> Hole {
  Hole { envelope: ring.enclose(), held: :in_common(Frozen.of(ring)) }
}

pub fn Hole.ring(self) -> read Ring {
  match @held {
    :alone(ring) => ring
    :in_common(ring) => ring.value
  }
}

pub type Holes {
  // These are ordered so that the holes of each span lie close together.
  holes: List<Hole>,
  span_envelopes: List<Envelope>,
} where span_envelopes.size == holes.size

pub fn Holes.new(take holes: List<Hole>) -> Holes {
  var grouped = Holes { span_envelopes: holes.map(hole => hole.envelope), holes }
  if grouped.whole() is some(all) { grouped.group(all) }
  grouped
}

// Sorts a span's holes so that halving it separates them.
fn Holes.group(edit self, span: Span) {
  require span.end <= @holes.size

  claim @holes.size == old @holes.size
  decreases span.height()

  if span.is_single() { return }
  parts = @holes[span.start..span.end].map(hole => hole.envelope)
  around = Envelope.of_parts(parts)
  @span_envelopes[span.middle()] = around

  axis = parting_axis(parts, around.box)
  @holes[span.start..span.end].sort_by(hole => hole.envelope.center.dot(axis))

  (early, late) = span.halves()
  @group(early)
  @group(late)
}

// Returns the axis of `around` to sort its parts along. That's its longer one, unless the parts
// reach so far that the two halves would overlap. Then it's the one that they take up less of.
fn parting_axis(parts: [Envelope], around: Footprint) -> Point {
  var total = Point.zero()
  for part in parts { total += around.reach_of(part.box) }
  share = (total / F64(parts.size)).over(around.half)
  is_crowded = share.x > 0.25 or share.y > 0.25
  is_along = if is_crowded { share.x < share.y } else { around.half.x >= around.half.y }
  if is_along { around.baseline } else { around.baseline.perpendicular() }
}

pub fn Holes.count(self) -> Size { @holes.size }

pub fn Holes.items(self) -> [Hole] { @holes }

fn Holes.whole(self) -> Span? {
  if @holes.is_empty() { none } else { Span { start: 0, end: @holes.size } }
}

fn Holes.envelope(self, span: Span) -> Envelope {
  require span.end <= @holes.size

  if span.is_single() { @holes[span.start].envelope } else { @span_envelopes[span.middle()] }
}

// Whether any hole goes around the point.
pub fn Holes.cover(self, point: Point) -> Bool {
  @whole() is some(all) and @span_covers(all, point)
}

fn Holes.span_covers(self, span: Span, point: Point) -> Bool {
  require span.end <= @holes.size

  decreases span.height()

  if not @envelope(span).contains(point) { return false }
  if span.is_single() { return @holes[span.start].ring().winding(point) != 0 }
  (early, late) = span.halves()
  @span_covers(early, point) or @span_covers(late, point)
}

// Returns the holes that go around the point, apart from any that are shorter than `shortest`.
pub fn Holes.over(self, point: Point, shortest: F64) -> List<read Hole> {
  @span_over(@whole() else return [], point, shortest)
}

fn Holes.span_over(self, span: Span, point: Point, shortest: F64) -> List<read Hole> {
  require span.end <= @holes.size

  decreases span.height()

  around = @envelope(span)
  if not around.contains(point) or around.box.half.length() * 2.0 < shortest { return [] }
  if span.is_single() {
    return if @holes[span.start].ring().winding(point) != 0 { [@holes[span.start]] } else { [] }
  }

  (early, late) = span.halves()
  var found = @span_over(early, point, shortest)
  found.append(@span_over(late, point, shortest))
  found
}

// Replaces `nearest` if a wall of one of the holes is nearer.
pub fn Holes.find_nearer(self, box: Footprint, center: Point, edit nearest: Nearest) {
  if @whole() is some(all) { @search_span(all, box, center, edit nearest) }
}

fn Holes.search_span(self, span: Span, box: Footprint, center: Point, edit nearest: Nearest) {
  require span.end <= @holes.size

  decreases span.height()

  if span.is_single() {
    return @holes[span.start].ring().find_nearer(box, center, edit nearest)
  }

  var (near, far) = span.halves()
  var near_gap = @envelope(near).least_gap(box, center)
  var far_gap = @envelope(far).least_gap(box, center)
  if far_gap < near_gap {
    swap(edit near, edit far)
    swap(edit near_gap, edit far_gap)
  }

  if near_gap < nearest.gap { @search_span(near, box, center, edit nearest) }
  if far_gap < nearest.gap { @search_span(far, box, center, edit nearest) }
}

pub fn Holes.collect_edges(self, edit nearby: Nearby) {
  if @whole() is some(all) { @collect_span(all, edit nearby) }
}

fn Holes.collect_span(self, span: Span, edit nearby: Nearby) {
  require span.end <= @holes.size

  decreases span.height()

  if nearby.is_full() { return }
  if @envelope(span).least_gap(nearby.box, nearby.center) > nearby.distance { return }
  if span.is_single() { return @holes[span.start].ring().collect_edges(edit nearby) }
  (early, late) = span.halves()
  @collect_span(early, edit nearby)
  @collect_span(late, edit nearby)
}

// Whether any hole passes a test. A hole or a group is skipped unless its envelope `may_matter`.
pub fn Holes.any_where(self, may_matter: fn(Envelope) -> Bool, passes: fn(Hole) -> Bool) -> Bool {
  @whole() is some(all) and @any_in_span(all, may_matter, passes)
}

fn Holes.any_in_span(
  self,
  span: Span,
  may_matter: fn(Envelope) -> Bool,
  passes: fn(Hole) -> Bool,
) -> Bool {
  require span.end <= @holes.size

  decreases span.height()

  if not may_matter(@envelope(span)) { return false }
  if span.is_single() { return passes(@holes[span.start]) }
  (early, late) = span.halves()
  @any_in_span(early, may_matter, passes) or @any_in_span(late, may_matter, passes)
}
