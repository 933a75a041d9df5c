// Solid rings, such as a shape's holes, grouped by position so that a query skips those that are
// far away.

import ./envelope { Envelope }
import ./footprint { Footprint }
import ./geometry { Point, Segment }
import ./ring { Nearest, Ring }
import ./span { Span }
import ./walk { Next, stop_if }

// One large obstacle may be beside many shapes, so it's shared. Sharing a shape's own holes too
// would slow a search among many of them by nearly a tenth.
type Held = alone(Ring) | in_common(Frozen<Ring>)

pub type Hole { held: Held, pub readonly envelope: Envelope }

pub fn Hole.new(take ring: Ring) -> Hole { Hole { envelope: ring.enclose(), held: :alone(ring) } }

// Returns a hole that's cheap to copy.
pub fn Hole.sharing(take ring: Ring) -> Hole {
  Hole { envelope: ring.enclose(), held: :in_common(Frozen.of(ring)) }
}

pub fn Hole.ring(self) -> read Ring {
  match @held {
    :alone(ring) => ring
    :in_common(ring) => ring.value
  }
}

pub type Holes {
  // These are ordered so that the holes of each span lie close together.
  holes: List<Hole>,
  span_envelopes: List<Envelope>,
} where span_envelopes.size == holes.size

pub fn Holes.new(take holes: List<Hole>) -> Holes {
  var grouped = Holes { span_envelopes: holes.map(hole => hole.envelope), holes }
  if grouped.whole() is some(all) { grouped.group(all) }
  grouped
}

// Sorts a span's holes so that halving it separates them.
fn Holes.group(edit self, span: Span) {
  require span.end <= @holes.size

  claim @holes.size == old @holes.size
  decreases span.height()

  if span.is_single() { return }
  parts = @holes[span.start..span.end].map(hole => hole.envelope)
  around = Envelope.of_parts(parts)
  @span_envelopes[span.middle()] = around

  axis = parting_axis(parts, around.box)
  @holes[span.start..span.end].sort_by(hole => hole.envelope.center.dot(axis))

  (early, late) = span.halves()
  @group(early)
  @group(late)
}

// Returns the axis of `around` to sort its parts along. That's its longer one, unless the parts
// reach so far that the two halves would overlap. Then it's the one that they take up less of.
fn parting_axis(parts: [Envelope], around: Footprint) -> Point {
  var total = Point.zero()
  for part in parts { total += around.reach_of(part.box) }
  share = (total / F64(parts.size)).over(around.half)
  is_crowded = share.x > 0.25 or share.y > 0.25
  is_along = if is_crowded { share.x < share.y } else { around.half.x >= around.half.y }
  if is_along { around.baseline } else { around.baseline.perpendicular() }
}

pub fn Holes.count(self) -> Size { @holes.size }

pub fn Holes.items(self) -> [Hole] { @holes }

fn Holes.whole(self) -> Span? {
  if @holes.is_empty() { none } else { Span { start: 0, end: @holes.size } }
}

fn Holes.envelope(self, span: Span) -> Envelope {
  require span.end <= @holes.size

  if span.is_single() { @holes[span.start].envelope } else { @span_envelopes[span.middle()] }
}

// Visits the holes, but skips a hole or a group unless its envelope `may_matter`.
pub fn Holes.walk(
  self,
  may_matter: fn(Envelope) -> Bool,
  visit: fn(Hole) -> Next,
) -> ignorable Next {
  @walk_span(@whole() else return :go_on, may_matter, (hole, _) => visit(hole))
}

// A visitor can't keep a borrow of what it's given, so this gives it the position too.
fn Holes.walk_span(
  self,
  span: Span,
  may_matter: fn(Envelope) -> Bool,
  visit: fn(Hole, Size) -> Next,
) -> ignorable Next {
  require span.end <= @holes.size

  decreases span.height()

  if not may_matter(@envelope(span)) { return :go_on }
  if span.is_single() { return visit(@holes[span.start], span.start) }
  (early, late) = span.halves()
  if @walk_span(early, may_matter, visit) is :stop { return :stop }
  @walk_span(late, may_matter, visit)
}

// Visits the edges that are within `distance` of `area`.
pub fn Holes.walk_edges(
  self,
  area: Envelope,
  distance: F64,
  visit: fn(Segment) -> Next,
) -> ignorable Next {
  @walk(
    part => part.may_be_within(distance, area),
    hole => hole.ring().walk_edges(area, distance, visit),
  )
}

// Whether any hole goes around the point.
pub fn Holes.cover(self, point: Point) -> Bool {
  @walk(part => part.contains(point), hole => stop_if(hole.ring().winding(point) != 0)) is :stop
}

// Returns the holes that go around the point, apart from any that are shorter than `shortest`.
pub fn Holes.over(self, point: Point, shortest: F64) -> List<read Hole> {
  var found = List<read Hole>()
  @walk_span(
    @whole() else return [],
    part => part.contains(point) and part.box.half.length() * 2.0 >= shortest,
    (_, at) => {
      if @holes.get(at) is some(hole) and hole.ring().winding(point) != 0 { found.push(hole) }
      :go_on
    },
  )

  found
}

// Replaces `nearest` if a wall of one of the holes is nearer.
pub fn Holes.find_nearer(self, box: Footprint, center: Point, edit nearest: Nearest) {
  if @whole() is some(all) { @search_span(all, box, center, edit nearest) }
}

fn Holes.search_span(self, span: Span, box: Footprint, center: Point, edit nearest: Nearest) {
  require span.end <= @holes.size

  decreases span.height()

  if span.is_single() {
    return @holes[span.start].ring().find_nearer(box, center, edit nearest)
  }

  var (near, far) = span.halves()
  var near_gap = @envelope(near).least_gap(box, center)
  var far_gap = @envelope(far).least_gap(box, center)
  if far_gap < near_gap {
    swap(edit near, edit far)
    swap(edit near_gap, edit far_gap)
  }

  if near_gap < nearest.gap { @search_span(near, box, center, edit nearest) }
  if far_gap < nearest.gap { @search_span(far, box, center, edit nearest) }
}
