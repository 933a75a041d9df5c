// Figures, grouped by position so that a query skips those that are far away.

import ./envelope { Envelope }
import ./figure { Figure }
import ./footprint { Footprint }
import ./geometry { Point, Segment }
import ./polyline { Nearest, Wall }
import ./ring { Ring }
import ./span { Span }
import ./walk { Next, stop_if }

// A ring that goes around some point, and the box of its envelope.
pub data Cover { ring: read Ring, box: Footprint }

pub type Figures {
  // These are ordered so that the figures of each span lie close together.
  figures: List<Figure>,
  span_envelopes: List<Envelope>,
} where span_envelopes.size == figures.size

pub fn Figures.new(take figures: List<Figure>) -> Figures {
  var grouped = Figures { span_envelopes: figures.map(figure => figure.envelope), figures }
  if grouped.whole() is some(all) { grouped.group(all) }
  grouped
}

// Sorts a span's figures so that halving it separates them.
fn Figures.group(edit self, span: Span) {
  require span.end <= @figures.size

  claim @figures.size == old @figures.size
  decreases span.height()

  if span.is_single() { return }
  parts = @figures[span.start..span.end].map(figure => figure.envelope)
  around = Envelope.of_parts(parts)
  @span_envelopes[span.middle()] = around

  axis = parting_axis(parts, around.box)
  @figures[span.start..span.end].sort_by(figure => figure.envelope.center.dot(axis))

  (early, late) = span.halves()
  @group(early)
  @group(late)
}

// Returns the axis of `around` to sort its parts along. That's its longer one, unless the parts
// reach so far that the two halves would overlap. Then it's the one that they take up less of.
fn parting_axis(parts: [Envelope], around: Footprint) -> Point {
  var total = Point.zero()
  for part in parts { total += around.reach_of(part.box) }
  share = (total / F64(parts.size)).over(around.half)
  is_crowded = share.x > 0.25 or share.y > 0.25
  is_along = if is_crowded { share.x < share.y } else { around.half.x >= around.half.y }
  if is_along { around.baseline } else { around.baseline.perpendicular() }
}

pub fn Figures.count(self) -> Size { @figures.size }

pub fn Figures.items(self) -> [Figure] { @figures }

fn Figures.whole(self) -> Span? {
  if @figures.is_empty() { none } else { Span { start: 0, end: @figures.size } }
}

fn Figures.envelope(self, span: Span) -> Envelope {
  require span.end <= @figures.size

  if span.is_single() { @figures[span.start].envelope } else { @span_envelopes[span.middle()] }
}

// Visits the figures, but skips a figure or a group unless its envelope `may_matter`.
pub fn Figures.walk(
  self,
  may_matter: fn(Envelope) -> Bool,
  visit: fn(Figure) -> Next,
) -> ignorable Next {
  @walk_span(@whole() else return :go_on, may_matter, (figure, _) => visit(figure))
}

// A visitor can't keep a borrow of what it's given, so this gives it the position too.
fn Figures.walk_span(
  self,
  span: Span,
  may_matter: fn(Envelope) -> Bool,
  visit: fn(Figure, Size) -> Next,
) -> ignorable Next {
  require span.end <= @figures.size

  decreases span.height()

  if not may_matter(@envelope(span)) { return :go_on }
  if span.is_single() { return visit(@figures[span.start], span.start) }
  (early, late) = span.halves()
  if @walk_span(early, may_matter, visit) is :stop { return :stop }
  @walk_span(late, may_matter, visit)
}

// Visits the edges that are within `distance` of `area`.
pub fn Figures.walk_edges(
  self,
  area: Envelope,
  distance: F64,
  visit: fn(Segment) -> Next,
) -> ignorable Next {
  @walk(
    part => part.may_be_within(distance, area),
    figure => figure.edges().walk(area, distance, visit),
  )
}

// Whether any figure goes around the point.
pub fn Figures.cover(self, point: Point) -> Bool {
  @walk(part => part.contains(point), figure => stop_if(figure.fills(point))) is :stop
}

// Returns the rings that go around the point, apart from any that are shorter than `shortest`.
pub fn Figures.over(self, point: Point, shortest: F64) -> List<Cover> {
  var found = List<Cover>()
  @walk_span(
    @whole() else return [],
    part => part.contains(point) and part.box.half.length() * 2.0 >= shortest,
    (figure, at) => {
      if @figures.get(at)?.ring() is some(ring) and ring.winding(point) != 0 {
        found.push(Cover { ring, box: figure.envelope.box })
      }

      :go_on
    },
  )

  found
}

// The gap is infinite if there are no figures.
pub fn Figures.nearest_to(self, point: Point) -> Nearest {
  nowhere = Wall { chord: Segment { from: point, to: point }, spread: F64.infinity() }
  var nearest = Nearest { wall: nowhere, gap: F64.infinity() }
  @find_nearer(Footprint.point(), point, edit nearest)
  nearest
}

// Replaces `nearest` if a wall of one of the figures is nearer.
pub fn Figures.find_nearer(self, box: Footprint, center: Point, edit nearest: Nearest) {
  if @whole() is some(all) { @search_span(all, box, center, edit nearest) }
}

fn Figures.search_span(self, span: Span, box: Footprint, center: Point, edit nearest: Nearest) {
  require span.end <= @figures.size

  decreases span.height()

  if span.is_single() {
    return @figures[span.start].edges().find_nearer(box, center, edit nearest)
  }

  var (near, far) = span.halves()
  var near_gap = @envelope(near).least_gap(box, center)
  var far_gap = @envelope(far).least_gap(box, center)
  if far_gap < near_gap {
    swap(edit near, edit far)
    swap(edit near_gap, edit far_gap)
  }

  if near_gap < nearest.gap { @search_span(near, box, center, edit nearest) }
  if far_gap < nearest.gap { @search_span(far, box, center, edit nearest) }
}
