// A line of connected edges, indexed so that a query visits few of them.
//
// The index is a strip tree. It halves the edges again and again, and keeps how far each run
// of them strays from its chord. That doesn't depend on direction, so it serves boxes at any angle.
// A run that goes to and fro strays so far that it seems to be everywhere, so it has an envelope
// too.

import ./envelope { Envelope }
import ./footprint { Footprint }
import ./geometry { Point, Rect, Segment, negligible_length }
import ./span { Span }
import ./walk { Next }

// A shorter run is quicker to search than to enclose.
const fewest_enclosed = 16

// A connected run of edges between the ends of `chord`, which stays within `spread` of it. A wall
// that a box has to keep a spacing from has that taken off its spread.
pub data Wall { chord: Segment, spread: F64 }

// Returns a clearance that the box can't exceed, if it's at `center` and is clear of the wall. So a
// negative answer means that it isn't clear. For a single edge, this is the exact gap.
pub fn Wall.limit(self, box: Footprint, center: Point) -> F64 { box.gap(center, @chord) + @spread }

// The wall with the lowest limit that a query has found.
pub data Nearest { wall: Wall, gap: F64 }

pub type Polyline {
  pub readonly points: List<Point>,
  // Each run is a Span of edges, where edge i goes from point i to the next.
  spreads: List<F64>,
  // These are boxed since few runs have one.
  envelopes: List<Box<Envelope>?>,
  // A run that strays no more than this is straight but for rounding, and counts as one wall. The
  // search can settle a corridor between two long walls at once, but not one between many short
  // ones.
  straight_spread: F64,
} where spreads.size > 0 and points.size == spreads.size + 1 and envelopes.size == spreads.size

// `bounds` are those of the points.
pub fn Polyline.new(take points: List<Point>, bounds: Rect) -> Polyline {
  require points.size > 1

  largest = max(bounds.min.max_abs_component(), bounds.max.max_abs_component())
  var line = Polyline {
    spreads: List.filled(points.size - 1, 0.0),
    envelopes: List.filled(points.size - 1, none),
    straight_spread: 4.0 * F64.epsilon() * largest,
    points,
  }

  line.measure_runs(line.whole())
  line
}

fn Polyline.measure_runs(edit self, run: Span) {
  require run.end <= @spreads.size

  claim @spreads.size == old @spreads.size
  decreases run.height()

  if run.is_single() { return }
  chord = @chord(run)
  var spread = 0.0
  for point in @points[run.start + 1..run.end] { spread = max(spread, chord.distance_to(point)) }
  @spreads[run.middle()] = spread
  if run.size() >= fewest_enclosed and spread > (chord.to - chord.from).length() / 4.0 {
    @envelopes[run.middle()] = Box.of(Envelope.of_path(@points[run.start..=run.end]))
  }

  (early, late) = run.halves()
  @measure_runs(early)
  @measure_runs(late)
}

// Cuts the line into stretches that stray no more than `most_spread` from their chords.
pub fn Polyline.stretches(self, most_spread: F64) -> List<Polyline> {
  @stretches_of(@whole(), most_spread)
}

fn Polyline.stretches_of(self, run: Span, most_spread: F64) -> List<Polyline> {
  require run.end <= @spreads.size

  decreases run.height()

  if not run.is_single() and @wall(run).spread > most_spread {
    (early, late) = run.halves()
    return @stretches_of(early, most_spread) + @stretches_of(late, most_spread)
  }

  // A run is halved the same way wherever it starts, so it needn't be measured again.
  [
    Polyline {
      points: copy @points[run.start..=run.end],
      spreads: copy @spreads[run.start..run.end],
      envelopes: copy @envelopes[run.start..run.end],
      straight_spread: @straight_spread,
    },
  ]
}

pub fn Polyline.enclose(self) -> Envelope { Envelope.of_path(@points) }

fn Polyline.whole(self) -> Span { Span { start: 0, end: @spreads.size } }

fn Polyline.chord(self, run: Span) -> Segment {
  require run.end <= @spreads.size

  Segment { from: @points[run.start], to: @points[run.end] }
}

fn Polyline.wall(self, run: Span) -> Wall {
  require run.end <= @spreads.size

  Wall { chord: @chord(run), spread: if run.is_single() { 0.0 } else { @spreads[run.middle()] } }
}

fn Polyline.envelope(self, run: Span) -> read Envelope? {
  require run.end <= @spreads.size

  if not run.is_single() and @envelopes[run.middle()] is some(boxed) { boxed.value } else { none }
}

// The gap from a box to a run is at least `least`, and `most` is the limit that its wall gives.
data Gaps { least: F64, most: F64 }

inline fn Polyline.gaps(self, run: Span, box: Footprint, center: Point) -> Gaps {
  require run.end <= @spreads.size

  wall = @wall(run)
  chord_gap = box.gap(center, wall.chord)
  var least = chord_gap - wall.spread
  if @envelope(run) is some(around) { least = max(least, around.least_gap(box, center)) }
  Gaps { least, most: chord_gap + wall.spread }
}

// Returns the wall that's nearest to the box. If the gap is positive, it's the distance from the
// box to the line, apart from rounding. Otherwise they touch.
pub fn Polyline.nearest(self, box: Footprint, center: Point) -> Nearest {
  var nearest = Nearest { wall: @wall(@whole()), gap: F64.infinity() }
  @find_nearer(box, center, edit nearest)
  nearest
}

// Replaces `nearest` if one of this line's walls is nearer.
pub fn Polyline.find_nearer(self, box: Footprint, center: Point, edit nearest: Nearest) {
  @search_run(@whole(), @gaps(@whole(), box, center), box, center, edit nearest)
}

fn Polyline.search_run(
  self,
  run: Span,
  gaps: Gaps,
  box: Footprint,
  center: Point,
  edit nearest: Nearest,
) {
  require run.end <= @spreads.size

  decreases run.height()

  wall = @wall(run)
  if gaps.most < nearest.gap { nearest = Nearest { wall, gap: gaps.most } }
  if run.is_single() or wall.spread <= @straight_spread or gaps.least >= nearest.gap { return }

  // The nearer half goes first, since it often rules out the other.
  var (near, far) = run.halves()
  var near_gaps = @gaps(near, box, center), far_gaps = @gaps(far, box, center)
  if far_gaps.least < near_gaps.least {
    (near, far) = (far, near)
    (near_gaps, far_gaps) = (far_gaps, near_gaps)
  }

  @search_run(near, near_gaps, box, center, edit nearest)
  @search_run(far, far_gaps, box, center, edit nearest)
}

// Whether two lines are more than `distance` apart. It visits each of the other's edges.
pub fn Polyline.is_apart_from(self, other: Polyline, distance: F64) -> Bool {
  for i in 0..other.spreads.size {
    (from, to) = (other.points[i], other.points[i + 1])
    length = (to - from).length()
    line = if length > negligible_length {
      Footprint.line(length, (to - from) / length)
    } else {
      Footprint.point()
    }

    if not (@nearest(line, from.mix(to, 0.5)).gap > distance) { return false }
  }

  true
}

// Visits the edges that are within `distance` of `area`, in order.
pub fn Polyline.walk(
  self,
  area: Envelope,
  distance: F64,
  visit: fn(Segment) -> Next,
) -> ignorable Next {
  @walk_run(@whole(), area, distance, visit)
}

fn Polyline.walk_run(
  self,
  run: Span,
  area: Envelope,
  distance: F64,
  visit: fn(Segment) -> Next,
) -> Next {
  require run.end <= @spreads.size

  decreases run.height()

  if @gaps(run, area.box, area.center).least > distance { return :go_on }
  if run.is_single() { return visit(@chord(run)) }
  (early, late) = run.halves()
  if @walk_run(early, area, distance, visit) is :stop { return :stop }
  @walk_run(late, area, distance, visit)
}

// Returns the sum of `Segment.ray_crossing` over the edges.
pub fn Polyline.ray_crossings(self, point: Point) -> Int { @run_crossings(@whole(), point) }

fn Polyline.run_crossings(self, run: Span, point: Point) -> Int {
  require run.end <= @spreads.size

  claim -run.size() <= result <= run.size()
  decreases run.height()

  // A run can't pass on the other side of a point that's beyond its spread or outside its envelope,
  // so its chord will do.
  wall = @wall(run)
  if run.is_single()
      or wall.chord.distance_to(point) > wall.spread
      or (@envelope(run) is some(around) and not around.contains(point)) {
    return wall.chord.ray_crossing(point)
  }

  (early, late) = run.halves()
  @run_crossings(early, point) + @run_crossings(late, point)
}
