// Finds out whether a rectangle has nothing visible in it.
//
// A sample only knows its nearest edge, even if that's buried under something else. So a search
// would have to split its cells until they fitted between all such edges. This instead asks what
// blocks the middle of a piece, and cuts the piece only along that ring's edges. A piece that none
// of them crosses is blocked all over, whatever else lies in it.

import ./envelope { Envelope }
import ./footprint { Footprint }
import ./geometry { Point, Rect, Segment }
import ./parity
import ./pieces { Crossing, Line, Piece }
import ./region { Region }
import ./ring { Ring }
import ./rounding
import ./walk { gather }

// Cutting along a curve would leave one piece with ever more corners, so that one is halved.
const most_corners = 8

// It's quicker to make this many cuts along a hole than to see whether it follows the outline.
const few_cuts = 8

// Returns none if no point in the region has more clearance than its margin. Otherwise it returns
// an edge beside which one may.
pub fn find_opening(region: Region) -> Segment? {
  Survey { region, shortest: 0.0 }.find_opening(region.bounds(), Int.max_value())
}

// Whether it takes at most this many steps to show that no point in the cell has more clearance
// than the region's margin. Holes that are small for the cell are left to the search's splitting.
pub fn is_blocked(region: Region, cell: Rect, most_steps: Int) -> Bool {
  Survey { region, shortest: cell.radius() / 2.0 }.find_opening(cell, most_steps) is none
}

// It doesn't try a hole that's shorter than `shortest`.
data Survey { region: read Region, shortest: F64 }

// What to do with a piece. An open one may have room beside the edge.
type Verdict = blocked | cut(Line) | open(Segment)

// A ring that has a piece's middle on its wrong side, `depth` from its nearest edge. `share` is
// roughly how much of the piece a ring of its size and direction could block.
data Blocker { ring: read Ring, depth: F64, share: F64, is_outline: Bool = false }

fn Survey.safe_distance(self) -> F64 { rounding.safe_distance(@region.margin) }

fn Survey.find_opening(self, rect: Rect, most_steps: Int) -> Segment? {
  var pending: List<Piece> = [Piece { corners: rect.corners() }]
  for _ in 0..most_steps {
    var piece = try pending.pop()
    match @judge(piece) {
      :blocked => {}
      :open(edge) => return edge
      :cut(line) => {
        pending.push(piece.split_off(line))
        pending.push(piece)
      }
    }
  }

  @region.nearest(Footprint.point(), (try pending.pop()).middle()).wall.chord
}

fn Survey.judge(self, piece: Piece) -> Verdict {
  if piece.corners.is_empty() { return :blocked }
  if @halving_cut(piece) is some(line) { return :cut(line) }
  area = Envelope.of_path(piece.corners)
  if @best_blocker(piece.middle(), area.box) is some(blocker) {
    @judge_under(blocker, piece, area)
  } else {
    @judge_unblocked(piece)
  }
}

// Returns a diagonal of the piece, if it has too many corners.
fn Survey.halving_cut(self, piece: Piece) -> Line? {
  corners = piece.corners
  if corners.size <= most_corners { return none }
  @cut_along(Segment { from: corners[0], to: corners[corners.size / 2] }, piece)
}

// The blocker has the piece's middle, and so has all of the piece unless its edges pass through it.
// `area` is the piece's envelope.
fn Survey.judge_under(self, blocker: Blocker, piece: Piece, area: Envelope) -> Verdict {
  // Most edges have something visible beside them, so one is tried before all are gathered.
  first = @crossings(blocker.ring, piece, area, 1).first() else return :blocked
  if @is_exposed(first) { return :open(first.part) }

  borders = @borders(blocker, piece, area)
  if borders.get(borders.size / 2) is some(median) { :cut(median.line) } else { :blocked }
}

// Returns the blocker's edges in the piece that may have room beyond them. A retraced edge has
// none, whether the outline runs along itself or a hole runs along the outline.
fn Survey.borders(self, blocker: Blocker, piece: Piece, area: Envelope) -> List<Crossing> {
  crossings = @crossings(blocker.ring, piece, area)
  if blocker.is_outline { return parity.unpaired(crossings) }
  if crossings.size <= few_cuts { return crossings }
  if @is_outline_retraced(blocker.ring, crossings, piece, area) { [] } else { crossings }
}

// Whether the hole is wherever the outline has its inside, all over the piece. A visible point is
// in the outline and not the hole, so the two would go around it an odd number of times in all.
fn Survey.is_outline_retraced(
  self,
  hole: Ring,
  crossings: [Crossing],
  piece: Piece,
  area: Envelope,
) -> Bool {
  (outline, middle) = (@region.outline, piece.middle())
  outline.winding(middle).floor_mod(2) == hole.winding(middle).floor_mod(2)
    and outline.edges.nearest(Footprint.point(), middle).gap > @safe_distance()
    and parity.unpaired(crossings + @crossings(outline, piece, area)).is_empty()
}

// Nothing surely blocks the piece's middle, so it's either visible or on an edge, as it is where
// two holes meet.
fn Survey.judge_unblocked(self, piece: Piece) -> Verdict {
  middle = piece.middle()
  wall = @region.nearest(Footprint.point(), middle).wall
  if piece.corners.all(corner => wall.limit(Footprint.point(), corner) <= @region.margin) {
    return :blocked
  }

  if not (wall.chord.distance_to(middle) <= @safe_distance()) { return :open(wall.chord) }
  if @cut_along(wall.chord, piece) is some(line) { return :cut(line) }

  // The piece is a sliver that runs on past the wall's end, or the wall is a dot.
  farthest = piece.corners.max_by(corner => (corner - middle).length_squared()) else middle
  across = Segment { from: middle, to: middle + (farthest - middle).perpendicular() }
  if @cut_along(across, piece) is some(line) { :cut(line) } else { :open(wall.chord) }
}

// Returns the segment's line, if that passes through the piece.
fn Survey.cut_along(self, segment: Segment, piece: Piece) -> Line? {
  line = try Line.of(segment, rounding.cut_tolerance(@region.margin))
  if piece.straddles(line) { line } else { none }
}

// The ring that lies along a piece is preferred to a thicker one that lies across it. Otherwise two
// sets of long, thin holes would be cut at all their crossings.
fn Survey.best_blocker(self, middle: Point, area: Footprint) -> Blocker? {
  var best: Blocker? = none
  for cover in @region.rings_over(middle, @shortest) {
    half = cover.box.half
    shares = half.over(half.max(cover.box.reach_of(area)))
    other = @blocker(cover.ring, middle, shares.x * shares.y) else continue
    if best is some(so_far) and (so_far.share, so_far.depth) >= (other.share, other.depth) {
      continue
    }

    best = other
  }

  if @region.outline.winding(middle) % 2 != 0 { return best }
  outside = @blocker(@region.outline, middle, 1.0) else return best
  if best is some(hole) and hole.depth >= outside.depth { return best }
  Blocker { ..outside, is_outline: true }
}

fn Survey.blocker(self, ring: Ring, middle: Point, share: F64) -> Blocker? {
  from ring

  depth = ring.edges.nearest(Footprint.point(), middle).gap
  if depth > @safe_distance() { Blocker { ring, depth, share } } else { none }
}

// Returns the ring's edges that pass through the piece, in order. `area` is the piece's envelope.
fn Survey.crossings(
  self,
  ring: Ring,
  piece: Piece,
  area: Envelope,
  most: Int = Int.max_value(),
) -> List<Crossing> {
  var found = List<Crossing>()
  ring.edges.walk(area, @region.margin, edge => {
    line = @cut_along(edge, piece) else return :go_on
    part = piece.part_of(edge, line) else return :go_on
    gather(edit found, Crossing { part, line }, most)
  })

  found
}

// Whether the region is visible just beside the crossing's middle.
fn Survey.is_exposed(self, crossing: Crossing) -> Bool {
  middle = crossing.part.from.mix(crossing.part.to, 0.5)
  step = crossing.line.along.perpendicular() * @region.margin * 2.0
  [middle + step, middle - step].any(point => {
    @region.contains(point) and @region.edges_near(Footprint.point(), point, 1).is_empty()
  })
}
