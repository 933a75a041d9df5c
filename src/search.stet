// Finds the spot that gives a box the most clearance, by branch and bound.
//
// The places where the box's center could go are split into cells. Each cell has a bound on the
// clearance anywhere in it, and the one with the highest bound is split next. The search ends when
// no cell could beat the best spot by more than the precision.

import vectors { vec2 }
import ./bundles
import ./footprint { Footprint }
import ./geometry { Point, Rect, Segment }
import ./pieces { Piece }
import ./region { Region }
import ./ring { Wall }

// A cell that more bundles of edges cross than this is cheaper to split than to cut into pieces.
const most_bundles = 8

// A cell is settled once it's as small as the margin, which takes under 90 splits. So no cell gets
// this deep, and the limit is here so that the search ends whatever its floats do.
const most_splits = 128

type Splits = Int where 0 <= it <= most_splits

pub data Spot { center: Point, clearance: F64 }

// What was learned by trying the box at one point. If the box fits there, `score` is its clearance.
// Either way, a spot at a distance d has no more clearance than score + d.
data Sample { at: Point, score: F64, wall: Wall }

// The corners are in the order of Rect.corners.
data Cell { corners: [Sample; 4], bound: F64, splits_left: Splits }

// The best spot so far has no center until the box has fitted somewhere.
type Search {
  region: read Region,
  box: Footprint,
  precision: F64,
  center: Point? = none,
  clearance: F64 = 0.0,
}

// Rounding uses up a few margins of any precision, and the search needs some left in order to end.
pub fn finest_precision(margin: F64) -> F64 { margin * 8.0 }

// Returns a spot whose clearance is within `precision` of the best. It only returns none if no spot
// has more clearance than `precision`.
pub fn roomiest_spot(region: Region, box: Footprint, precision: F64) -> Spot? {
  proved require not (precision < finest_precision(region.margin))

  claim terminates

  room = Rect { min: region.bounds().min + box.reach(), max: region.bounds().max - box.reach() }
  if not room.has_area() { return none }

  // The middle is tried first so that it wins a tie, as it does all along a plain strip.
  var search = Search { region, box, precision }
  _ = search.sample(room.center())

  var cells = Heap<Cell>()
  cells.push(search.first_cell(room), is_more_promising)

  while cells.pop(is_more_promising) is some(cell) and cell.bound > search.target() {
    decreases total_weight(cells.items())

    if cell.splits_left > 0 { search.queue_halves(cell, edit cells) }
  }

  Spot { center: try search.center, clearance: search.clearance }
}

// A cell outweighs its two halves together.
spec fn Cell.weight(self) -> Int {
  claim result >= 1

  3.power(@splits_left)
}

spec fn total_weight(cells: [Cell]) -> Int {
  claim result >= 0

  cells.sum(cell => cell.weight())
}

fn is_more_promising(a: Cell, b: Cell) -> Bool { a.bound > b.bound }

// A cell is only worth splitting if its bound is above this.
fn Search.target(self) -> F64 { @clearance + @precision - @region.margin }

// Tries the box at a point, and keeps that spot if it's the best so far.
fn Search.sample(edit self, at: Point) -> Sample {
  if not @region.contains(at) {
    // The center would have to reach an edge, and then go on until the box was clear of it.
    nearest = @region.nearest(Footprint.point(), at)
    return Sample { at, score: -nearest.gap - @box.inner_radius(), wall: nearest.wall }
  }

  // The margin keeps a rounding error from making a box that touches an edge seem to fit.
  nearest = @region.nearest(@box, at)
  if nearest.gap > @clearance + @region.margin {
    @center = at
    @clearance = nearest.gap
  }

  Sample { at, score: nearest.gap, wall: nearest.wall }
}

fn Search.first_cell(edit self, rect: Rect) -> Cell {
  [a, b, c, d] = rect.corners()
  @cell([@sample(a), @sample(b), @sample(c), @sample(d)], most_splits)
}

fn Search.queue_halves(edit self, cell: Cell, edit cells: Heap<Cell>) {
  require cell.splits_left > 0

  claim total_weight(cells.items()) < total_weight(old cells.items()) + cell.weight()

  (early, late) = @split(cell)
  prove early.weight() + late.weight() < cell.weight()
  @queue(early, edit cells)
  @queue(late, edit cells)
}

fn Search.queue(self, cell: Cell, edit cells: Heap<Cell>) {
  claim total_weight(cells.items()) <= total_weight(old cells.items()) + cell.weight()

  if cell.bound > @target() { cells.push(cell, is_more_promising) }
}

// Halves a cell across its longer side.
fn Search.split(edit self, cell: Cell) -> (Cell, Cell) {
  require cell.splits_left > 0

  claim result.0.splits_left == cell.splits_left - 1
    and result.1.splits_left == cell.splits_left - 1

  splits_left = cell.splits_left - 1
  [a, b, c, d] = cell.corners
  extent = c.at - a.at
  middle = (a.at + c.at) * 0.5
  if extent.x >= extent.y {
    low = @sample(vec2(middle.x, a.at.y))
    high = @sample(vec2(middle.x, c.at.y))
    (@cell([a, low, high, d], splits_left), @cell([low, b, c, high], splits_left))
  } else {
    left = @sample(vec2(a.at.x, middle.y))
    right = @sample(vec2(c.at.x, middle.y))
    (@cell([a, b, right, left], splits_left), @cell([left, right, c, d], splits_left))
  }
}

// Bounds a cell, and only goes on to a costlier bound if the cell is still worth splitting.
fn Search.cell(edit self, corners: [Sample; 4], splits_left: Splits) -> Cell {
  [a, b, c, d] = corners
  rect = Rect { min: a.at, max: c.at }

  // Every point of the cell is within half its diagonal of some corner.
  radius = rect.radius()
  var bound = max(max(a.score, b.score), max(c.score, d.score)) + radius

  if bound > @target() {
    bound = min(bound, bound_by_walls([a.wall, b.wall, c.wall, d.wall], rect.corners(), @box))
  }

  // Splitting would settle the outside of the shape only once the radius was down to this. The more
  // cells that would take, the more cuts are worth making instead.
  settling_radius = @target() + @box.inner_radius()
  most_cuts = (radius / settling_radius / 2.0).to_int_clamped(0, 1 << 40)
  if bound > @target()
      and most_cuts >= most_bundles
      and @bound_by_pieces(rect, most_cuts) is some(tighter) {
    bound = min(bound, tighter)
  }

  Cell { corners, bound, splits_left }
}

// Bounds the clearance over the convex polygon with these corners.
//
// The clearance is at most the mean of any two walls' limits. That mean is convex, so it's highest
// at a corner. Between two facing walls it hardly varies, so this settles a whole corridor at once,
// where the scores would need cells as small as the precision all along it.
fn bound_by_walls(walls: [Wall], corners: [Point], box: Footprint) -> F64 {
  count = corners.size
  if count == 0 { return -F64.infinity() }

  // Each wall has a row, with its limit at each corner.
  var limits = List<F64>()
  limits.reserve(16)  // A cell has four walls and four corners.
  for wall in walls {
    for corner in corners { limits.push(wall.limit(box, corner)) }
  }

  var bound = F64.infinity()
  last_row = limits.size - count
  for one in 0..=last_row by count {
    for other in one..=last_row by count {
      var highest = -F64.infinity()
      for at in 0..count {
        highest = max(highest, limits[one + at] + limits[other + at])
      }

      bound = min(bound, highest / 2.0)
    }
  }

  bound
}

// A wall doesn't know which side of it is outside, so the room on both sides of a sliver would keep
// its cells alive. This cuts a cell along the edges that cross it, and bounds only the pieces that
// are inside. It returns none if there are too many edges.
fn Search.bound_by_pieces(edit self, rect: Rect, most_cuts: Size) -> F64? {
  edges = try edges_to_cut_along(@region, rect, most_cuts)
  walls = edges.map(edge => Wall { chord: edge, spread: 0.0 })
  var bound = -F64.infinity()
  for piece in pieces.cut(rect, edges, @region.margin / 16.0) {
    if not @region.contains(piece.middle()) { continue }
    middle = @sample(piece.middle())
    bound = max(bound, bound_of_piece(@region, @box, piece, middle, walls))
  }

  bound
}

// `cuts` are the edges that cross the piece's cell.
fn bound_of_piece(
  region: Region,
  box: Footprint,
  piece: Piece,
  middle: Sample,
  cuts: [Wall],
) -> F64 {
  // Pairing every cut with every other would be slow, and those at the corners matter most.
  var walls = piece.corners.filter_map(corner => cuts.min_by(cut => cut.limit(box, corner)))
  walls.push(middle.wall)
  bound = bound_by_walls(walls, piece.corners, box)

  // A narrow corridor's far side may be just outside the cell. Finding it is costly, so that's left
  // to splitting unless the piece is far longer than it has room.
  is_narrow = piece.corners.any(corner => (corner - middle.at).length() > 64.0 * bound)
  if not (bound > 0.0 and is_narrow) { return bound }
  for corner in piece.corners { walls.push(region.nearest(box, corner).wall) }
  bound_by_walls(walls, piece.corners, box)
}

// Returns all the edges that cross a cell, or none if they're too many or make too many bundles. It
// asks for a few at first, since a large cell may have millions.
fn edges_to_cut_along(region: Region, rect: Rect, most_cuts: Size) -> List<Segment>? {
  var most = min(most_bundles, most_cuts)
  loop {
    decreases most_cuts - most

    edges = region.edges_near(Footprint.covering(rect), rect.center(), most + 1)
    if bundles.exceed(edges, rect, most_bundles) { return none }
    if edges.size <= most { return edges }
    if most >= most_cuts { return none }
    most = min(2 * most + 1, most_cuts)
  }
}
