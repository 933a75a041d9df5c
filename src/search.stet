// Finds the spot that gives a box the most clearance, by branch and bound.
//
// The places where the box's center could go are split into cells. Each cell has a bound on the
// clearance anywhere in it, and the one with the highest bound is split next. The search ends when
// no cell could beat the best spot by more than the precision.

import arrays
import vectors { vec2 }
import ./footprint { Footprint }
import ./geometry { Point, Rect }
import ./region { Region }
import ./ring { Wall }

pub data Spot { center: Point, clearance: F64 }

// What was learned by trying the box at one point. If the box fits there, `score` is its clearance.
// Either way, a spot at a distance d has no more clearance than score + d.
data Sample { at: Point, score: F64, wall: Wall }

// The corners are in the order of Rect.corners.
data Cell { corners: [Sample; 4], bound: F64 }

// The best spot so far has no center until the box has fitted somewhere.
type Search { region: read Region, box: Footprint, center: Point? = none, clearance: F64 = 0.0 }

// Rounding uses up a few margins of any precision, and the search needs some left in order to end.
pub fn finest_precision(margin: F64) -> F64 { margin * 8.0 }

// Returns a spot whose clearance is within `precision` of the best. It only returns none if no spot
// has more clearance than `precision`.
pub fn roomiest_spot(region: Region, box: Footprint, precision: F64) -> Spot? {
  require precision >= finest_precision(region.margin)

  room = Rect { min: region.bounds().min + box.reach(), max: region.bounds().max - box.reach() }
  if not room.has_area() { return none }

  // The middle is tried first so that it wins a tie, as it does all along a plain strip.
  var search = Search { region, box }
  _ = search.sample(room.center())

  var cells = Heap<Cell>()
  corners = arrays.map(room.corners(), corner => search.sample(corner))
  cells.push(Cell.new(corners, box), is_more_promising)

  tolerance = precision - region.margin
  while cells.pop(is_more_promising) is some(cell) and cell.bound > search.clearance + tolerance {
    for half in search.split(cell) {
      if half.bound > search.clearance + tolerance { cells.push(half, is_more_promising) }
    }
  }

  Spot { center: try search.center, clearance: search.clearance }
}

fn is_more_promising(a: Cell, b: Cell) -> Bool { a.bound > b.bound }

// Tries the box at a point, and keeps that spot if it's the best so far.
fn Search.sample(edit self, at: Point) -> Sample {
  if not @region.contains(at) {
    // The center would have to reach an edge, and then go on until the box was clear of it.
    nearest = @region.nearest(Footprint.point(), at)
    return Sample { at, score: -nearest.gap - min(@box.half.x, @box.half.y), wall: nearest.wall }
  }

  // The margin keeps a rounding error from making a box that touches an edge seem to fit.
  nearest = @region.nearest(@box, at)
  if nearest.gap > @clearance + @region.margin {
    @center = at
    @clearance = nearest.gap
  }

  Sample { at, score: nearest.gap, wall: nearest.wall }
}

// Halves a cell across its longer side.
fn Search.split(edit self, cell: Cell) -> [Cell; 2] {
  [a, b, c, d] = cell.corners
  extent = c.at - a.at
  middle = (a.at + c.at) * 0.5
  if extent.x >= extent.y {
    low = @sample(vec2(middle.x, a.at.y))
    high = @sample(vec2(middle.x, c.at.y))
    [Cell.new([a, low, high, d], @box), Cell.new([low, b, c, high], @box)]
  } else {
    left = @sample(vec2(a.at.x, middle.y))
    right = @sample(vec2(c.at.x, middle.y))
    [Cell.new([a, b, right, left], @box), Cell.new([left, right, c, d], @box)]
  }
}

fn Cell.new(corners: [Sample; 4], box: Footprint) -> Cell {
  Cell { corners, bound: min(bound_by_scores(corners), bound_by_walls(corners, box)) }
}

// Every point of a cell is within half its diagonal of some corner.
fn bound_by_scores(corners: [Sample; 4]) -> F64 {
  [a, b, c, d] = corners
  max(max(a.score, b.score), max(c.score, d.score)) + (c.at - a.at).length() / 2.0
}

// The clearance is at most the mean of any two walls' limits. That mean is convex, so it's highest
// at one of the cell's corners. Between two facing walls it hardly varies, so this bound settles a
// whole corridor at once, where the other needs cells as small as the precision all along it.
fn bound_by_walls(corners: [Sample; 4], box: Footprint) -> F64 {
  limits =
    arrays.map(corners, seen => arrays.map(corners, corner => seen.wall.limit(box, corner.at)))
  var bound = F64.infinity()
  for one in 0..4 {
    for other in one..4 {
      var highest = -F64.infinity()
      for corner in 0..4 {
        highest = max(highest, limits[one][corner] + limits[other][corner])
      }

      bound = min(bound, highest / 2.0)
    }
  }

  bound
}
