// Finds the spot that gives a box the most clearance, by branch and bound.
//
// The places where the box's center could go are split into cells. Each cell has a bound on the
// clearance anywhere in it, and the one with the highest bound is split next. The search ends when
// no cell could beat the best spot by more than the precision.

import ./bounds { Sample, estimate_cell }
import ./footprint { Footprint }
import ./geometry { Point, Rect }
import ./region { Region }

// A cell is settled once it's as small as the margin, which takes under 90 splits. So no cell gets
// this deep, and the limit is here so that the search ends whatever its floats do.
const most_splits = 128

type Splits = Int where 0 <= it <= most_splits

pub data Spot { center: Point, clearance: F64 }

// The corners are in the order of Rect.corners.
data Cell { corners: [Sample; 4], bound: F64, splits_left: Splits }

// The best spot so far has no center until the box has fitted somewhere.
type Search {
  region: read Region,
  box: Footprint,
  precision: F64,
  center: Point? = none,
  clearance: F64 = 0.0,
}

// Rounding uses up a few margins of any precision, and the search needs some left for itself.
pub fn finest_precision(margin: F64) -> F64 { margin * 8.0 }

// Returns a spot whose clearance is within `precision` of the best. It only returns none if no spot
// has more clearance than `precision`.
pub fn roomiest_spot(region: Region, box: Footprint, precision: F64) -> Spot? {
  proved require not (precision < finest_precision(region.margin))

  claim terminates

  room = room_for(region, box)
  if not room.has_area() { return none }

  // The middle is tried first so that it wins a tie, as it does all along a plain strip.
  var search = Search { region, box, precision }
  _ = search.sample(room.center())

  var cells = Heap<Cell>()
  cells.push(search.first_cell(room), is_more_promising)

  while cells.pop(is_more_promising) is some(cell) {
    decreases total_weight(cells.items())

    if search.could_gain_from(cell) and cell.splits_left > 0 {
      search.queue_halves(cell, edit cells)
    }
  }

  Spot { center: try search.center, clearance: search.clearance }
}

// Returns where the box's center can go without the box leaving the region's bounds.
fn room_for(region: Region, box: Footprint) -> Rect {
  Rect { min: region.bounds().min + box.reach(), max: region.bounds().max - box.reach() }
}

fn Cell.rect(self) -> Rect { Rect { min: @corners[0].at, max: @corners[2].at } }

fn is_more_promising(a: Cell, b: Cell) -> Bool { a.bound > b.bound }

// Whether a cell might have a spot that beats the best one by more than the precision.
fn Search.could_gain_from(self, cell: Cell) -> Bool {
  cell.bound - (@precision - @region.margin) > @clearance
}

// Tries the box at a point, and keeps that spot if it's the best so far.
fn Search.sample(edit self, at: Point) -> Sample {
  sample = Sample.new(@region, @box, at)

  // The margin keeps a rounding error from making a box that touches an edge seem to fit.
  if sample.is_inside and sample.score > @clearance and sample.score - @region.margin > @clearance {
    @center = at
    @clearance = sample.score
  }

  sample
}

fn Search.cell(edit self, corners: [Sample; 4], splits_left: Splits) -> Cell {
  estimate = estimate_cell(@region, @box, corners, @clearance + @precision - @region.margin)
  if estimate.lead is some(lead) { _ = @sample(lead) }
  Cell { corners, bound: estimate.bound, splits_left }
}

fn Search.first_cell(edit self, rect: Rect) -> Cell {
  [a, b, c, d] = rect.corners()
  @cell([@sample(a), @sample(b), @sample(c), @sample(d)], most_splits)
}

fn Search.split(edit self, cell: Cell) -> (Cell, Cell) {
  require cell.splits_left > 0

  claim result.0.splits_left == cell.splits_left - 1
    and result.1.splits_left == cell.splits_left - 1

  splits_left = cell.splits_left - 1
  [a, b, c, d] = cell.corners
  (early, late) = cell.rect().halves()
  start = @sample(late.min)
  end = @sample(early.max)
  if cell.rect().is_wide() {
    (@cell([a, start, end, d], splits_left), @cell([start, b, c, end], splits_left))
  } else {
    (@cell([a, b, end, start], splits_left), @cell([start, end, c, d], splits_left))
  }
}

fn Search.queue_halves(edit self, cell: Cell, edit cells: Heap<Cell>) {
  require cell.splits_left > 0

  claim total_weight(cells.items()) < total_weight(old cells.items()) + cell.weight()

  (early, late) = @split(cell)
  prove early.weight() + late.weight() < cell.weight()
  @queue(early, edit cells)
  @queue(late, edit cells)
}

fn Search.queue(self, cell: Cell, edit cells: Heap<Cell>) {
  claim total_weight(cells.items()) <= total_weight(old cells.items()) + cell.weight()

  if @could_gain_from(cell) { cells.push(cell, is_more_promising) }
}

// A cell outweighs its two halves together.
spec fn Cell.weight(self) -> Int {
  claim result >= 1

  3.power(@splits_left)
}

spec fn total_weight(cells: [Cell]) -> Int {
  claim result >= 0

  cells.sum(cell => cell.weight())
}
