// Finds the spot that gives a box the most clearance, by branch and bound.
//
// The places where the box's center could go are split into cells. Each cell has a bound on the
// clearance anywhere in it, and the one with the highest bound is split next. The search ends when
// no cell could beat the best spot by more than the precision.

import ./bounds { Sample, estimate_cell }
import ./footprint { Footprint }
import ./geometry { Point, Rect }
import ./region { Region }
import ./rounding { finest_precision }

// A cell is settled once it's as small as the margin, which takes under 90 splits. So no cell gets
// this deep, and the limit is here so that the search ends whatever its floats do.
const most_splits = 128

type Splits = Int where 0 <= it <= most_splits

pub data Spot { center: Point, clearance: F64 }

// The corners are in the order of Rect.corners.
data Cell { corners: [Sample; 4], bound: F64, priority: F64, splits_left: Splits }

// The best spot so far has no center until the box has fitted somewhere.
type Search {
  region: read Region,
  box: Footprint,
  precision: F64,
  center: Point? = none,
  clearance: F64 = 0.0,
}
  claim if @center is some(center) {
    fits(@region, @box, center, @clearance)
  } else {
    identical(@clearance, 0.0)
  }

// Returns a spot whose clearance is within `precision` of the best. It only returns none if no spot
// has more clearance than `precision`.
pub fn roomiest_spot(region: Region, box: Footprint, precision: F64) -> Spot? {
  proved require not (precision < finest_precision(region.margin))

  claim if result is some(spot) { fits(region, box, spot.center, spot.clearance) }
  claim is_unbeaten(region, box, precision, result?.clearance else 0.0)

  room = room_for(region, box)
  if not room.has_area() { return none }

  // The middle is tried first so that it wins a tie, as it does all along a plain strip.
  var search = Search { region, box, precision }
  _ = search.sample(room.center())

  var cells = Heap<Cell>()
  cells.push(search.first_cell(room), is_more_promising)

  while search.next_cell(edit cells) is some(cell) {
    // Whatever the best clearance ends up as, only the queued cells remain to be ruled out.
    invariant every best: F64 {
      if best >= search.clearance and search.rules_out_all(cells.items(), best) {
        rules_out(region, box, precision, room, most_splits, best)
      }
    }

    decreases total_weight(cells.items())

    search.visit(cell, edit cells)
  }

  Spot { center: try search.center, clearance: search.clearance }
}

// Returns where the box's center can go without the box leaving the region's bounds.
fn room_for(region: Region, box: Footprint) -> Rect {
  Rect { min: region.bounds().min + box.reach(), max: region.bounds().max - box.reach() }
}

fn Cell.rect(self) -> Rect { Rect { min: @corners[0].at, max: @corners[2].at } }

fn is_more_promising(a: Cell, b: Cell) -> Bool { a.priority > b.priority }

// Whether a cell might have a spot that beats the best one by more than the precision.
fn Search.could_gain_from(self, cell: Cell) -> Bool {
  cell.bound - (@precision - @region.margin) > @clearance
}

// Tries the box at a point, and keeps that spot if it's the best so far.
fn Search.sample(edit self, at: Point) -> Sample {
  claim @follows(old self)
  claim identical(result, Sample.new(@region, @box, at)) and identical(result.at, at)
  claim @has_tried(result)

  sample = Sample.new(@region, @box, at)

  // The margin keeps a rounding error from making a box that touches an edge seem to fit. The
  // plain comparison adds nothing in floats, but shows the prover that the best never gets worse.
  if sample.is_inside and sample.score > @clearance and sample.score - @region.margin > @clearance {
    @center = at
    @clearance = sample.score
  }

  sample
}

fn Search.cell(edit self, corners: [Sample; 4], splits_left: Splits) -> Cell {
  claim @follows(old self)
  claim identical(result.corners, corners) and result.splits_left == splits_left
  claim is_bound(@region, @box, corners, result.bound)

  estimate = estimate_cell(@region, @box, corners, @clearance + @precision - @region.margin)
  if estimate.lead is some(lead) { _ = @sample(lead) }

  // Along a corridor, many cells' bounds differ only by rounding. The smallest of them has to go
  // first, or all would be split in turn before any sample came near enough to settle them.
  priority = estimate.bound - F64(splits_left) * rounding.cell_tie(@region.margin)
  Cell { corners, bound: estimate.bound, priority, splits_left }
}

fn Search.first_cell(edit self, rect: Rect) -> Cell {
  claim @follows(old self)
  claim @knows(result) and identical(result.rect(), rect) and result.splits_left == most_splits

  [a, b, c, d] = rect.corners()
  @cell([@sample(a), @sample(b), @sample(c), @sample(d)], most_splits)
}

fn Search.split(edit self, cell: Cell) -> (Cell, Cell) {
  require cell.splits_left > 0
  proved require @knows(cell)

  claim @follows(old self)
  claim @knows(result.0) and @knows(result.1)
  claim identical((result.0.rect(), result.1.rect()), cell.rect().halves())
  claim result.0.splits_left == cell.splits_left - 1
    and result.1.splits_left == cell.splits_left - 1

  splits_left = cell.splits_left - 1
  [a, b, c, d] = cell.corners
  (early, late) = cell.rect().halves()
  start = @sample(late.min)
  end = @sample(early.max)
  if cell.rect().is_wide() {
    (@cell([a, start, end, d], splits_left), @cell([start, b, c, end], splits_left))
  } else {
    (@cell([a, b, end, start], splits_left), @cell([start, end, c, d], splits_left))
  }
}

// Removes the most promising cell from the queue.
fn Search.next_cell(self, edit cells: Heap<Cell>) -> Cell? {
  proved require every waiting in cells.items() { @knows(waiting) }

  claim every waiting in cells.items() { @knows(waiting) }
  claim if result is some(cell) { @knows(cell) } else { (old cells.items()).is_empty() }
  claim if result is some(cell) {
    total_weight(cells.items()) + cell.weight() == total_weight(old cells.items())
      and every best: F64 {
        if @rules_out_all(cells.items(), best) and @rules_out_cell(cell, best) {
          @rules_out_all(old cells.items(), best)
        }
      }
  }

  cells.pop(is_more_promising)
}

// Replaces a cell with its halves, unless it's settled.
fn Search.visit(edit self, cell: Cell, edit cells: Heap<Cell>) {
  proved require @knows(cell) and every waiting in cells.items() { @knows(waiting) }

  claim @follows(old self)
  claim every waiting in cells.items() { @knows(waiting) }
  claim every best: F64 {
    if best >= @clearance and @rules_out_all(cells.items(), best) {
      @rules_out_all(old cells.items(), best) and @rules_out_cell(cell, best)
    }
  }

  claim total_weight(cells.items()) < total_weight(old cells.items()) + cell.weight()

  if not @could_gain_from(cell) or cell.splits_left == 0 { return }
  (early, late) = @split(cell)
  @queue(early, edit cells)
  @queue(late, edit cells)
}

fn Search.queue(self, cell: Cell, edit cells: Heap<Cell>) {
  proved require @knows(cell) and every waiting in cells.items() { @knows(waiting) }

  claim every waiting in cells.items() { @knows(waiting) }
  claim every best: F64 {
    if best >= @clearance and @rules_out_all(cells.items(), best) {
      @rules_out_all(old cells.items(), best) and @rules_out_cell(cell, best)
    }
  }

  claim total_weight(cells.items()) <= total_weight(old cells.items()) + cell.weight()

  if @could_gain_from(cell) { cells.push(cell, is_more_promising) }
}

// The claims above are written in terms of these definitions, which are never compiled.

// With its center here, the box is inside the region, and this far from the nearest wall.
pub spec fn fits(region: Region, box: Footprint, center: Point, clearance: F64) -> Bool {
  region.contains(center)
    and identical(clearance, region.nearest(box, center).gap)
    and clearance > 0.0
    and clearance - region.margin > 0.0
}

// The bounds leave no spot that would beat this clearance, or any higher, by more than the
// precision.
pub spec fn is_unbeaten(region: Region, box: Footprint, precision: F64, clearance: F64) -> Bool {
  opaque

  room = room_for(region, box)
  not room.has_area() or every best: F64 {
    if best >= clearance { rules_out(region, box, precision, room, most_splits, best) }
  }
}

// A rectangle is ruled out if its bound is low enough, or both its halves are ruled out. One that
// can't be split is far smaller than the margin, so it's enough that its corners are no better.
spec fn rules_out(
  region: Region,
  box: Footprint,
  precision: F64,
  rect: Rect,
  splits_left: Int,
  best: F64,
) -> Bool {
  decreases splits_left

  corners = samples_of(region, box, rect)
  if any bound: F64 {
    is_bound(region, box, corners, bound) and not (bound - (precision - region.margin) > best)
  } {
    return true
  }

  if splits_left <= 0 {
    return every corner in corners { not beats(corner, best, region.margin) }
  }

  (early, late) = rect.halves()
  rules_out(region, box, precision, early, splits_left - 1, best)
    and rules_out(region, box, precision, late, splits_left - 1, best)
}

spec fn samples_of(region: Region, box: Footprint, rect: Rect) -> [Sample; 4] {
  corners = rect.corners()
  [
    Sample.new(region, box, corners[0]),
    Sample.new(region, box, corners[1]),
    Sample.new(region, box, corners[2]),
    Sample.new(region, box, corners[3]),
  ]
}

spec fn is_bound(region: Region, box: Footprint, corners: [Sample; 4], bound: F64) -> Bool {
  any target: F64 {
    identical(bound, estimate_cell(region, box, corners, target).bound)
  }
}

spec fn beats(sample: Sample, best: F64, margin: F64) -> Bool {
  sample.is_inside and sample.score > best and sample.score - margin > best
}

spec fn Search.is_for(self, region: Region, box: Footprint, precision: F64) -> Bool {
  identical(@region, region) and identical(@box, box) and identical(@precision, precision)
}

spec fn Search.follows(self, earlier: Search) -> Bool {
  @is_for(earlier.region, earlier.box, earlier.precision) and @clearance >= earlier.clearance
}

spec fn Search.has_tried(self, sample: Sample) -> Bool {
  not beats(sample, @clearance, @region.margin)
}

// The cell's samples and bound are those of its rectangle, and the search has seen its corners.
spec fn Search.knows(self, cell: Cell) -> Bool {
  opaque

  identical(cell.corners, samples_of(@region, @box, cell.rect()))
    and is_bound(@region, @box, cell.corners, cell.bound)
    and every corner in cell.corners { @has_tried(corner) }
}

spec fn Search.rules_out_cell(self, cell: Cell, best: F64) -> Bool {
  rules_out(@region, @box, @precision, cell.rect(), cell.splits_left, best)
}

spec fn Search.rules_out_all(self, cells: [Cell], best: F64) -> Bool {
  every cell in cells { @rules_out_cell(cell, best) }
}

// A cell outweighs its two halves together.
spec fn Cell.weight(self) -> Int {
  claim result >= 1

  3.power(@splits_left)
}

spec fn total_weight(cells: [Cell]) -> Int {
  claim result >= 0

  cells.sum(cell => cell.weight())
}

// A clearance that's unbeaten at one precision is unbeaten at any coarser one.
pub proof fn stays_unbeaten(
  region: Region,
  box: Footprint,
  precision: F64,
  coarser: F64,
  clearance: F64,
) {
  require is_unbeaten(region, box, precision, clearance)
  require precision <= coarser or coarser.is_nan()

  claim is_unbeaten(region, box, coarser, clearance)

  room = room_for(region, box)
  prove every best: F64 {
    if rules_out(region, box, precision, room, most_splits, best) {
      rules_out(region, box, coarser, room, most_splits, best)
    }
  } by {
    stays_ruled_out(region, box, precision, coarser, room, most_splits, best)
  }
}

proof fn stays_ruled_out(
  region: Region,
  box: Footprint,
  precision: F64,
  coarser: F64,
  rect: Rect,
  splits_left: Int,
  best: F64,
) {
  require precision <= coarser or coarser.is_nan()

  claim if rules_out(region, box, precision, rect, splits_left, best) {
    rules_out(region, box, coarser, rect, splits_left, best)
  }

  decreases splits_left

  prove every bound: F64 {
    if bound - (coarser - region.margin) > best { bound - (precision - region.margin) > best }
  }

  if splits_left <= 0 { return }
  (early, late) = rect.halves()
  stays_ruled_out(region, box, precision, coarser, early, splits_left - 1, best)
  stays_ruled_out(region, box, precision, coarser, late, splits_left - 1, best)
}
