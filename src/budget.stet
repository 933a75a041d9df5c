// How much work is worth doing to rule out a cell, instead of splitting it.
//
// These numbers only trade one kind of work for another. A cell's bound holds whatever they are.

import ./bundles
import ./geometry { Rect, Segment }

// A survey's step costs more than a cell, and is wasted if there turns out to be room. So it only
// gets one for each block of this many cells each way.
const block_side = 8

// A single block would give a survey one step, and it takes three to make a cut and judge both
// sides.
const fewest_blocks_across = 2

// A cell that more bundles of edges cross than this is cheaper to split than to cut into pieces,
// unless they lie side by side.
pub const most_bundles = 8

// Splitting would have to work its way along every corridor between edges that lie side by side,
// where cutting makes each of them one piece. So this many times more cuts are worth making.
const side_by_side_bonus = 8

// Cutting takes time in proportion to the square of the number of edges. So a cell with more than
// this many side by side is split first.
pub const most_side_by_side = 1024

// Splitting alone could take this many small cells each way to settle the cell.
pub data Budget { cells_across: Size }

// Splitting settles the outside of a shape only once a cell is down to `settling_radius`.
pub fn Budget.for_cell(radius: F64, settling_radius: F64) -> Budget {
  Budget { cells_across: (radius / settling_radius / 2.0).to_int_clamped(0, 1 << 40) }
}

// Returns how many steps may go on showing that the cell is blocked, or none if it isn't worth a
// try.
pub fn Budget.survey_steps(self) -> Int? {
  // The limit keeps the square from overflowing.
  blocks_across = min(@cells_across / block_side, 1 << 30)
  if blocks_across >= fewest_blocks_across { blocks_across * blocks_across } else { none }
}

// The cell's edges are only worth looking for if a cut along each bundle could be afforded.
pub fn Budget.allows_cutting(self) -> Bool { @most_bundled_cuts() >= most_bundles }

pub fn Budget.allows_cuts_along(self, edges: [Segment], cell: Rect) -> Bool {
  claim if result { edges.size <= @most_cuts() }

  (edges.size <= @most_bundled_cuts() and not bundles.exceed(edges, cell, most_bundles))
    or (edges.size <= @most_side_by_side_cuts()
      and bundles.lie_side_by_side(edges, cell, most_bundles))
}

fn Budget.most_bundled_cuts(self) -> Int { @cells_across }

fn Budget.most_side_by_side_cuts(self) -> Int {
  min(side_by_side_bonus * @cells_across, most_side_by_side)
}

pub spec fn Budget.most_cuts(self) -> Int { max(@cells_across, most_side_by_side) }
