// How much the package allows for rounding.
//
// A margin is a distance that's larger than any rounding error in a gap between some points. The
// other allowances are multiples of it, and these have to stay in order:
// - three cut tolerances < a safe distance < the margin
// - a gap's error < a spacing's margin, for the same length
// - a tile's inset < its overlap
//
// The two allowances for ties needn't agree with any other. clip.stet and envelope.stet have no
// margin at hand, and pad by their own coordinates.

import ./geometry { Point, Rect }

// A margin is this fraction of the largest coordinate. A gap takes a few dozen operations on
// numbers no larger than that, and this allows for several hundred roundings.
pub const margin_fraction = 1e-13

// This keeps a margin far above the lengths that underflow.
const least_margin = 1e-100 * margin_fraction

fn margin_of(points: [Point]) -> F64 {
  claim not (result < 0.0)

  var largest = 0.0
  for point in points { largest = max(largest, point.max_abs_component()) }
  max(largest * margin_fraction, least_margin)
}

pub fn margin_of_rings(rings: [List<Point>]) -> F64 {
  claim not (result < 0.0)

  var widest = least_margin
  for ring in rings { widest = max(widest, margin_of(ring)) }
  widest
}

pub fn shape_margin(outline: [Point], holes: [List<Point>]) -> F64 {
  claim not (result < 0.0)

  max(margin_of(outline), margin_of_rings(holes))
}

// This is a quarter of a coordinate's margin, so it's only too coarse for a valid precision if the
// spacing reaches across every shape, and covers them anyway.
pub fn spacing_margin(spacing: F64) -> F64 { spacing * (margin_fraction / 4.0) }

// Rounding uses up a few margins of any precision, and the search needs some left for itself.
pub fn finest_precision(margin: F64) -> F64 { margin * 8.0 }

// Returns the most that a gap between things with these bounds could be off by. It's well under the
// margin that a search leaves, so that the last check never refuses a spot that the search accepts.
pub fn gap_error(one: Rect, other: Rect) -> F64 {
  margin_of([one.min, one.max, other.min, other.max]) / 8.0
}

// Returns how far apart two ways of working out the same point may leave it. A sixteenth of a
// margin is still a few dozen roundings, and several of them add up to well under the margin.
fn jitter(margin: F64) -> F64 { margin / 16.0 }

// A point that's this near a cut counts as on it.
pub fn cut_tolerance(margin: F64) -> F64 { jitter(margin) }

// A point that's further than this from an edge is surely on the side that it seems to be, even if
// the edge is paired off with one that's three tolerances from it.
pub fn safe_distance(margin: F64) -> F64 { cut_tolerance(margin) * 4.0 }

// Returns how far each of a ring's tiles reaches past a cut.
pub fn tile_overlap(ring: [Point]) -> F64 { margin_of(ring) }

// A point that's this near a side of a tile's bounds may be on a cut.
pub fn tile_inset(bounds: Rect) -> F64 { jitter(margin_of([bounds.min, bounds.max])) }

// Cells whose bounds differ by this much for each split count as tied.
pub fn cell_tie(margin: F64) -> F64 { jitter(margin) }

// Nudges whose lengths differ by this much count as tied. NOTES.md gives its size.
pub fn nudge_tie(margin: F64) -> F64 { jitter(margin) }
