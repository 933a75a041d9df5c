// Bounds the clearance that a box can have anywhere in a rectangular cell.
//
// The search's proof takes these bounds on trust. That they hold is geometry in floats, which is
// tested against a model.

import ./blocking
import ./budget { Budget, most_bundles }
import ./footprint { Footprint }
import ./geometry { Point, Rect, Segment }
import ./pieces { Piece }
import ./polyline { Wall }
import ./region { Region }
import ./rounding

// What was learned by trying the box at one point. If the box fits there, `score` is its clearance.
// Either way, a spot at a distance d has no more clearance than score + d.
pub data Sample { at: Point, is_inside: Bool, score: F64, wall: Wall }

pub fn Sample.new(region: Region, box: Footprint, at: Point) -> Sample {
  claim identical(result.at, at) and result.is_inside == region.contains(at)
  claim if result.is_inside { identical(result.score, region.nearest(box, at).gap) }

  if region.contains(at) {
    nearest = region.nearest(box, at)
    return Sample { at, is_inside: true, score: nearest.gap, wall: nearest.wall }
  }

  // The center would have to reach an edge, and then go on until the box was clear of it.
  nearest = region.way_in(at)
  Sample { at, is_inside: false, score: -nearest.gap - box.inner_radius(), wall: nearest.wall }
}

// No spot in the cell has more clearance than `bound`. The box was seen to fit at `lead`.
pub data Estimate { bound: F64, lead: Point? = none }

// Bounds the cell with these corners, which are in the order of Rect.corners. The bound holds for
// any `target`, which only saves work: a costlier bound is tried while the last is above it.
pub fn estimate_cell(
  region: Region,
  box: Footprint,
  corners: [Sample; 4],
  target: F64,
) -> Estimate {
  [a, b, c, d] = corners
  rect = Rect { min: a.at, max: c.at }

  // Every point of the cell is within half its diagonal of some corner.
  radius = rect.radius()
  var bound = max(max(a.score, b.score), max(c.score, d.score)) + radius

  if bound > target {
    bound = min(bound, bound_by_walls([a.wall, b.wall, c.wall, d.wall], rect.corners(), box))
  }

  budget = Budget.for_cell(radius, settling_radius: target + box.inner_radius())
  if bound > target and is_found_blocked(region, corners, budget) {
    return Estimate { bound: min(bound, region.margin) }
  }

  if bound > target
      and budget.allows_cutting()
      and bound_by_pieces(region, box, rect, budget, target) is some(tighter) {
    return Estimate { ..tighter, bound: min(bound, tighter.bound) }
  }

  Estimate { bound }
}

// Whether a cell that seems to have nothing visible in it is shown to have none, within the budget.
fn is_found_blocked(region: Region, corners: [Sample; 4], budget: Budget) -> Bool {
  most_steps = budget.survey_steps() else return false
  corners.any(corner => not corner.is_inside)
    and corners.all(corner => corner.score <= region.margin)
    and blocking.is_blocked(region, Rect { min: corners[0].at, max: corners[2].at }, most_steps)
}

// Bounds the clearance over the convex polygon with these corners.
//
// The clearance is at most the mean of any two walls' limits. That mean is convex, so it's highest
// at a corner. Between two facing walls it hardly varies, so this settles a whole corridor at once,
// where the scores would need cells as small as the precision all along it.
fn bound_by_walls(walls: [Wall], corners: [Point], box: Footprint) -> F64 {
  count = corners.size
  if count == 0 { return -F64.infinity() }

  // Each wall has a row, with its limit at each corner.
  var limits = List<F64>()
  limits.reserve(16)  // A cell has four walls and four corners.
  for wall in walls {
    for corner in corners { limits.push(wall.limit(box, corner)) }
  }

  var bound = F64.infinity()
  last_row = limits.size - count
  for one in 0..=last_row by count {
    for other in one..=last_row by count {
      var highest = -F64.infinity()
      for at in 0..count {
        highest = max(highest, limits[one + at] + limits[other + at])
      }

      bound = min(bound, highest / 2.0)
    }
  }

  bound
}

// A wall doesn't know which side of it is outside, so the room on both sides of a sliver would keep
// its cells alive. This cuts a cell along the edges that cross it, and bounds only the pieces that
// are inside. It returns none if there are too many edges.
fn bound_by_pieces(
  region: Region,
  box: Footprint,
  rect: Rect,
  budget: Budget,
  target: F64,
) -> Estimate? {
  edges = try edges_to_cut_along(region, rect, budget)
  walls = edges.map(edge => Wall { chord: edge, spread: 0.0 })
  var estimate = Estimate { bound: -F64.infinity() }, best_score = 0.0
  for piece in pieces.cut(rect, edges, rounding.cut_tolerance(region.margin)) {
    if not region.contains(piece.middle()) { continue }
    middle = Sample.new(region, box, piece.middle())
    estimate.bound = max(estimate.bound, bound_of_piece(region, box, piece, middle, walls, target))
    if middle.score > best_score {
      best_score = middle.score
      estimate.lead = middle.at
    }
  }

  estimate
}

// `cuts` are the edges that cross the piece's cell.
fn bound_of_piece(
  region: Region,
  box: Footprint,
  piece: Piece,
  middle: Sample,
  cuts: [Wall],
  target: F64,
) -> F64 {
  // Pairing every cut with every other would be slow, and those at the corners matter most.
  var walls = piece.corners.filter_map(corner => cuts.min_by(cut => cut.limit(box, corner)))
  walls.push(middle.wall)
  bound = bound_by_walls(walls, piece.corners, box)

  // A corridor's far side may be just outside the cell. The walls that are nearest to the corners
  // would include it, but if there are no cuts then those have been tried already.
  if cuts.is_empty() or not (bound > target) { return bound }
  for corner in piece.corners { walls.push(region.nearest(box, corner).wall) }
  bound_by_walls(walls, piece.corners, box)
}

// Returns all the edges that cross a cell, or none if it's cheaper to split. It asks for a few at
// first, since a large cell may have millions.
fn edges_to_cut_along(region: Region, rect: Rect, budget: Budget) -> List<Segment>? {
  // If one were left out, a piece could be partly inside and be dropped for its middle.
  claim if result is some(edges) { are_all_near(edges, region, rect) }

  var most = most_bundles
  loop {
    decreases budget.most_cuts() - most

    edges = region.edges_near(Footprint.covering(rect), rect.center(), most + 1)
    if not budget.allows_cuts_along(edges, rect) { return none }
    if edges.size <= most { return edges }
    most = 2 * most + 1
  }
}

// The claim above is written in terms of this definition, which is never compiled.

// The edges are all that the region gave for the cell, and it had room to give more.
spec fn are_all_near(edges: [Segment], region: Region, rect: Rect) -> Bool {
  any limit: Int {
    edges.size < limit
      and identical(edges, region.edges_near(Footprint.covering(rect), rect.center(), limit)[..])
  }
}
