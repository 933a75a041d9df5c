// Finds a point inside a region, however thin the region is.

import ./blocking
import ./footprint { Footprint }
import ./geometry { Point, Segment }
import ./region { Region }
import ./rounding { finest_precision }
import ./search { Spot, fits, is_unbeaten }

// A callout's point only has to look central, so its search resolves this fraction of the region's
// bounds. Where there's less room than that, a second search may go down to the finer one.
const resolution = 1.0 / 256.0
const finest_resolution = 1.0 / 10_000.0

// A margin is 1e-13 of the largest coordinate, so this many doublings would leave any region.
const most_doublings = 45

// Returns none only if the region is nowhere thicker than a few of its margins.
pub fn interior_point(region: Region) -> Point? {
  claim if result is some(point) { is_central(region, point) } else { is_empty(region) }
  claim if result is some(point) { has_half_the_room(region, point) }

  // The last search is the slowest, but it's the only one that can't miss a small pocket.
  spot = search.roomiest_spot(region, Footprint.point(), precision_for(region, resolution))
    else spot_beside_an_edge(region)
    else search.roomiest_spot(region, Footprint.point(), finest_precision(region.margin))
    else return none

  refined(region, spot)
}

// This is for a region that its neighbors may cover, where room that's too small to see needn't be
// looked for.
pub fn uncovered_point(region: Region) -> Point? {
  claim if result is some(point) { is_central(region, point) } else { is_covered(region) }
  claim if result is some(point) { has_half_the_room(region, point) }

  if search.roomiest_spot(region, Footprint.point(), precision_for(region, resolution))
      is some(spot) {
    return refined(region, spot)
  }

  negligible = precision_for(region, finest_resolution)
  speck = try search.roomiest_spot(region, Footprint.point(), negligible)

  spec allowed = max(speck.clearance, negligible)
  proof search.stays_unbeaten(region, Footprint.point(), negligible, allowed, speck.clearance)

  speck.center
}

// A thin region may still have a part with many times this spot's room. A search that's precise to
// within that room leaves no part with more than twice as much.
fn refined(region: Region, first: Spot) -> Point {
  proved require is_measured(region, first) and is_central(region, first.center)

  claim is_central(region, result) and has_half_the_room(region, result)

  coarse = precision_for(region, resolution)
  negligible = precision_for(region, finest_resolution)
  fine = max(first.clearance, negligible)
  var spot = first
  if fine < coarse
      and search.roomiest_spot(region, Footprint.point(), fine) is some(other)
      and other.clearance > spot.clearance {
    spot = other
  }

  spec allowed = max(spot.clearance, negligible)
  proof search.stays_unbeaten(region, Footprint.point(), min(fine, coarse), allowed, spot.clearance)

  spot.center
}

// Returns a fraction of the bounds' longer side, or the finest precision if that's more.
fn precision_for(region: Region, fraction: F64) -> F64 {
  longer_side = region.bounds().extent().max_abs_component()
  max(longer_side * fraction, finest_precision(region.margin))
}

// A sliver can slip between the search's samples, but it has to border on an edge. What lies beside
// an edge mostly changes where another one crosses it, so this takes one look at each stretch.
fn spot_beside_an_edge(region: Region) -> Spot? {
  claim if result is some(spot) { is_measured(region, spot) }

  // Edges that cross often have many stretches, so it pays to know where to start, if anywhere.
  likeliest = try blocking.find_opening(region)
  for edge in [likeliest]
      + region.edges_near(Footprint.covering(region.bounds()), region.bounds().center()) {
    along = (edge.to - edge.from).normalize() else continue
    for middle in stretch_middles(region, edge, along) {
      spot = step_away(region, middle, along.perpendicular())
        else step_away(region, middle, -along.perpendicular())

      if spot is not none { return spot }
    }
  }

  none
}

// Cuts an edge wherever another crosses it, and returns the middle of each piece.
fn stretch_middles(region: Region, edge: Segment, along: Point) -> List<Point> {
  line = Footprint.line((edge.to - edge.from).length(), along)
  var cuts =
    region.edges_near(line, edge.from.mix(edge.to, 0.5)).filter_map(other => edge.cut_by(other))
  cuts.extend([0.0, 1.0])
  cuts.sort()
  List.filled_by(cuts.size - 1, i => edge.from.mix(edge.to, (cuts[i] + cuts[i + 1]) / 2.0))
}

// Moves off an edge by doubling steps, for as long as that gains clearance inside the region.
fn step_away(region: Region, start: Point, direction: Point) -> Spot? {
  claim if result is some(spot) { is_measured(region, spot) }

  var best: Spot? = none, distance = region.margin * 2.0
  for _ in 0..most_doublings {
    center = start + direction * distance
    if not region.contains(center) { return best }
    clearance = region.nearest(Footprint.point(), center).gap
    if not (clearance > (best?.clearance else region.margin)) { return best }
    best = Spot { center, clearance }
    distance *= 2.0
  }

  best
}

// The claims above are written in terms of these definitions, which are never compiled.

spec fn is_interior(region: Region, point: Point) -> Bool {
  region.contains(point) and region.nearest(Footprint.point(), point).gap > 0.0
}

spec fn is_measured(region: Region, spot: Spot) -> Bool {
  is_interior(region, spot.center)
    and identical(spot.clearance, region.nearest(Footprint.point(), spot.center).gap)
}

// The point is inside, and no other beats it by more than 1/256 of the bounds' longer side.
pub spec fn is_central(region: Region, point: Point) -> Bool {
  longer_side = region.bounds().extent().max_abs_component()
  tolerance = max(longer_side * 0.00390625, region.margin * 8.0)
  clearance = region.nearest(Footprint.point(), point).gap
  is_interior(region, point) and is_unbeaten(region, Footprint.point(), tolerance, clearance)
}

// No point beats this one by more than its own clearance, and so none has over twice as much. The
// exception is a shortfall of up to 1/10,000 of the bounds' longer side, or of up to 8 margins.
pub spec fn has_half_the_room(region: Region, point: Point) -> Bool {
  longer_side = region.bounds().extent().max_abs_component()
  exception = max(longer_side * 0.0001, region.margin * 8.0)
  clearance = region.nearest(Footprint.point(), point).gap
  is_unbeaten(region, Footprint.point(), max(clearance, exception), clearance)
}

// No point is more than 8 margins from the nearest edge.
pub spec fn is_empty(region: Region) -> Bool {
  is_unbeaten(region, Footprint.point(), region.margin * 8.0, 0.0)
}

// No point has more clearance than 1/10,000 of the bounds' longer side, or than 8 margins.
pub spec fn is_covered(region: Region) -> Bool {
  longer_side = region.bounds().extent().max_abs_component()
  is_unbeaten(region, Footprint.point(), max(longer_side * 0.0001, region.margin * 8.0), 0.0)
}
