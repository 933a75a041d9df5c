// What some long rings fill, cut into tiles that an index can tell apart.
//
// A tile is the part of a ring that's in a rectangle. Some of its edges run along the cuts, where
// the ring has none. So tiles say what's covered, but their edges aren't walls.

import ./clip
import ./envelope { Envelope }
import ./figure { Figure }
import ./figures { Cover, Figures }
import ./geometry { Point, Rect }
import ./reach { Reach }
import ./ring { Ring }
import ./rounding
import ./walk { gather, stop_if }

// This leaves both sides of a tile about a thousandth of its ring's longer one.
const most_halvings = 20

pub type Tiles { parts: Figures }

// The parts come from `cut`.
pub fn Tiles.new(take parts: List<Figure>) -> Tiles { Tiles { parts: Figures.new(parts) } }

// Returns the tiles that may be in reach.
pub fn Tiles.within(self, reach: Reach) -> Tiles {
  var found = List<Figure>()
  @parts.walk(part => reach.may_meet(part), tile => gather(edit found, tile))
  Tiles.new(found)
}

// Returns the tiles that go around the point, apart from any that are shorter than `shortest`. For
// a point on a tile's edge, that tile may be a mistake.
pub fn Tiles.over(self, point: Point, shortest: F64) -> List<Cover> { @parts.over(point, shortest) }

// Returns how far the point is from the nearest edge of a tile, or none if it isn't covered.
pub fn Tiles.depth(self, point: Point) -> F64? {
  if @cover(point) { @parts.nearest_to(point).gap } else { none }
}

// Whether the point is in what the rings fill.
pub fn Tiles.cover(self, point: Point) -> Bool {
  @parts.walk(
    envelope => envelope.contains(point),
    tile => stop_if(is_well_inside(tile.ring_bounds(), point) and tile.fills(point)),
  ) is :stop
}

// A point on a cut could seem to be covered where nothing is filled. The cuts lie along a tile's
// bounds, and tiles overlap, so such a point is left to the next tile.
fn is_well_inside(bounds: Rect, point: Point) -> Bool {
  inset = rounding.tile_inset(bounds)
  bounds.min.x + inset < point.x < bounds.max.x - inset
    and bounds.min.y + inset < point.y < bounds.max.y - inset
}

// Cuts up what a ring fills, until each tile is snug in its envelope or no thicker than `grain`. A
// line that goes there and back has no tiles.
pub fn cut(ring: [Point], grain: F64) -> List<Figure> {
  overlap = rounding.tile_overlap(ring)
  var done = List<List<Point>>(), loose = List.filled(1, simplified(ring))
  for _ in 0..most_halvings {
    // Each cut adds points, and could add without end to a ring whose edges cross everywhere.
    if loose.sum(tile => F64(tile.size)) > F64(4 * ring.size + 256) { break }

    var halves = List<List<Point>>()
    for tile in take loose {
      if tile.size < 3 { continue }
      envelope = Envelope.of_path(tile)
      if envelope.box.inner_radius() * 2.0 <= grain or envelope.fit(tile) is :snug {
        done.push(tile)
        continue
      }

      (early, late) = Rect.around(tile).halves()
      for half in [early, late] { halves.push(simplified(clip.part_near(tile, half, overlap))) }
    }

    loose = halves
  }

  (done + loose).filter_map(tile => if tile.size < 3 {
    none
  } else {
    some(Figure.sharing(Ring.new(tile)))
  })
}

// Leaves out the points that change nothing of what a ring fills.
fn simplified(ring: [Point]) -> List<Point> {
  // A path keeps its ends, so the second pass starts from the middle.
  once = simplified_path(ring)
  simplified_path(once[once.size / 2..] + once[..once.size / 2])
}

fn simplified_path(path: [Point]) -> List<Point> {
  var kept = List<Point>()
  for next in path {
    while kept.size >= 2 and is_idle(kept[kept.size - 2], kept[kept.size - 1], next) {
      decreases kept.size

      _ = kept.pop()
    }

    kept.push(next)
  }

  kept
}

// Whether a path stays at the middle point, goes straight back from it, or passes it along an axis.
// These need no arithmetic, so rounding can't change what's filled.
fn is_idle(before: Point, middle: Point, after: Point) -> Bool {
  middle == after
    or before == after
    or before.x == middle.x == after.x
    or before.y == middle.y == after.y
}
