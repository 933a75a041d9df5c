// Cuts a convex ring down to the part that's near a rectangle.
//
// A callout's text or leader may be far longer than the shapes that it passes, and a distance is
// only as accurate as the largest coordinate that went into it. What's left here is as accurate as
// its own coordinates allow, however large the ring was.

import vectors { vec2 }
import ./geometry { Point, Rect }

// Each side of a window is moved out by this fraction of its position, to allow for rounding.
const padding = 1e-13

// The points whose dot product with `outward` is at most `limit`. `outward` lies along an axis, so
// products with it are exact.
data Side { outward: Point, limit: F64 }

// Returns a part of the filled ring that has all of it that's within `distance` of the window. The
// ring may be a dot or a line, and the part may be empty.
pub fn part_near(ring: [Point], window: Rect, distance: F64) -> List<Point> {
  var sides = [
    Side.beyond(vec2(1.0, 0.0), window.max.x, distance),
    Side.beyond(vec2(0.0, 1.0), window.max.y, distance),
    Side.beyond(vec2(-1.0, 0.0), -window.min.x, distance),
    Side.beyond(vec2(0.0, -1.0), -window.min.y, distance),
  ]

  // A cut that's far from the origin is coarse, so a nearer one mustn't start from its result.
  sides.sort_by(side => side.limit.abs())
  var kept = copy ring
  for side in sides {
    if not kept.all(point => side.has(point)) { kept = side.cut(kept) }
  }

  kept
}

fn Side.beyond(outward: Point, limit: F64, distance: F64) -> Side {
  Side { outward, limit: limit + distance + (limit.abs() + distance) * padding }
}

fn Side.has(self, point: Point) -> Bool { @outward.dot(point) <= @limit }

fn Side.cut(self, ring: [Point]) -> List<Point> {
  var kept = List<Point>()
  for i, from in ring {
    to = ring[(i + 1) % ring.size]
    if @has(from) { kept.push(from) }
    if @has(from) != @has(to) { kept.push(@crossing(from, to)) }
  }

  kept
}

// This goes by the equation of the line, since a step from a far-off end would round coarsely.
fn Side.crossing(self, from: Point, to: Point) -> Point {
  a = vec2(@outward.dot(from), @outward.cross(from))
  b = vec2(@outward.dot(to), @outward.cross(to))
  y = (@limit * (b.y - a.y) - accurate_cross(a, b)) / (b.x - a.x)
  vec2(@limit, y.clamp(min(a.y, b.y), max(a.y, b.y))).rotate(@outward)
}

// Kahan's method, which keeps its accuracy where the two products nearly cancel.
fn accurate_cross(a: Point, b: Point) -> F64 {
  product = a.y * b.x
  a.x.mul_add(b.y, -product) - a.y.mul_add(b.x, -product)
}
