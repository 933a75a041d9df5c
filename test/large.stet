// Places labels in large and awkward shapes, checks the answers and prints how long each took.

import labelfit { Alternative, Placement, Point, Rect, Shape, point }
import math { tau }
import random
import ./support/timing

const origin = Point { x: 0.0, y: 0.0 }

fn polar(center: Point, count: Size, radius_at: fn(F64) -> F64) -> List<Point> {
  List.filled_by(count, i => {
    angle = tau * F64(i) / F64(count)
    center + point(angle.cos(), angle.sin()) * radius_at(angle)
  })
}

// A coast with bays at every scale, from about 600 to 1,400 away from the origin.
fn coast(count: Size) -> List<Point> {
  polar(origin, count, angle => {
    var radius = 1000.0, waves = 3.0, height = 160.0
    while waves < F64(count) {
      radius += height * (angle * waves + height).sin()
      waves *= 2.0
      height *= 0.6
    }

    radius
  })
}

// A square of 300 by 300 ponds, 10 apart, with a clearing of 5 by 5.
fn marsh(alternatives: [Alternative]) -> Shape {
  var holes = List<List<Point>>()
  for row in 0..300 {
    for column in 0..300 {
      if 70 <= row < 75 and 200 <= column < 205 { continue }
      holes.push(polar(point(F64(column) * 10.0 + 5.0, F64(row) * 10.0 + 5.0), 8, _ => 2.0))
    }
  }

  // Real holes come in no useful order.
  var rng = random.new(1)
  rng.shuffle(edit holes)
  outline = Rect { min: origin, max: point(3000.0, 3000.0) }.corners()
  Shape { outline, holes, alternatives }
}

// Slanted piers that are 12 wide and 12 apart, and as long as the shore that joins them.
fn marina(count: Size, alternatives: [Alternative]) -> Shape {
  length = F64(count) * 24.0
  var outline: List<Point> = [point(length, -6.0), point(0.0, -6.0)]
  for i in 0..count {
    (left, right) = (F64(i) * 24.0, F64(i) * 24.0 + 12.0)
    outline.extend([point(left, 0.0), point(left, length), point(right, length), point(right, 0.0)])
  }

  slant = point(30.0.to_radians().cos(), 30.0.to_radians().sin())
  Shape { outline: outline.map(vertex => vertex.rotate(slant)), alternatives }
}

// A winding river that's 1,920 long and at most 0.5 wide, with a lake of about 6 by 6 at x = 424.
fn river(count: Size, alternatives: [Alternative]) -> Shape {
  course = List.filled_by(count / 2, i => {
    x = 1920.0 * F64(i) / F64(count / 2)
    point(x, 100.0 * (x / 90.0).sin())
  })

  far_bank = course.reversed().map(vertex => {
    vertex + point(0.0, if vertex.x.is_near(424.0, 3.0) { 6.0 } else { 0.5 })
  })

  Shape { outline: course + far_bank, alternatives }
}

fn expect_all(title: Str, shapes: [Shape], precision: F64, is_right: fn(Placement) -> Bool) {
  _ = timing.run(
    title,
    none,
    () => labelfit.place_all(shapes, precision),
    placed => { placed.size == shapes.size and placed.all(is_right) },
  )
}

fn has_clearance(placement: Placement, expected: F64, tolerance: F64) -> Bool {
  placement is :label(label) and label.clearance.is_near(expected, tolerance)
}

fn main() {
  name = Alternative { width: 40.0, height: 10.0 }
  banners =
    List.filled_by(6, i => Alternative { width: 2200.0, height: 200.0, degrees: F64(i) * 30.0 })

  counties =
    List.filled_by(10_000, i => Shape { outline: coast(50 + i % 100), alternatives: [name] })
  expect_all("10,000 shapes of 100 points", counties, 1.0, placement => placement is :label(_))

  island = Shape { outline: coast(1_000_000), alternatives: banners + [name] }
  expect_all("a coast of 1,000,000 points, after 6 misfits", [island], 0.01, placement => {
    placement is :label(label) and label.alternative == 6
  })

  disk = Shape { outline: polar(origin, 1_000_000, _ => 1000.0), alternatives: [name] }
  expect_all("a circle of 1,000,000 points", [disk], 1e-6, placement => {
    has_clearance(placement, 1000.0 - 20.0.hypot(5.0), 1e-5)
  })

  dot = Alternative { width: 0.0, height: 0.0 }
  band = Shape {
    outline: polar(origin, 100_000, _ => 1000.0),
    holes: [polar(origin, 100_000, _ => 900.0)],
    alternatives: [dot],
  }

  expect_all("a ring that's equally good all round", [band], 1e-3, placement => {
    has_clearance(placement, 50.0, 1e-3)
  })

  bank = List.filled_by(100_000, i => point(0.8, 0.6) * F64(i))
  far_bank = bank.reversed().map(vertex => vertex + point(-30.0, 40.0))
  canal = Shape { outline: bank + far_bank, alternatives: [name] }
  expect_all("a straight canal of 200,000 points", [canal], 1e-6, placement => {
    has_clearance(placement, 9.0, 1e-6)
  })

  hairline = Alternative { width: 2500.0, height: 1e-6, degrees: 45.0 }
  narrow = Shape { outline: coast(100_000), alternatives: [hairline] }
  expect_all("a hairline that doesn't fit", [narrow], 1e-6, placement => placement is :callout(_))

  expect_all(
    "a callout in a river of 1,000,000 points",
    [river(1_000_000, [name])],
    0.25,
    placement => {
      placement is :callout(anchor) and anchor.x.is_near(424.0, 1.6)
    },
  )

  thread = Shape { ..band, holes: [polar(origin, 100_000, _ => 999.7)], alternatives: [] }
  expect_all("a callout in a thin ring of 200,000 points", [thread], 0.25, placement => {
    placement is :callout(anchor) and 999.7 < anchor.length() < 1000.0
  })

  plot = polar(origin, 5, _ => 100.0)
  covered = Shape { outline: plot, holes: List.filled(100, plot), alternatives: [dot] }
  expect_all(
    "a shape under 100 copies of itself",
    [covered],
    1e-9,
    placement => placement is :hidden,
  )

  piers = marina(1000, [Alternative { ..name, degrees: 120.0 }])
  expect_all("1,000 piers", [piers], 0.25, placement => has_clearance(placement, 1.0, 0.25))

  // The clearing is 56 wide, and nowhere else has room.
  expect_all(
    "90,000 holes",
    [marsh([name])],
    0.01,
    placement => has_clearance(placement, 8.0, 0.01),
  )
}
