// Lays out shapes that have no room, which has to be quick however many edges lie over them.

import labelfit { Point, Rect, point }
import random { Rng }
import ../test/support/charts { Chart, area, has_clearance }
import ../test/support/outlines { circle, direction, rectangle }

const middle = point(500.0, 500.0)

type Cover = disk | strips | tiles

// Returns points in the square from (0, 0) to (1000, 1000), by Park and Miller's generator.
fn drawn_points(count: Size) -> List<Point> {
  var state = 1, numbers = List<F64>()
  for _ in 0..2 * count {
    state = state * 16807 % 2147483647
    numbers.push(F64(state) * 1000.0 / 2147483647.0)
  }

  List.filled_by(count, i => point(numbers[2 * i], numbers[2 * i + 1]))
}

fn square() -> List<Point> { rectangle(0.0, 0.0, 1000.0, 1000.0) }

fn expect_covered(title: Str, obstacles: [List<Point>], limit: Duration) {
  _ = Chart { shapes: [area(square())], obstacles }.run(
    title,
    limit,
    placed => placed[0] is :covered,
  )
}

fn panels() {
  symbols = drawn_points(10_000).map(center => circle(center, 8.0, 32))
  panel = rectangle(-100.0, -100.0, 1100.0, 1100.0)
  expect_covered("symbols and then a panel", symbols + [panel], 2s)
  expect_covered("a panel and then symbols", [panel] + symbols, 2s)

  halves = [rectangle(-100.0, -100.0, 600.0, 1100.0), rectangle(400.0, -100.0, 1100.0, 1100.0)]
  expect_covered("symbols and two panels", symbols + halves, 2s)

  wider = Chart {
    shapes: [area(rectangle(0.0, 0.0, 1200.0, 1000.0))],
    obstacles: symbols + [panel],
  }

  _ = wider.run("a label beside the panel", 2s, placed => has_clearance(placed[0], 20.0))
}

// Returns rings that together cover the square, turned by any angle. Strips overlap, and tiles
// meet.
fn random_cover(edit rng: Rng, cover: Cover) -> List<List<Point>> {
  count = 2 + rng.below(8)
  lines = List.filled_by(count + 1, i => 1500.0 * F64(i) / F64(count) - 750.0)
  rings = match cover {
    :disk => List.filled(1, circle(Point.zero(), 720.0, 20 + rng.below(2000)))
    :strips => List.filled_by(count, i => rectangle(lines[i], -750.0, lines[i + 1] + 9.0, 750.0))
    :tiles => List.filled_by(count * count, i => {
      rectangle(lines[i / count], lines[i % count], lines[i / count + 1], lines[i % count + 1])
    })
  }

  turn = direction(rng.float())
  rings.map(ring => ring.map(vertex => middle + vertex.rotate(turn)))
}

fn expect_hidden(title: Str, outline: [Point], holes: [List<Point>], limit: Duration) {
  var entry = area(outline)
  entry.shape.holes = holes
  _ = Chart { shapes: [entry] }.run(title, limit, placed => placed[0] is :hidden)
}

fn drawn_panels(edit rng: Rng) {
  for cover in Cover.all {
    symbols = drawn_points(10_000)
      .map(center => { circle(center, 4.0 + rng.float() * 8.0, 3 + rng.below(40)) })

    var rings = symbols + random_cover(edit rng, cover)
    rng.shuffle(edit rings)
    expect_covered("symbols and {cover.name} as obstacles", rings, 2s)
    expect_hidden("symbols and {cover.name} as holes", square(), rings, 2s)
  }
}

// These are contours that don't go there and back, so each is filled.
fn nested_disks() {
  shapes = drawn_points(10_000).map(at => area(rectangle(at.x, at.y, at.x + 9.0, at.y + 9.0)))
  obstacles = List.filled_by(100, i => circle(middle, 10.0 * F64(i + 1), 360))
  _ = Chart { shapes, obstacles }.run("10,000 squares under 100 disks", 2s, placed => {
    placed.all(placement => placement is :covered)
  })
}

fn fan_and_scribble() {
  rim = circle(middle, 800.0, 3600)
  fan = List.filled_by(3600, i => copy [middle, rim[i], rim[(i + 1) % 3600]][..])
  expect_hidden("a fan of holes", square(), fan, 5s)
  expect_covered("a fan of obstacles", fan, 5s)

  var opened = area(square())
  opened.shape.holes = copy fan[900..]
  _ = Chart { shapes: [opened] }.run("three quarters of a fan", 5s, placed => {
    has_clearance(placed[0], 220.0)
  })

  scribble = drawn_points(1000)
  expect_hidden("a scribble that's traced twice", scribble + scribble, [], 5s)
  _ = Chart { shapes: [area(scribble)] }.run("a scribble", 5s, placed => placed[0] is :label(_))
}

// Returns triangles that go around a point near the middle, in no order and facing either way.
// Each is wider than its share of the turn by `overlap` shares, and longer by up to `raggedness`.
fn random_fan(
  edit rng: Rng,
  count: Size,
  overlap: F64 = 0.0,
  raggedness: F64 = 0.0,
) -> List<List<Point>> {
  hub = middle + direction(rng.float()) * 50.0
  var fan = List.filled_by(count, i => {
    (from, to) = (F64(i), F64((i + 1) % count) + overlap)
    length = 800.0 + rng.float() * raggedness
    var triangle = [hub] + [from, to].map(step => hub + direction(step / F64(count)) * length)
    if rng.below(2) == 0 { triangle.reverse() }
    triangle
  })

  rng.shuffle(edit fan)
  fan
}

fn drawn_fans(edit rng: Rng) {
  for (title, fan) in [
    ("a shuffled fan", random_fan(edit rng, 5000)),
    ("a fan that overlaps", random_fan(edit rng, 3000, overlap: 0.1)),
    ("a ragged fan", random_fan(edit rng, 4000, raggedness: 30.0)),
    ("two fans", random_fan(edit rng, 600) + random_fan(edit rng, 700)),
  ] {
    expect_hidden("{title} as holes", square(), fan, 5s)
    expect_covered("{title} as obstacles", fan, 5s)
  }
}

fn drawn_scribbles(edit rng: Rng) {
  once = List.filled_by(1000, _ => point(rng.float(), rng.float()) * 1000.0)
  twice = once + once
  in_thirds = List.filled_by(3000, i => twice[i / 3].mix(twice[i / 3 + 1], F64(i % 3) / 3.0))
  expect_hidden("a scribble that's traced four times", twice + twice, [], 5s)
  expect_hidden("a scribble that's traced back", once + once.reversed(), [], 5s)
  expect_hidden("a scribble that's traced again in thirds", once + in_thirds, [], 5s)
  expect_hidden("a scribble that's its own hole", once, [once], 5s)

  viewport = Rect { min: point(200.0, 190.0), max: point(800.0, 770.0) }
  partly_seen = Chart { shapes: [area(once + once.reversed())], viewport }
  _ = partly_seen.run("the middle of one that's traced back", 5s, placed => placed[0] is :hidden)

  speck = [once[0], once[0] + point(0.01, 0.0), once[0] + point(0.0, 0.01)]
  _ = Chart { shapes: [area(twice + speck)] }.run("a speck on a scribble", 5s, placed => {
    placed[0] is :point(anchor) and (anchor - once[0]).length() < 0.01
  })
}

fn main() {
  var rng = random.new(1)
  panels()
  drawn_panels(edit rng)
  nested_disks()
  fan_and_scribble()
  drawn_fans(edit rng)
  drawn_scribbles(edit rng)
}
