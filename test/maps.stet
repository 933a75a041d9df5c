// Lays out large maps, checks the answers and prints how long each took.

import labelfit {
  Alternative, MapPlacement, MapShape, Point, Rect, Shape, TextSize, lay_out, point,
}
import math { tau }
import random

const precision = 0.01

data WrongAnswer { title: Text }
data TooSlow { small: Duration, large: Duration }

// Returns the corners of a grid's cells, which are 50 apart.
fn grid(side: Size) -> List<Point> {
  List.filled_by(side * side, i => point(F64(i / side), F64(i % side)) * 50.0)
}

fn square(corner: Point, side: F64) -> MapShape {
  outline = Rect { min: corner, max: corner + point(side, side) }.corners()
  MapShape {
    shape: Shape { outline, alternatives: [Alternative { width: 30.0, height: 6.0 }] },
    text: TextSize { width: 20.0, height: 6.0 },
  }
}

fn run(
  title: Str,
  work: fn() -> List<MapPlacement>,
  is_right: fn(Int, MapPlacement) -> Bool,
) -> Duration {
  start = Clock.monotonic()
  placements = work()
  time = Clock.monotonic() - start
  Console.print("{placements.size.with_commas()} {title}: {time.ms()} ms")
  for i, placement in placements {
    if not is_right(i, placement) { fail WrongAnswer { title } }
  }

  time
}

fn pairs_of_squares(side: Size) -> Duration {
  corners = grid(side)
  pairs = corners.flat_map(corner => List.filled(2, square(corner, 40.0)))
  dots = corners.map(corner => List.filled(1, corner))
  run(
    "squares in pairs",
    () => lay_out(pairs, precision, none, dots, 2.0),
    (i, placement) => {
      :label(label) = placement else return false
      if i % 2 == 1 { return label.clearance.is_near(4.5, precision) }
      label.center == corners[i / 2] + point(20.0, 20.0) and label.clearance.is_near(5.0, precision)
    },
  )
}

fn nudged_pairs(side: Size) -> Duration {
  corners = grid(side).map(corner => corner + point(0.25, 0.75))
  pairs = corners.flat_map(corner => List.filled(2, square(corner, 40.0)))
  dots = corners.map(corner => List.filled(1, corner))
  run(
    "nudged squares in pairs",
    () => lay_out(pairs, precision, none, dots, 2.0, pixel_size: 1.0),
    (_, placement) => {
      :label(label) = placement else return false
      start = label.corners[0]
      (start - start.map(at => at.round())).length() < 1e-9 and label.clearance > 3.9
    },
  )
}

// Sixteen times the map would take 256 times as long if each shape looked at all the others.
fn check_growth(small: Duration, large: Duration) {
  if large > small * 80 { fail TooSlow { small, large } }
}

fn main() {
  _ = pairs_of_squares(100)
  check_growth(pairs_of_squares(60), pairs_of_squares(240))
  check_growth(nudged_pairs(60), nudged_pairs(240))

  // Real shapes come in no useful order.
  var corners = grid(100), rng = random.new(1)
  rng.shuffle(edit corners)
  dots = corners.map(corner => List.filled(1, corner + point(20.0, 20.0)))
  rocks = corners.map(corner => square(corner, 4.0))
  offsets = [point(15.0, 15.0), point(10.0, -10.0)]
  _ = run(
    "callouts",
    () => lay_out(rocks, precision, none, dots, 2.0, offsets),
    (_, placement) => { placement is :callout(callout) and callout.offset == 1 },
  )

  _ = run(
    "shapes under a spacing that spans the map",
    () => lay_out(rocks, precision, none, dots, 1e6),
    (_, placement) => { placement is :covered },
  )

  // The sea goes all around the map, so it's near every shape as far as an index can tell.
  shore = List.filled_by(
    500_000,
    i => point((tau * F64(i) / 500_001.0).cos(), (tau * F64(i) / 500_001.0).sin()),
  )
  sea = [shore.map(at => at * 8000.0) + shore.reversed().map(at => at * 9000.0)]
  pairs = (corners + corners).map(corner => square(corner, 40.0))
  _ = run(
    "squares beside an obstacle of 1,000,000 points",
    () => lay_out(pairs, precision, none, sea, 2.0),
    (i, placement) => {
      placement is :label(label)
        and label.clearance.is_near(if i < corners.size { 5.0 } else { 4.5 }, precision)
    },
  )
}
