// Lays out large maps, checks the answers and prints how long each took.

import labelfit { MapPlacement, MapShape, Point, TextSize, point }
import random
import ./support/charts { Chart, area }
import ./support/outlines { direction, rectangle }
import ./support/timing

const precision = 0.01

// Returns the corners of a grid's cells, which are 50 apart.
fn grid(side: Size) -> List<Point> {
  List.filled_by(side * side, i => point(F64(i / side), F64(i % side)) * 50.0)
}

fn square(corner: Point, side: F64) -> MapShape {
  outline = rectangle(corner.x, corner.y, corner.x + side, corner.y + side)
  MapShape { ..area(outline, [(30.0, 6.0)]), text: TextSize { width: 20.0, height: 6.0 } }
}

fn chart_of(shapes: [MapShape], obstacles: [List<Point>]) -> Chart {
  Chart { shapes, precision, obstacles, spacing: 2.0 }
}

fn expect_each(title: Str, chart: Chart, is_right: fn(Int, MapPlacement) -> Bool) -> Duration {
  chart.run("{chart.shapes.size.with_commas()} {title}", none, placed => {
    for i, placement in placed {
      if not is_right(i, placement) { return false }
    }

    true
  })
}

// Each corner has a dot on it, and two squares.
fn pairs_at(corners: [Point]) -> Chart {
  pairs = corners.flat_map(corner => List.filled(2, square(corner, 40.0)))
  chart_of(pairs, corners.map(corner => List.filled(1, corner)))
}

fn pairs_of_squares(side: Size) -> Duration {
  corners = grid(side)
  expect_each("squares in pairs", pairs_at(corners), (i, placement) => {
    :label(label) = placement else return false
    if i % 2 == 1 { return label.clearance.is_near(4.5, precision) }
    label.center == corners[i / 2] + point(20.0, 20.0) and label.clearance.is_near(5.0, precision)
  })
}

fn nudged_pairs(side: Size) -> Duration {
  corners = grid(side).map(corner => corner + point(0.25, 0.75))
  chart = Chart { ..pairs_at(corners), pixel_size: 1.0 }
  expect_each("nudged squares in pairs", chart, (_, placement) => {
    :label(label) = placement else return false
    start = label.corners[0]
    (start - start.map(at => at.round())).length() < 1e-9 and label.clearance > 3.9
  })
}

// Sixteen times the map would take 256 times as long if each shape looked at all the others.
fn check_growth(small: Duration, large: Duration) {
  timing.check_limit("sixteen times the map", large, small * 80)
}

fn main() {
  _ = pairs_of_squares(100)
  check_growth(pairs_of_squares(60), pairs_of_squares(240))
  check_growth(nudged_pairs(60), nudged_pairs(240))

  // Real shapes come in no useful order.
  var corners = grid(100), rng = random.new(1)
  rng.shuffle(edit corners)
  dots = corners.map(corner => List.filled(1, corner + point(20.0, 20.0)))
  rocks = chart_of(corners.map(corner => square(corner, 4.0)), dots)
  offsets = [point(15.0, 15.0), point(10.0, -10.0)]
  _ = expect_each("callouts", Chart { ..rocks, offsets }, (_, placement) => {
    placement is :callout(callout) and callout.offset == 1
  })

  spaced = Chart { ..rocks, spacing: 1e6 }
  _ = expect_each("shapes under a spacing that spans the map", spaced, (_, placement) => {
    placement is :covered
  })

  // The sea goes all around the map, so it's near every shape as far as an index can tell.
  shore = List.filled_by(500_000, i => direction(F64(i) / 500_001.0))
  sea = [shore.map(at => at * 8000.0) + shore.reversed().map(at => at * 9000.0)]
  inland = chart_of((corners + corners).map(corner => square(corner, 40.0)), sea)
  _ = expect_each("squares beside an obstacle of 1,000,000 points", inland, (i, placement) => {
    placement is :label(label)
      and label.clearance.is_near(if i < corners.size { 5.0 } else { 4.5 }, precision)
  })
}
