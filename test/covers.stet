// Lays out shapes that have no room, which has to be quick however many edges lie over them.

import labelfit { Point, point }
import ./charts { Chart, area, circle, has_clearance, rectangle }

// Returns points in the square from (0, 0) to (1000, 1000), by Park and Miller's generator.
fn drawn_points(count: Size) -> List<Point> {
  var state = 1, numbers = List<F64>()
  for _ in 0..2 * count {
    state = state * 16807 % 2147483647
    numbers.push(F64(state) * 1000.0 / 2147483647.0)
  }

  List.filled_by(count, i => point(numbers[2 * i], numbers[2 * i + 1]))
}

fn square() -> List<Point> { rectangle(0.0, 0.0, 1000.0, 1000.0) }

fn expect_covered(title: Str, obstacles: [List<Point>], limit: Duration) {
  _ = Chart { shapes: [area(square())], obstacles }.run(
    title,
    limit,
    placed => placed[0] is :covered,
  )
}

fn panels() {
  symbols = drawn_points(10_000).map(center => circle(center, 8.0, 32))
  panel = rectangle(-100.0, -100.0, 1100.0, 1100.0)
  expect_covered("symbols and then a panel", symbols + [panel], 2s)
  expect_covered("a panel and then symbols", [panel] + symbols, 2s)

  halves = [rectangle(-100.0, -100.0, 600.0, 1100.0), rectangle(400.0, -100.0, 1100.0, 1100.0)]
  expect_covered("symbols and two panels", symbols + halves, 2s)

  wider = Chart {
    shapes: [area(rectangle(0.0, 0.0, 1200.0, 1000.0))],
    obstacles: symbols + [panel],
  }

  _ = wider.run("a label beside the panel", 2s, placed => has_clearance(placed[0], 20.0))
}

fn main() { panels() }
