// Lays out long streets among many obstacles, which has to be quick however the map is turned.

import labelfit { Alternative, MapShape, Shape, point }
import random { Rng }
import ../test/support/charts { Chart, area, has_clearance }
import ../test/support/outlines { rectangle, turned }

const count = 400

fn straight_streets() -> Chart {
  Chart {
    shapes: List.filled_by(count, i => {
      area(rectangle(0.0, 50.0 * F64(i), 20_000.0, 50.0 * F64(i) + 20.0))
    }),
    obstacles: List.filled_by(count * count, i => {
      List.filled(1, point(50.0 * F64(i / count), 50.0 * F64(i % count) + 35.0))
    }),
    spacing: 2.0,
  }
}

// Streets that run level for a way and then zigzag, with a row of dots between each two.
fn bent_streets(edit rng: Rng) -> Chart {
  heights = [0.0, 0.0] + List.filled_by(3, _ => rng.float() * 4000.0)
  course = List.filled_by(heights.size, i => point(5000.0 * F64(i), heights[i]))
  var chart = Chart { shapes: [], spacing: 2.0 }
  for i in 0..count / 4 {
    side = course.map(vertex => vertex + point(0.0, 50.0 * F64(i)))
    chart.shapes.push(area(side + side.reversed().map(vertex => vertex + point(0.0, 20.0))))
    for k in 0..count {
      dot = side[k / 100].mix(side[k / 100 + 1], F64(k % 100) / 100.0) + point(0.0, 35.0)
      chart.obstacles.push([dot])
    }
  }

  chart
}

// Square roads, one around another. Most of the dots are in each road's hole.
fn ring_roads() -> Chart {
  var chart = Chart { shapes: [], spacing: 2.0 }
  for i in 2..count / 2 {
    (inner, outer) = (50.0 * F64(i) + 15.0, 50.0 * F64(i) + 35.0)
    var road = area(rectangle(-outer, -outer, outer, outer))
    road.shape.holes.push(rectangle(-inner, -inner, inner, inner))
    chart.shapes.push(road)
  }

  for i in 0..count * count {
    chart.obstacles.push([point(F64(i / count - count / 2), F64(i % count - count / 2)) * 50.0])
  }

  chart
}

fn turned_map(chart: Chart, degrees: F64) -> Chart {
  shapes = chart.shapes.map(entry => MapShape {
    shape: Shape {
      outline: turned(entry.shape.outline, degrees),
      holes: entry.shape.holes.map(hole => turned(hole, degrees)),
      alternatives: entry.shape.alternatives.map(box => Alternative { ..box, degrees }),
    },
  })

  Chart { ..chart, shapes, obstacles: chart.obstacles.map(ring => turned(ring, degrees)) }
}

// No obstacle is within the spacing of a street, so none should cost it room or much time.
fn run_turned(title: Str, chart: Chart, degrees: F64) {
  _ = turned_map(chart, degrees).run("{title} at {degrees.to_fixed(1)} degrees", 3s, placed => {
    placed.all(placement => has_clearance(placement, 3.0))
  })
}

fn main() {
  for degrees in [0.0, 29.0, 45.0] { run_turned("straight streets", straight_streets(), degrees) }

  var rng = random.new(1)
  for _ in 0..2 {
    run_turned("straight streets", straight_streets(), rng.float() * 360.0)
    run_turned("bent streets", bent_streets(edit rng), rng.float() * 360.0)
    run_turned("ring roads", ring_roads(), rng.float() * 360.0)
  }
}
