// Lays out maps whose obstacles are long lines that wind. Each has to be about as quick as the same
// map with its lines cut into their edges.

import labelfit { Alternative, MapShape, Point, point }
import ./charts { Chart, area, circle, rectangle }

// Returns squares of 40 by 40, in a grid whose cells are 50 apart.
fn squares(side: Size) -> List<MapShape> {
  List.filled_by(side * side, i => {
    (x, y) = (F64(i / side) * 50.0, F64(i % side) * 50.0)
    area(rectangle(x + 5.0, y + 5.0, x + 45.0, y + 45.0), Alternative { width: 20.0, height: 6.0 })
  })
}

fn edges_of(line: [Point]) -> List<List<Point>> {
  List.filled_by(line.size - 1, i => copy line[i..=i + 1])
}

fn there_and_back(line: [Point]) -> List<Point> { line + line[1..line.size - 1].reversed() }

// The shapes don't overlap, so the two maps can only differ where a box barely fits.
fn compare(title: Str, shapes: [MapShape], cut: [List<Point>], whole: [List<Point>]) -> Size {
  var labels = 0
  time = Chart { shapes, obstacles: cut, spacing: 2.0 }.run("{title}, in pieces", 60s, placed => {
    labels = placed.count(placement => placement is :label(_))
    labels > 0
  })

  _ = Chart { shapes, obstacles: whole, spacing: 2.0 }.run("{title}, whole", time * 3, placed => {
    (placed.count(placement => placement is :label(_)) - labels).abs() <= shapes.size / 200
      and placed.all(placement => placement is :label(_) | :point(_))
  })

  labels
}

data WrongCount { labels: Size }

fn main() {
  contours = List.filled_by(140, i => {
    ring = circle(point(5000.0, 5000.0), 50.0 * F64(i) + 25.0, 360)
    ring + [ring[0]]
  })

  labels = compare(
    "40,000 squares among 140 contours",
    squares(200),
    contours.flat_map(line => edges_of(line)),
    contours.map(line => there_and_back(line)),
  )

  if not (39_200 <= labels <= 39_300) { fail WrongCount { labels } }
}
