// Lays out maps whose obstacles are long lines that wind. Each has to be about as quick as the same
// map with its lines cut into their edges.

import labelfit { MapShape, Point, point }
import random { Rng }
import ./support/charts { Chart, area }
import ./support/outlines { circle, direction, rectangle, there_and_back }

type Form = rings | spiral | waves | corners | tracks

// Returns squares of 40 by 40, in a grid whose cells are 50 apart.
fn squares(side: Size) -> List<MapShape> {
  List.filled_by(side * side, i => {
    (x, y) = (F64(i / side) * 50.0, F64(i % side) * 50.0)
    area(rectangle(x + 5.0, y + 5.0, x + 45.0, y + 45.0), [(20.0, 6.0)])
  })
}

fn edges_of(line: [Point]) -> List<List<Point>> {
  List.filled_by(line.size - 1, i => copy line[i..=i + 1])
}

// Returns the other side of a band that's 2 wide.
fn far_side(line: [Point]) -> List<Point> {
  List.filled_by(line.size, i => {
    along = line[min(i + 1, line.size - 1)] - line[max(i - 1, 0)]
    line[i] + along.normalize_or_zero().perpendicular() * 2.0
  })
}

fn band(line: [Point]) -> List<Point> { line + far_side(line).reversed() }

fn pieces_of_band(line: [Point]) -> List<List<Point>> {
  other = far_side(line)
  List.filled_by(line.size - 1, i => line[i..=i + 1] + [other[i + 1], other[i]])
}

// Returns lines that wind over a map that's 5,000 across, with few of them near any one spot.
fn random_lines(edit rng: Rng, form: Form) -> List<List<Point>> {
  (gap, detail) = (50.0 + rng.float() * 30.0, 100 + rng.below(400))
  center = point(rng.float(), rng.float()) * 5000.0
  match form {
    :rings => List.filled_by(70, i => circle(center, F64(i + 1) * gap, detail))
    :spiral => [
      List.filled_by(70 * detail, i => {
        turns = F64(i) / F64(detail)
        center + direction(turns) * (turns + 1.0) * gap
      }),
    ]
    :waves => List.filled_by(70, i => List.filled_by(detail, k => {
      x = 5000.0 * F64(k) / F64(detail)
      point(x, F64(i) * gap * 2.0 + 800.0 * direction((x - center.x) / 3000.0).y)
    }))
    :corners => List.filled_by(70, i => {
      corner = center + point(gap, gap) * F64(i - 35)
      copy [corner - point(8000.0, 0.0), corner, corner - point(0.0, 8000.0)][..]
    })
    :tracks => List.filled_by(40, _ => random_track(edit rng, detail))
  }
}

fn random_track(edit rng: Rng, count: Size) -> List<Point> {
  var track = List<Point>(), at = point(rng.float(), rng.float()) * 5000.0, heading = rng.float()
  for _ in 0..count {
    track.push(at)
    heading += (rng.float() - 0.5) / 10.0
    at += direction(heading) * 30.0
  }

  track
}

// The shapes don't overlap, so the two maps can only differ where a box barely fits.
fn compare(title: Str, shapes: [MapShape], cut: [List<Point>], whole: [List<Point>]) -> Size {
  var labels = 0
  time = Chart { shapes, obstacles: cut, spacing: 2.0 }.run("{title}, in pieces", 60s, placed => {
    labels = placed.count(placement => placement is :label(_))
    labels > 0
  })

  _ = Chart { shapes, obstacles: whole, spacing: 2.0 }.run("{title}, whole", time * 3, placed => {
    (placed.count(placement => placement is :label(_)) - labels).abs() <= shapes.size / 200
      and placed.all(placement => placement is :label(_) | :point(_))
  })

  labels
}

data WrongCount { labels: Size }

fn main() {
  contours = List.filled_by(140, i => {
    ring = circle(point(5000.0, 5000.0), 50.0 * F64(i) + 25.0, 360)
    ring + [ring[0]]
  })

  labels = compare(
    "40,000 squares among 140 contours",
    squares(200),
    contours.flat_map(line => edges_of(line)),
    contours.map(line => there_and_back(line)),
  )

  if not (39_200 <= labels <= 39_300) { fail WrongCount { labels } }

  var rng = random.new(1)
  shapes = squares(100)
  for form in Form.all {
    lines = random_lines(edit rng, form)
    edges = lines.flat_map(line => edges_of(line))
    _ = compare("{form.name} as lines", shapes, edges, lines.map(line => there_and_back(line)))

    courses = random_lines(edit rng, form)
    pieces = courses.flat_map(line => pieces_of_band(line))
    _ = compare("{form.name} as bands", shapes, pieces, courses.map(line => band(line)))
  }
}
