// Lays out long streets among many obstacles, which has to be quick however the map is turned.

import labelfit { Alternative, MapPlacement, Point, point }
import ./charts { Chart, area, direction, has_clearance, name, rectangle }

const count = 400

fn turned(ring: [Point], degrees: F64) -> List<Point> {
  ring.map(vertex => vertex.rotate(direction(degrees / 360.0)))
}

fn straight_streets(degrees: F64) -> Chart {
  Chart {
    shapes: List.filled_by(count, i => {
      outline = rectangle(0.0, 50.0 * F64(i), 20_000.0, 50.0 * F64(i) + 20.0)
      area(turned(outline, degrees), Alternative { ..name, degrees })
    }),
    obstacles: List.filled_by(count * count, i => {
      turned([point(50.0 * F64(i / count), 50.0 * F64(i % count) + 35.0)], degrees)
    }),
    spacing: 2.0,
  }
}

fn main() {
  for degrees in [0.0, 29.0, 45.0] {
    _ = straight_streets(degrees).run("400 streets at {degrees} degrees", 3s, placed => {
      placed.all(placement => has_clearance(placement, 3.0))
    })
  }
}
