import random
import vectors { vec2 }
import ../tests/model
import ../tests/shapes { between, random_point }
import ./walk { gather }

test "the groups give the same answers as a look at every figure" (seed: u64) {
  var rng = random.new(seed), rings = List<List<Point>>()
  for _ in 0..rng.below(40) {
    (center, radius) = (random_point(edit rng, 40.0), between(edit rng, 0.5, 8.0))
    rings.push(shapes.blob(edit rng, center, radius, 1 + rng.below(6)))
  }

  figures = Figures.new(rings.map(points => Figure.new(Ring.new(points))))
  far_away = Ring.new([vec2(1000.0, 0.0)])
  for _ in 0..10 {
    center = random_point(edit rng, 45.0)
    expect figures.cover(center) == rings.any(points => model.winding(points, center) != 0)

    box = Footprint.new(between(edit rng, 0.0, 20.0), 2.0, between(edit rng, 0.0, 180.0))
    corners = box.corners(center)
    var nearest = far_away.edges.nearest(box, center), expected = nearest.gap, close_edges = 0
    for points in rings {
      for i, start in points {
        distance = model.box_to_segment(corners, start, points[(i + 1) % points.size])
        expected = min(expected, distance)
        if distance <= 3.0 { close_edges += 1 }
      }
    }

    figures.find_nearer(box, center, edit nearest)
    expect max(nearest.gap, 0.0).is_near(expected, 1e-12)

    most = rng.below(40)
    var edges = List<Segment>()
    figures.walk_edges(Envelope { center, box }, 3.0, edge => gather(edit edges, edge, most))
    expect edges.size == min(close_edges, most)
  }
}
