import random { Rng }
import vectors { vec2 }
import ../tests/model
import ../tests/shapes { between, random_point }
import ../test/support/outlines { turned }
import ./figure { Figure }
import ./footprint { Footprint }

fn random_ring(edit rng: Rng) -> List<Point> {
  if rng.below(2) == 0 {
    return shapes.scribble(edit rng, 1 + rng.below([12, 80][rng.below(2)]))
  }

  shapes.blob(edit rng, vec2(0.0, 0.0), 40.0, 3 + rng.below(100))
}

test "the index finds the same distance as a look at every edge" (seed: u64) {
  var rng = random.new(seed)
  points = random_ring(edit rng)
  ring = Ring.new(points)
  for _ in 0..10 {
    center = random_point(edit rng, 50.0)
    (width, height) = (between(edit rng, 0.0, 30.0), between(edit rng, 0.0, 5.0))
    degrees = between(edit rng, -180.0, 180.0)
    box = Footprint.new(width, height, degrees)

    nearest = ring.edges.nearest(box, center)
    expected = model.box_to_ring(model.box_corners(center, width, height, degrees), points)
    expect max(nearest.gap, 0.0).is_near(expected, 1e-12)
    expect nearest.wall.limit(box, center) == nearest.gap
  }
}

test "a wall that's found in one spot limits the clearance in every other" (seed: u64) {
  var rng = random.new(seed)
  points = random_ring(edit rng)
  ring = Ring.new(points)
  for _ in 0..10 {
    box = Footprint.new(between(edit rng, 0.0, 40.0), 0.5, between(edit rng, 0.0, 180.0))
    center = random_point(edit rng, 40.0)
    other = center + random_point(edit rng, 15.0)
    clearance = model.box_to_ring(box.corners(other), points)
    expect clearance <= max(ring.edges.nearest(box, center).wall.limit(box, other), 0.0) + 1e-12
  }
}

test "a ring's stretches have all of its edges, and fill nothing" (seed: u64) {
  var rng = random.new(seed)
  points = random_ring(edit rng)
  stretches = Ring.new(points).stretches([0.0, 3.0, 30.0][rng.below(3)])
  lines = stretches.map(stretch => stretch.edges.points)
  expect lines.flat_map(line => copy line[..line.size - 1]) == points
  for _ in 0..10 {
    (box, center) = (Footprint.new(5.0, 1.0, 30.0), random_point(edit rng, 50.0))
    gap = stretches.map(stretch => stretch.edges.nearest(box, center).gap).min() else F64.infinity()
    expect max(gap, 0.0).is_near(model.box_to_ring(box.corners(center), points), 1e-12)
    expect stretches.all(stretch => not Figure.of_stretch(stretch).fills(center))
  }
}

test "the index finds the same winding as a look at every edge" (seed: u64) {
  var rng = random.new(seed)
  points = random_ring(edit rng)
  ring = Ring.new(points)
  for _ in 0..10 {
    // Some of the points are level with a vertex, where a crossing could be counted twice.
    var point = random_point(edit rng, 50.0)
    if rng.below(2) == 0 { point.y = points[rng.below(points.size)].y }
    if model.box_to_ring([point; 4], points) > 1e-9 {
      expect ring.winding(point) == model.winding(points, point)
    }
  }
}

// Such a point is on the side of an envelope and on a chord, but far from any edge.
test "a point between the tips of two teeth is outside, though it's level with both" (seed: u64) {
  var rng = random.new(seed)
  teeth = List.filled_by(8 + rng.below(30), i => (F64(i) * 2.0, F64(i) * 2.0 + 1.0))
  (length, back) = (between(edit rng, 100.0, 1000.0), rng.float())
  degrees = [0.0, 90.0, between(edit rng, 0.0, 360.0)][rng.below(3)]

  // Which points the runs end at depends on where the ring starts.
  points = turned(shapes.comb(teeth, length, back), degrees)
  start = rng.below(4)
  ring = Ring.new(points[start..] + points[..start])
  for point in turned(teeth.map(((_, right)) => vec2(right + 0.5, length)), degrees) {
    expect ring.winding(point) == 0
  }
}
