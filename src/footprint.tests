import ../tests/model

fn segment(x0: F64, y0: F64, x1: F64, y1: F64) -> Segment {
  Segment { from: vec2(x0, y0), to: vec2(x1, y1) }
}

fn gap_from_8_by_2(to: Segment) -> F64 { Footprint.new(8.0, 2.0, 0.0).gap(vec2(0.0, 0.0), to) }

test "the gap is positive when apart, and negative by the depth of an overlap" {
  expect gap_from_8_by_2(segment(-9.0, 3.0, 9.0, 3.0)) == 2.0
  expect gap_from_8_by_2(segment(7.0, 5.0, 9.0, 9.0)) == 5.0
  expect gap_from_8_by_2(segment(6.0, 0.0, 6.0, 0.0)) == 2.0
  expect gap_from_8_by_2(segment(4.0, -5.0, 4.0, 5.0)) == 0.0
  expect gap_from_8_by_2(segment(1.0, -9.0, 1.0, 9.0)) == -3.0
  expect gap_from_8_by_2(segment(0.0, 0.25, 0.0, 0.25)) == -0.75
}

// With so few values, segments often touch the box, run along it or have no length.
type Small = Int where -6 <= it <= 6
type Spot = (Small, Small)

fn point(spot: Spot) -> Point { vec2(F64(spot.0), F64(spot.1)) }

fn footprint(size: Spot, turn: Small) -> Footprint {
  Footprint.new(F64(size.0.abs()), F64(size.1.abs()), F64(turn) * 22.5)
}

test "the gap is the distance to the segment" (
  size: Spot,
  turn: Small,
  at: Spot,
  a: Spot,
  b: Spot,
) {
  box = model.box_corners(point(at), F64(size.0.abs()), F64(size.1.abs()), F64(turn) * 22.5)
  gap = footprint(size, turn).gap(point(at), Segment { from: point(a), to: point(b) })
  expect max(gap, 0.0).is_near(model.box_to_segment(box, point(a), point(b)), 1e-12)
}

test "the gap is convex, and changes no faster than the box moves" (
  size: Spot,
  turn: Small,
  path: (Spot, Spot),
  ends: (Spot, Spot),
) {
  box = footprint(size, turn)
  edge = Segment { from: point(ends.0), to: point(ends.1) }
  (start, end) = (point(path.0), point(path.1))
  (at_start, at_end) = (box.gap(start, edge), box.gap(end, edge))
  expect box.gap(start.mix(end, 0.5), edge) <= (at_start + at_end) / 2.0 + 1e-12
  expect (at_start - at_end).abs() <= (start - end).length() + 1e-12
}
