import random
import ../tests/model
import ../tests/shapes { between, random_point }
import ../test/support/outlines { rectangle }

const plot = Rect { min: vec2(0.0, 0.0), max: vec2(10.0, 20.0) }

test "a ring is kept whole if it's near the window, and dropped if it's far" {
  near = rectangle(-2.0, 1.0, 12.0, 22.0)
  expect part_near(near, plot, 2.0) == near
  expect part_near(rectangle(12.1, 0.0, 15.0, 5.0), plot, 2.0).is_empty()
}

test "a huge upright box keeps its near sides exactly" {
  kept = Rect.around(part_near(rectangle(0.3, 0.7, 1e100, 1e100), plot, 2.0))
  expect kept.min == vec2(0.3, 0.7) and (kept.max - vec2(12.0, 22.0)).length() < 1e-11
}

test "a line stays where it was, however far off its ends are" {
  // These are all on the line y = 3x + 1, as nearly as it can be seen from the window.
  from = each(vec2(-1.0, -2.0), vec2(-777777777777777.0, -2333333333333330.0))
  to = vec2(1234567890123457.0, 3703703670370372.0)
  for line in [[from, to], [to, from], [vec2(-1.0, -2.0), vec2(1e99, 3e99)]] {
    kept = part_near(line, plot, 0.0)
    expect kept.all(point => point.y.is_near(3.0 * point.x + 1.0, 1e-13))
    expect Rect.around(kept).extent().y.is_near(19.0, 1e-11)
  }
}

test "a line stays where it was, though the window's far side cuts it too" {
  line = [
    vec2(-777777777777777.0, -2333333333333330.0),
    vec2(1234567890123457.0, 3703703670370372.0),
  ]
  long = Rect { min: vec2(-1e14 / 3.0, 0.0), max: vec2(1e14 / 7.0, 20.0) }
  kept = part_near(line, long, 0.0)
  expect kept.size > 0 and kept.all(point => point.y.is_near(3.0 * point.x + 1.0, 1e-13))
}

test "the part is as far from a point in the window as the ring is, up to the distance" (
  seed: u64,
) {
  var rng = random.new(seed)
  (width, height) = (between(edit rng, 0.0, 90.0), F64(rng.below(3)) * 20.0)
  ring = model.box_corners(random_point(edit rng, 30.0), width, height, F64(rng.below(24)) * 7.5)
  distance = between(edit rng, 0.1, 10.0)
  kept = part_near(ring, plot, distance)
  for _ in 0..20 {
    dot = [plot.max.times(vec2(rng.float(), rng.float()))]
    expected = min(model.between_solids(dot, ring), distance)
    expect min(model.between_solids(dot, kept), distance).is_near(expected, 1e-12)
  }
}
