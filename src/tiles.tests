import random
import vectors { vec2 }
import ../tests/model
import ../tests/shapes { random_point }
import ../test/support/outlines { circle, there_and_back }

test "a ring's tiles cover what it fills, even along their cuts" (seed: u64) {
  var rng = random.new(seed)
  (scale, origin) = ([1e-90, 1.0, 1e87][rng.below(3)], random_point(edit rng, 1e3))
  plain = shapes.random_winding_ring(edit rng)
  offset = [vec2(0.0, 0.0), origin][rng.below(2)]
  parts = cut(shapes.moved(plain, scale, offset), [0.1, 3.0][rng.below(2)] * scale)
  tiles = Tiles.new(parts)

  for _ in 0..100 {
    var point = (random_point(edit rng, 50.0) + offset) * scale
    if not parts.is_empty() and rng.below(4) > 0 {
      // This is on a side of a tile's bounds, or a rounding error from it.
      bounds = parts[rng.below(parts.size)].ring_bounds()
      side = rng.below(4)
      on_side = bounds.corners()[side].mix(bounds.corners()[(side + 1) % 4], rng.float())
      point = on_side * (1.0 + F64(rng.below(5) - 2) * F64.epsilon())
    }

    at = point / scale - offset
    if model.box_to_ring([at; 4], plain) > 1e-9 {
      expect tiles.cover(point) == (model.winding(plain, at) != 0)
    }
  }
}

test "a line that goes there and back has no tiles, wherever it starts" {
  line = there_and_back(circle(vec2(0.0, 0.0), 100.0, 50))
  start = each(0, 1, 49, 70)
  expect cut(line[start..] + line[..start], 0.1).is_empty()
}

test "a curved band's tiles lie close around it" {
  (outer, inner) = (circle(vec2(0.0, 0.0), 1002.0, 360), circle(vec2(0.0, 0.0), 1000.0, 360))
  for tile in cut(outer + inner.reversed(), 2.0) {
    expect tile.edges().enclose().box.inner_radius() < 5.0
  }
}

test "a scribble's tiles have only a few times its points" {
  var rng = random.new(1)
  scribble = List.filled_by(3000, _ => random_point(edit rng, 50.0))
  expect cut(scribble, 0.1).sum(tile => tile.corners().size) < 10 * scribble.size
}
