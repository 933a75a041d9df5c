import random
import vectors { vec2 }
import ../tests/shapes { between, random_point }
import ../test/support/outlines { rectangle }

test "a box is refused if it's outside, touches an edge, covers a hole or leaves the viewport" {
  outline = rectangle(0.0, 0.0, 40.0, 40.0)
  holes = [rectangle(10.0, 10.0, 20.0, 20.0), rectangle(30.0, 30.0, 30.5, 30.5)]
  view = Rect { min: vec2(0.0, 0.0), max: vec2(35.0, 50.0) }
  box = Footprint.new(4.0, 2.0, 0.0)
  expect is_clear(box, vec2(5.0, 5.0), outline, holes, view)

  (x, y) = each((5.0, 45.0), (2.0, 5.0), (8.0, 15.0), (15.0, 15.0), (30.0, 30.0), (34.0, 5.0))
  expect not is_clear(box, vec2(x, y), outline, holes, view)
}

test "a box is clear exactly if the model gives it some clearance" (seed: u64) {
  var rng = random.new(seed)
  scene = shapes.random_scene(edit rng)
  view = scene.view.map(corners => Rect.around(corners))
  for _ in 0..20 {
    box = Footprint.new(between(edit rng, 0.0, 12.0), 2.0, between(edit rng, 0.0, 180.0))
    center = random_point(edit rng, 35.0)
    clearance = scene.clearance(box.corners(center))
    expect is_clear(box, center, scene.outline, scene.holes, view) == (clearance > 0.0)
  }
}
