import random
import vectors { vec2 }
import ../tests/model { Scene }
import ../tests/shapes { between, random_point, region_of }
import ../test/support/outlines { rectangle }

test "a region gives the model's clearance" (seed: u64) {
  var rng = random.new(seed)
  scene = shapes.scene_of_kind(edit rng, each(shapes.SceneKind.all))
  region = region_of(scene)
  for _ in 0..20 {
    box = Footprint.new(between(edit rng, 0.0, 12.0), 2.0, between(edit rng, 0.0, 180.0))
    center = random_point(edit rng, 35.0)
    var clearance = 0.0
    if region is some(visible) and visible.contains(center) {
      clearance = max(visible.nearest(box, center).gap, 0.0)
    }

    expect clearance.is_near(scene.clearance(box.corners(center)), 1e-12)
  }
}

test "the overlap of two holes is still a hole" {
  region = region_of(Scene {
    outline: rectangle(0.0, 0.0, 10.0, 10.0),
    holes: [rectangle(1.0, 1.0, 6.0, 6.0), rectangle(4.0, 4.0, 9.0, 9.0), []],
  }) else panic("the square is visible")

  expect not region.contains(vec2(5.0, 5.0)) and region.contains(vec2(8.0, 2.0))
}

test "a ring that goes around twice leaves its inside empty, as an outline or as a hole" {
  twice = rectangle(2.0, 2.0, 8.0, 8.0) + rectangle(2.0, 2.0, 8.0, 8.0)
  scene = each(
    Scene { outline: twice },
    Scene { outline: rectangle(0.0, 0.0, 10.0, 10.0), holes: [twice] },
  )
  expect region_of(scene) is some(region) and not region.contains(vec2(5.0, 5.0))
}

test "there's no region if the viewport only touches the shape, or the outline is too short" {
  square = rectangle(0.0, 0.0, 10.0, 10.0)
  expect region_of(Scene { outline: square, view: rectangle(10.0, 0.0, 20.0, 10.0) }) is none
  expect region_of(Scene { outline: copy square[..each(0..3)] }) is none
}
