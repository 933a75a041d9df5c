// Tries the package where rounding matters most, and judges its answers in exact arithmetic.

import labelfit { Alternative, MapShape, Placement, Point, Rect, Shape, point }
import random
import ./exact { is_strictly_inside }
import ./model { Scene }
import ./shapes { between, moved, random_point }
import ../test/support/outlines { rectangle }

fn place_in(scene: Scene, box: Alternative, precision: F64) -> Placement {
  shape = Shape { outline: scene.outline, holes: scene.holes, alternatives: [box] }
  labelfit.place(shape, precision, scene.view.map(view => Rect { min: view[0], max: view[2] }))
}

fn finest_precision(scene: Scene) -> F64 {
  :invalid(:bad_precision(finest)) = place_in(
    scene,
    Alternative { width: 0.0, height: 0.0 },
    0.0,
  ) else {
    panic("a precision of 0 is refused")
  }

  finest
}

test "the exact judge refuses a touch, and accepts a gap of one float" {
  scene = Scene { outline: rectangle(0.0, 0.0, 9.0, 9.0), holes: [rectangle(4.0, 4.0, 5.0, 5.0)] }
  expect is_strictly_inside(scene, rectangle(5e-324, 1.0, 4.0.nextafter(0.0), 8.0))
  expect not is_strictly_inside(scene, rectangle(0.0, 1.0, 3.0, 8.0))
  expect not is_strictly_inside(scene, rectangle(1.0, 1.0, 4.0, 4.0))
  expect not is_strictly_inside(scene, rectangle(1.0, 1.0, 8.0, 8.0))
  expect not is_strictly_inside(scene, rectangle(4.2, 4.2, 4.8, 4.8))
  expect not is_strictly_inside(scene, rectangle(10.0, 1.0, 11.0, 2.0))
}

test "a box that only just fits is strictly inside, however far from the origin" (seed: u64) {
  var rng = random.new(seed)
  center = random_point(edit rng, [1.0, 2e7, 1e10][rng.below(3)])
  degrees = if rng.below(2) == 0 { F64(rng.below(8)) * 45.0 } else { between(edit rng, 0.0, 360.0) }
  scene = Scene { outline: model.box_corners(center, 30.0, 7.0, degrees) }
  precision = finest_precision(scene)
  for slack in [-1e-3, 0.0, 1e-4, 1e-3, 0.01, 0.13, 1.01] {
    room = slack * precision
    box = Alternative { width: 20.0, height: 7.0 - 2.0 * room, degrees }
    if place_in(scene, box, precision) is :label(label) {
      expect is_strictly_inside(scene, label.corners)
    } else {
      expect room <= precision
    }
  }
}

test "a box that only just fits is clear of a hole whose points are far away" (seed: u64) {
  var rng = random.new(seed)
  degrees = between(edit rng, 0.0, 360.0)
  across = point(-degrees.to_radians().sin(), degrees.to_radians().cos())

  // The hole takes the outer 3 of the strip's 10. Its edge is known far less well than the
  // outline's.
  scene = Scene {
    outline: model.box_corners(point(0.0, 0.0), 30.0, 10.0, degrees),
    holes: [model.box_corners(across * 7.0, 2e10, 10.0, degrees)],
  }

  precision = finest_precision(scene)
  for room in [-1e-6, -1e-7, 0.0, 1e-7, 1e-6, 1.1 * precision] {
    box = Alternative { width: 20.0, height: 7.0 - 2.0 * room, degrees }
    if place_in(scene, box, precision) is :label(label) {
      expect is_strictly_inside(scene, label.corners)
    } else {
      expect room <= precision
    }
  }
}

test "a box that only just fits beside an obstacle is clear of it, and passes the last check" (
  seed: u64,
) {
  var rng = random.new(seed)
  center = random_point(edit rng, [1.0, 2e7][rng.below(2)])
  degrees = between(edit rng, 0.0, 360.0)
  across = point(-degrees.to_radians().sin(), degrees.to_radians().cos())

  // The obstacle and its spacing take the outer 3 of the strip's 10.
  (spacing, length) = ([0.0, 2.0, 1e6][rng.below(3)], [50.0, 2e10][rng.below(2)])
  outline = model.box_corners(center, 30.0, 10.0, degrees)
  obstacle = model.box_corners(center + across * (7.0 + spacing), length, 10.0, degrees)
  scene = Scene { outline, holes: [obstacle] }
  precision = finest_precision(scene)
  for slack in [-1e-3, 0.0, 1e-3, 0.126, 0.13, 0.3, 1.01] {
    box = Alternative { width: 20.0, height: 7.0 - 2.0 * slack * precision, degrees }
    entry = MapShape { shape: Shape { outline, alternatives: [box] } }
    placement = labelfit.lay_out([entry], precision, none, [obstacle], spacing)[0]
    if placement is :label(label) {
      expect is_strictly_inside(scene, label.corners)
      expect model.between_solids(label.corners, obstacle) > spacing
    } else {
      expect placement is :point(_) and slack <= 1.0
    }
  }
}

test "a shape is labeled down to a size of 1e-112, and a much smaller one is hidden" {
  dot = Alternative { width: 0.0, height: 0.0 }
  small = Scene { outline: rectangle(0.0, 0.0, 1e-112, 1e-112) }
  expect place_in(small, dot, 1.0) is :label(label) and is_strictly_inside(small, label.corners)

  side = each(1e-114, 1e-160, 1e-300)
  expect place_in(Scene { outline: rectangle(0.0, 0.0, side, side) }, dot, 1.0) == :hidden
}

test "at any scale and the finest precision, labels and callouts are strictly inside" (seed: u64) {
  var rng = random.new(seed)
  plain = shapes.random_scene(edit rng)
  scale = [1e-100, 1e-6, 1.0, 1e90][rng.below(4)]
  offset = random_point(edit rng, [0.0, 2e7][rng.below(2)])
  scene = Scene {
    outline: moved(plain.outline, scale, offset),
    holes: plain.holes.map(hole => moved(hole, scale, offset)),
    view: plain.view.map(view => moved(view, scale, offset)),
  }

  (width, height) = (between(edit rng, 0.0, 40.0), F64(rng.below(3)) * 4.0)
  degrees = F64(rng.below(8)) * 22.5
  box = Alternative { width: width * scale, height: height * scale, degrees }
  precision = finest_precision(scene)

  // Moving the scene rounded its points, by far less than the precision.
  unmoved = place_in(plain, Alternative { width, height, degrees }, 1e-10)
  expected = if unmoved is :label(label) { label.clearance } else { 0.0 }
  tolerance = 1.01 * precision / scale + 1e-10
  match place_in(scene, box, precision) {
    :label(label) => {
      expect is_strictly_inside(scene, label.corners)
      expect (label.clearance / scale).is_near(expected, tolerance)
    }
    :callout(anchor) => expect is_strictly_inside(scene, [anchor]) and expected <= tolerance
    :hidden => expect unmoved is :hidden
    :invalid(problem) => panic("{problem}")
  }
}
