import random
import vectors { vec2 }
import ../tests/model { Scene }
import ../tests/shapes { region_of }
import ../test/support/outlines { circle, rectangle }

fn point_in(scene: Scene) -> Point? { interior_point(try region_of(scene)) }

fn is_inside(scene: Scene, point: Point?) -> Bool {
  point is some(at) and scene.clearance([at; 4]) > 0.0
}

test "the point is near the middle of the roomiest part" {
  flag = Scene {
    outline: [
      vec2(0.0, 0.0),
      vec2(1.0, 0.0),
      vec2(1.0, 80.0),
      vec2(20.0, 80.0),
      vec2(20.0, 100.0),
      vec2(0.0, 100.0),
    ],
  }

  point = point_in(flag) else panic("the flag is visible")
  expect (point - vec2(10.0, 90.0)).length() < 1.0
}

test "a point is found in a ring that's a billionth as thick as it is wide" {
  origin = vec2(0.0, 0.0)
  ring = Scene { outline: circle(origin, 1.0, 50), holes: [circle(origin, 1.0 - 1e-9, 50)] }
  expect is_inside(ring, point_in(ring))
  expect ring.clearance([point_in(ring) else origin; 4]) > 1e-10
}

test "a point is found in a sliver whose edges all have their middles out of sight" {
  sliver = Scene {
    outline: [vec2(0.0, 0.0), vec2(1000.0, 700.0), vec2(1000.0, 700.000001)],
    view: rectangle(801.0, 0.0, 900.0, 1000.0),
  }

  expect is_inside(sliver, point_in(sliver))
}

test "a point is found in a sliver that's only a few times as thick as rounding allows for" {
  thickness = each(4.0, 10.0, 30.0, 100.0, 1000.0) * 1e-13 * 1000.0
  sliver = Scene {
    outline: model.box_corners(vec2(600.0, 700.0), 1000.0, thickness, 36.87),
    view: rectangle(0.0, 510.0, 930.0, 1000.0),
  }

  region = region_of(sliver) else panic("the sliver is visible")
  expect is_inside(sliver, spot_beside_an_edge(region)?.center)
  expect is_inside(sliver, point_in(sliver))
}

test "the look beside an edge moves well away from it" {
  region = region_of(Scene { outline: rectangle(-50.0, -50.0, 50.0, 50.0) }) else {
    panic("the square is visible")
  }

  expect spot_beside_an_edge(region) is some(spot) and spot.clearance > 25.0
}

test "a point is found in a hub whose every edge runs on into a spike that's too thin to use" {
  hub = circle(vec2(0.0, 0.0), 0.01, each(3, 7, 12))
  sides = List.filled_by(hub.size, i => {
    (hub[(i + 1) % hub.size] - hub[i]).normalize() else panic("the corners differ")
  })

  thickness = each(0.0, 0.5, 1.5, 2.0, 5.0) * 1e-13 * 1000.0
  var outline = List<Point>()
  for i, along in sides {
    next = (i + 1) % hub.size
    tip = hub[i] + along * if i == 0 { 1000.0 } else { 300.0 }
    root = hub[next] + sides[next] * (thickness / along.cross(sides[next]))
    outline.extend([tip, tip + along.perpendicular() * thickness, root])
  }

  pinwheel = Scene { outline }
  expect pinwheel.clearance([vec2(0.0, 0.0); 4]) > 0.004
  expect is_inside(pinwheel, point_in(pinwheel))
}

test "a point is found in a speck that's left between overlapping holes" {
  speck = Scene {
    outline: rectangle(0.0, 0.0, 10.0, 10.0),
    holes: [
      rectangle(-1.0, -1.0, 3.1, 11.0),
      rectangle(3.100001, -1.0, 11.0, 11.0),
      rectangle(-1.0, -1.0, 11.0, 7.3),
      rectangle(-1.0, 7.300001, 11.0, 11.0),
    ],
  }

  expect is_inside(speck, point_in(speck))
}

test "there's no point where nothing with an area is visible" {
  square = rectangle(0.0, 0.0, 10.0, 10.0)
  triangle = [vec2(0.0, 0.0), vec2(10.0, 0.0), vec2(0.0, 10.0)]
  hole = rectangle(2.0, 2.0, 8.0, 8.0)
  expect point_in(Scene { outline: square, holes: [square] }) is none
  expect point_in(Scene { outline: square, holes: [hole], view: hole }) is none
  expect point_in(Scene { outline: triangle, view: rectangle(5.0, 5.0, 9.0, 9.0) }) is none
  expect point_in(Scene { outline: [vec2(0.0, 0.0), vec2(3.0, 1.0), vec2(9.0, 3.0)] }) is none
}

test "the search and the look beside the edges each find a point if the model does" (seed: u64) {
  var rng = random.new(seed)
  var scene = shapes.random_scene(edit rng)
  if rng.below(3) == 0 {
    // A small viewport often has none of the shape in it.
    corner = shapes.random_point(edit rng, 35.0)
    scene.view = rectangle(corner.x, corner.y, corner.x + 8.0, corner.y + 8.0)
  }

  beside_an_edge = if region_of(scene) is some(region) { spot_beside_an_edge(region) } else { none }
  for point in [point_in(scene), beside_an_edge?.center] {
    if point is none {
      expect scene.best_found(0.0, 0.0, 0.0, vec2(0.0, 0.0)) < 1e-10
    } else {
      expect is_inside(scene, point)
    }
  }
}
