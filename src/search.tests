import random
import vectors { vec2 }
import ../tests/model { Scene }
import ../tests/shapes { between, region_of }
import ../test/support/outlines { circle, rectangle, turned }

fn spot_in(scene: Scene, box: Footprint, precision: F64) -> Spot? {
  roomiest_spot(try region_of(scene), box, precision)
}

test "a box is centered in a long strip, at once and at any precision" {
  strip = Scene { outline: rectangle(0.0, 0.0, 1e6, 10.0) }
  spot = spot_in(strip, Footprint.new(20.0, 4.0, 0.0), each(1.0, 1e-6))
  expect spot == Spot { center: vec2(5e5, 5.0), clearance: 3.0 }
}

test "a slanted corridor is settled without cells as small as the precision" {
  corridor = Scene {
    outline: [vec2(0.0, 0.0), vec2(4e3, 3e3), vec2(3994.0, 3008.0), vec2(-6.0, 8.0)],
  }

  box = Footprint.new(20.0, 4.0, 3.0.atan2(4.0).to_degrees())
  expect (spot_in(corridor, box, 1e-8)?.clearance else 0.0).is_near(3.0, 1e-8)
}

test "a long sliver is settled without cells as small as the box" {
  // The triangle is 1e-3 across at its wide end, and a circle of nearly that diameter fits there.
  sliver = Scene { outline: [vec2(0.0, 0.0), vec2(4e3, 3e3), vec2(4e3 - 6e-4, 3e3 + 8e-4)] }
  expect (spot_in(sliver, Footprint.point(), 1e-8)?.clearance else 0.0).is_near(5e-4, 1e-8)
  expect spot_in(sliver, Footprint.new(0.01, 0.0, 0.0), 1e-8) is none

  line = Scene { outline: [vec2(0.0, 0.0), vec2(100.0, 70.0), vec2(200.0, 140.0)] }
  expect spot_in(line, Footprint.new(each(0.0, 10.0), 0.0, each(0.0, 35.0)), 1e-9) is none
}

// Each of the next three tests would run out of time if cells had to be as small as the precision.
test "a shape that many copies of itself cover is settled at any precision" {
  ring = model.box_corners(vec2(50.0, 20.0), 100.0, 40.0, each(0.0, 23.0))
  covered = Scene { outline: ring, holes: List.filled(9, ring) }
  retraced = Scene { outline: List.filled(10, ring).flat_map(lap => lap) }
  box = Footprint.new(each(0.0, 5.0), 0.0, 23.0)
  expect spot_in(each(covered, retraced), box, each(1e-4, 1e-9)) is none
}

test "a sliver is measured beside many edges that nearly coincide" {
  // The holes leave 1e-5 along the bottom, and each lies one step beyond the last.
  degrees = each(0.0, 23.0)
  up = vec2(-degrees.to_radians().sin(), degrees.to_radians().cos())
  step = each(0.0, 1e-13, 1e-9, 1e-6)
  sliver = Scene {
    outline: model.box_corners(vec2(0.0, 0.0), 100.0, 40.0, degrees),
    holes: List.filled_by(12, i => {
      model.box_corners(up * (1e-5 + F64(i) * step), 100.0 + F64(i) * step, 40.0, degrees)
    }),
  }

  expect (spot_in(sliver, Footprint.point(), 1e-9)?.clearance else 0.0).is_near(5e-6, 1e-9)
}

test "a narrow corridor is settled though its sides are in different cells" {
  // The line along the bottom widens the bounds, so that the first split runs up the corridor.
  corridor = Scene {
    outline: [
      vec2(-60.0, 0.0),
      vec2(60.0, 0.0),
      vec2(2e-7, 0.0),
      vec2(3e-7, 100.0),
      vec2(-1e-7, 100.0),
      vec2(-1e-7, 0.0),
    ],
  }

  expect (spot_in(corridor, Footprint.point(), 1e-10)?.clearance else 0.0).is_near(2e-7, 1e-10)
}

// This would run out of time if cells had to be as small as the precision.
test "a sliver that the spacing leaves is measured, beside an edge or between two things" {
  (degrees, spacing, room) = (each(0.0, 23.0), each(0.0, 7.0), each(0.0, 1e-6))
  var things: List<List<Point>> = [rectangle(-9.0, spacing + 2.0 * room, 109.0, 50.0)]
  bottom = each(0.0, -30.0)
  if bottom < 0.0 { things.push(rectangle(-9.0, -50.0, 109.0, -spacing)) }
  scene = Scene {
    outline: turned(rectangle(0.0, bottom, 100.0, 40.0), degrees),
    taken: things.map(thing => turned(thing, degrees)),
    spacing,
  }

  expect (spot_in(scene, Footprint.point(), 1e-9)?.clearance else 0.0).is_near(room, 1e-9)
}

test "giving each ring many times changes no clearance" (seed: u64) {
  var rng = random.new(seed)
  scene = shapes.random_scene(edit rng)
  repeated = Scene {
    outline: List.filled(9, scene.outline + [scene.outline[0]]).flat_map(lap => lap),
    holes: List.filled(9, scene.holes).flat_map(holes => holes),
    view: scene.view,
  }

  box = Footprint.new(between(edit rng, 0.0, 20.0), 0.0, F64(rng.below(12)) * 15.0)
  expected = spot_in(scene, box, 1e-6)?.clearance else 0.0
  expect (spot_in(repeated, box, 1e-6)?.clearance else 0.0).is_near(expected, 1e-6)
}

test "a box in a triangle gets the clearance that geometry gives" {
  // The corner at (2 + c + 2, 1 + c + 1) is c from the line 3x + 4y = 120.
  triangle = Scene { outline: [vec2(0.0, 0.0), vec2(40.0, 0.0), vec2(0.0, 30.0)] }
  spot = spot_in(triangle, Footprint.new(4.0, 2.0, 0.0), 1e-9)
  expect (spot?.clearance else 0.0).is_near(100.0 / 12.0, 1e-9)
}

test "a point in a ring goes halfway across the band" {
  origin = vec2(0.0, 0.0)
  ring = Scene { outline: circle(origin, 40.0, 360), holes: [circle(origin, 20.0, 360)] }
  spot = spot_in(ring, Footprint.point(), 0.01) else panic("a point fits")
  expect spot.center.length().is_near(30.0, 0.02) and spot.clearance.is_near(10.0, 0.02)
}

test "a box that would touch both sides doesn't fit" {
  diamond = Scene { outline: [vec2(1.0, 0.0), vec2(0.0, 1.0), vec2(-1.0, 0.0), vec2(0.0, -1.0)] }
  expect spot_in(diamond, Footprint.new(1.0, 1.0, each(0.0, 90.0)), 1e-11) is none
  expect spot_in(diamond, Footprint.new(1.0, 1.0 - 1e-9, 0.0), 1e-11) is not none
}

test "a box doesn't cover a small hole, though all its corners would be inside" {
  pond = Scene { outline: rectangle(0.0, 0.0, 12.0, 6.0), holes: [rectangle(5.9, 2.9, 6.1, 3.1)] }
  expect spot_in(pond, Footprint.new(10.0, 4.0, 0.0), 0.001) is none
}

test "a cell is settled long before it runs out of splits, at the finest precision" (seed: u64) {
  var rng = random.new(seed)
  region = region_of(shapes.random_scene(edit rng)) else return
  box = Footprint.new(between(edit rng, 0.0, 15.0), 0.0, between(edit rng, 0.0, 180.0))
  var search = Search { region, box, precision: finest_precision(region.margin) }

  // This follows the better half all the way down, whether or not it's worth splitting.
  var cell = search.first_cell(region.bounds())
  for _ in 0..90 {
    (early, late) = search.split(cell)
    cell = if early.bound > late.bound { early } else { late }
  }

  expect cell.splits_left > 0
  expect not search.could_gain_from(cell)
}

test "the spot fits, and the model finds none that's better by the precision" (seed: u64) {
  var rng = random.new(seed)
  scene = shapes.scene_of_kind(edit rng, each(shapes.SceneKind.all))
  (width, height) = (between(edit rng, 0.0, 35.0), between(edit rng, 0.1, 8.0))
  degrees = F64(rng.below(12)) * 15.0
  precision = [1.0, 0.01, 1e-6][rng.below(3)]

  spot = spot_in(scene, Footprint.new(width, height, degrees), precision)
  if spot is some(found) {
    clearance = scene.clearance(model.box_corners(found.center, width, height, degrees))
    expect clearance > 0.0 and clearance.is_near(found.clearance, 1e-12)
  }

  rival = scene.best_found(width, height, degrees, spot?.center else vec2(0.0, 0.0))
  expect rival <= (spot?.clearance else 0.0) + precision
}
