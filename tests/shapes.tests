// Rings and scenes for the tests to use.

import random { Rng }
import vectors { Vec2, vec2 }
import ../src/geometry { Rect }
import ../src/region { Region }
import ../src/taken { Taken }
import ./model { Scene }
import ../test/support/outlines { circle, direction, rectangle, there_and_back }

pub type Point = Vec2<F64>

pub type SceneKind = alone | crowded | sprawling

pub fn region_of(scene: Scene) -> Region? {
  region =
    try Region.new(scene.outline, scene.holes, scene.view.map(corners => Rect.around(corners)))
  if scene.taken.is_empty() { return region }
  region.among(Taken.new(scene.taken, scene.spacing).neighbors(region))
}

pub fn between(edit rng: Rng, low: F64, high: F64) -> F64 { low + rng.float() * (high - low) }

pub fn random_point(edit rng: Rng, reach: F64) -> Point {
  vec2(between(edit rng, -reach, reach), between(edit rng, -reach, reach))
}

// A comb whose teeth run from y = 0 to `length`, and span the given ranges of x, in order. They're
// joined by a back that's `back` thick.
pub fn comb(teeth: [(F64, F64)], length: F64, back: F64) -> List<Point> {
  ring = teeth.flat_map(((left, right)) => {
    [vec2(left, 0.0), vec2(left, length), vec2(right, length), vec2(right, 0.0)]
  })

  ring + [vec2(ring[ring.size - 1].x, -back), vec2(ring[0].x, -back)]
}

pub fn moved(ring: [Point], scale: F64, offset: Point) -> List<Point> {
  ring.map(vertex => (vertex + offset) * scale)
}

// A scene within 40 of the origin. Its holes may overlap each other and the outline, and some are
// only a dot or a line.
pub fn random_scene(edit rng: Rng) -> Scene {
  is_tangled = rng.below(3) == 0
  var scene = Scene { outline: blob(edit rng, vec2(0.0, 0.0), 40.0, 3 + rng.below(20)) }
  if is_tangled { scene.outline = scribble(edit rng, 3 + rng.below(6)) }
  for _ in 0..rng.below(5) {
    center = random_point(edit rng, 25.0)
    radius = between(edit rng, 1.0, 15.0)
    hole = blob(edit rng, center, radius, 1 + rng.below(7))
    scene.holes.push(if is_tangled and rng.below(3) == 0 { scribble(edit rng, 4) } else { hole })
  }

  if rng.below(2) == 0 {
    (x, y) = (F64(rng.below(6) - 5) * 10.0, F64(rng.below(6) - 5) * 10.0)
    scene.view = rectangle(x, y, x + between(edit rng, 20.0, 80.0), y + 50.0)
  }

  scene
}

// A random scene in which some things are taken.
pub fn random_crowded_scene(edit rng: Rng) -> Scene {
  var scene = random_scene(edit rng)
  scene.taken = List.filled_by(1 + rng.below(6), _ => random_obstacle(edit rng))
  scene.spacing = between(edit rng, 0.0, [0.0, 3.0, 25.0][rng.below(3)])
  scene
}

// A random scene among winding obstacles, most of which are cut up.
pub fn random_sprawling_scene(edit rng: Rng) -> Scene {
  var scene = random_scene(edit rng)
  scene.taken = random_sprawl(edit rng)
  scene.spacing = between(edit rng, 0.0, [0.0, 1.0, 4.0][rng.below(3)])
  scene
}

// The specks are hollow, and take next to no room. They make the rings around them count as nested.
pub fn random_sprawl(edit rng: Rng) -> List<List<Point>> {
  speck = there_and_back(circle(random_point(edit rng, 5.0), 0.01, 3))
  List.filled(6, speck) + List.filled_by(1 + rng.below(3), _ => random_winding_ring(edit rng))
}

pub fn scene_of_kind(edit rng: Rng, kind: SceneKind) -> Scene {
  match kind {
    :alone => random_scene(edit rng)
    :crowded => random_crowded_scene(edit rng)
    :sprawling => random_sprawling_scene(edit rng)
  }
}

// An obstacle near a random scene. It may be empty, a dot or a line, or cross itself.
pub fn random_obstacle(edit rng: Rng) -> List<Point> {
  (center, radius, count) =
    (random_point(edit rng, 50.0), between(edit rng, 1.0, 20.0), rng.below(7))
  if rng.below(6) == 0 { scribble(edit rng, count) } else { blob(edit rng, center, radius, count) }
}

// A line, a band or a closed curve that winds through a random scene, or else a scribble. It may
// go around several times, and cross itself.
pub fn random_winding_ring(edit rng: Rng) -> List<Point> {
  (center, count) = (random_point(edit rng, 10.0), 3 + rng.below(25))
  (start, laps) = (rng.float(), between(edit rng, 0.3, [1.0, 5.0][rng.below(2)]))
  (inner, outer) = (between(edit rng, 3.0, 45.0), between(edit rng, 20.0, 45.0))
  course = List.filled_by(count, i => {
    along = F64(i) / F64(count)
    direction(start + laps * along) * (inner + (outer - inner) * along)
  })

  ring = match rng.below(8) {
    0 => return scribble(edit rng, count)
    1 => course
    2..=4 => there_and_back(course)
    else => course + moved(course.reversed(), between(edit rng, 0.8, 1.0), vec2(0.0, 0.0))
  }

  moved(ring, 1.0, center)
}

// A turned box near a random scene, or else its diagonal or one of its corners.
pub fn random_mark(edit rng: Rng) -> List<Point> {
  (center, size) = (random_point(edit rng, 50.0), random_point(edit rng, 25.0).abs())
  corners = model.box_corners(center, size.x, size.y, F64(rng.below(12)) * 15.0)
  match rng.below(4) {
    0 => [corners[0]]
    1 => [corners[0], corners[2]]
    else => corners
  }
}

// A ring that doesn't cross itself, whose points are from a third of `radius` to all of it away.
pub fn blob(edit rng: Rng, center: Point, radius: F64, count: Size) -> List<Point> {
  var ring = List<Point>(), distance = radius * 0.7
  for i in 0..count {
    distance = (distance + between(edit rng, -0.25, 0.25) * radius).clamp(radius / 3.0, radius)
    ring.push(center + direction(F64(i) / F64(count)) * distance)
  }

  ring
}

// A ring on a coarse grid, which is likely to cross itself, double back and repeat its points.
pub fn scribble(edit rng: Rng, count: Size) -> List<Point> {
  List.filled_by(count, _ => vec2(F64(rng.below(9) - 4), F64(rng.below(9) - 4)) * 10.0)
}
