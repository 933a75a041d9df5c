import random { Rng }
import vectors { vec2 }
import ../tests/model { Scene }
import ../tests/shapes { between, moved, random_point, region_of }
import ../test/support/outlines { circle, rectangle, turned }

// Checks random cells of the scene. None that has room in it may be called blocked.
fn expect_no_room_is_lost(edit rng: Rng, scene: Scene) {
  region = region_of(scene) else return
  for _ in 0..10 {
    // The middle of a cell on the grid is often on a scribble's edge.
    center = [random_point(edit rng, 35.0), shapes.scribble(edit rng, 1)[0] / 2.0][rng.below(2)]
    half = random_point(edit rng, [3.0, 15.0][rng.below(2)]).abs()
    cell = Rect { min: center - half, max: center + half }
    if not is_blocked(region, cell, 1000) { continue }
    for _ in 0..30 {
      expect scene.clearance([center + random_point(edit rng, 1.0).times(half); 4]) <= region.margin
    }
  }
}

test "a cell is only called blocked if the model finds no room in it" (seed: u64) {
  var rng = random.new(seed)
  var scene = shapes.scene_of_kind(edit rng, each(shapes.SceneKind.all))
  for _ in 0..rng.below(6) {
    scene.holes.push(shapes.scribble(edit rng, 3 + rng.below(4)))
  }

  expect_no_room_is_lost(edit rng, scene)
}

// Returns the same ring from another start, either way around, with its edges in one to three
// parts.
fn retraced(edit rng: Rng, ring: [Point]) -> List<Point> {
  (parts, start) = (1 + rng.below(3), rng.below(ring.size))
  from_start = ring[start..] + ring[..=start]
  var again = List.filled_by(ring.size * parts, i => {
    from_start[i / parts].mix(from_start[i / parts + 1], F64(i % parts) / F64(parts))
  })

  if rng.below(2) == 0 { again.reverse() }
  again
}

// Joins two rings by a line that goes there and back.
fn joined(one: [Point], other: [Point]) -> List<Point> { one + [one[0]] + other + [other[0]] }

fn random_scribble(edit rng: Rng) -> List<Point> {
  count = 3 + rng.below(20)
  if rng.below(2) == 0 { return shapes.scribble(edit rng, count) }
  List.filled_by(count, _ => random_point(edit rng, 40.0))
}

test "a cell is only called blocked if the model finds no room in it, among retraced rings" (
  seed: u64,
) {
  var rng = random.new(seed)
  (ring, other) = (random_scribble(edit rng), shapes.scribble(edit rng, 3))
  twice = joined(ring, retraced(edit rng, ring))
  square = rectangle(-45.0, -45.0, 45.0, 45.0)
  for scene in [
    Scene { outline: joined(twice, ring) },
    Scene { outline: joined(twice, other) },
    Scene { outline: joined(square, twice) },
    Scene { outline: square, holes: [twice] },
    Scene { outline: joined(square, ring), holes: [retraced(edit rng, ring)] },
    Scene { outline: joined(ring, other), holes: [retraced(edit rng, ring)] },
  ] {
    expect_no_room_is_lost(edit rng, scene)
  }
}

test "a retraced ring leaves no opening, unless a corner is a hair off" (seed: u64) {
  var rng = random.new(seed)
  ring = List.filled_by(3 + rng.below(20), _ => random_point(edit rng, 40.0))
  var again = retraced(edit rng, ring)
  is_off = each(false, true)
  if is_off {
    at = rng.below(again.size)
    along = (again[(at + 1) % again.size] - again[at]).normalize_or_zero()
    again[at] += along.perpendicular() * 10.0.pow(between(edit rng, -8.0, 0.0))
  }

  region = region_of(Scene { outline: joined(ring, again) }) else panic("the bounds have an area")
  expect (find_opening(region) is not none) == is_off
}

type Mask = fan | strips | tiles

// Returns rings that meet along their edges, and cover everything within 40 of the origin. Each has
// a corner or an edge within 22 of it.
fn random_mask(edit rng: Rng, mask: Mask) -> List<List<Point>> {
  count = 3 + rng.below(if mask is :fan { 60 } else { 8 })
  lines = List.filled_by(count + 1, i => match i {
    0 => -50.0
    else => if i == count { 50.0 } else { 30.0 * F64(i) / F64(count) - 15.0 }
  })

  hub = [vec2(0.0, 0.0), random_point(edit rng, 10.0)][rng.below(2)]
  rim = circle(hub, 150.0, count)
  rings = match mask {
    :fan => List.filled_by(count, i => copy [hub, rim[i], rim[(i + 1) % count]][..])
    :strips => List.filled_by(count, i => rectangle(lines[i], -50.0, lines[i + 1], 50.0))
    :tiles => List.filled_by(count * count, i => {
      rectangle(lines[i / count], lines[i % count], lines[i / count + 1], lines[i % count + 1])
    })
  }

  degrees = [0.0, 45.0, between(edit rng, 0.0, 360.0)][rng.below(3)]
  rings.map(ring => turned(ring, degrees))
}

test "a mask leaves no opening, unless one of its parts is missing or a hair too small" (
  seed: u64,
) {
  var rng = random.new(seed)
  (scale, origin) =
    ([1e-90, 1.0, 1e87][rng.below(3)], random_point(edit rng, [0.0, 1e3][rng.below(2)]))
  mask = random_mask(edit rng, each(Mask.all))
  gap = rng.below(mask.size)
  others = mask[..gap] + mask[gap + 1..]
  inside = Piece { corners: mask[gap] }.middle()
  shrunken = mask[gap].map(corner => corner.mix(inside, 10.0.pow(between(edit rng, -8.0, -1.0))))

  are_taken = rng.below(2) == 0
  for (rings, is_open) in [(mask, false), (others, true), (others + [shrunken], true)] {
    placed = rings.map(ring => moved(ring, scale, origin))
    var scene = Scene { outline: moved(rectangle(-28.0, -28.0, 28.0, 28.0), scale, origin) }
    if are_taken { scene.taken = placed } else { scene.holes = placed }
    region = region_of(scene) else panic("the bounds are in view")
    expect (find_opening(region) is not none) == is_open
  }
}

test "a speck of a hole in the very middle doesn't block a cell" {
  speck = circle(vec2(0.0, 0.0), each(1e-3, 1e-11, 1e-13, 1e-160), each(3, 500))
  scene = Scene { outline: rectangle(-10.0, -10.0, 10.0, 10.0), holes: [speck] }
  expect region_of(scene) is some(region) and find_opening(region) is not none
}

test "a panel is found in one step, however much lies under it" {
  var rng = random.new(1)
  symbols = List.filled_by(500, _ => circle(random_point(edit rng, 10.0), 4.0, 8))
  square = rectangle(-10.0, -10.0, 10.0, 10.0)
  region = region_of(Scene { outline: square, holes: symbols + [square] }) else {
    panic("the bounds are in view")
  }

  expect is_blocked(region, region.bounds(), 1)
}
