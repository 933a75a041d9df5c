import random
import vectors { vec2 }
import ../tests/exact
import ../tests/model
import ../tests/shapes { between, random_mark, random_obstacle, random_point }
import ../test/support/outlines { rectangle }

test "a mark is clear exactly if the model finds it further than the distance from everything" (
  seed: u64,
) {
  var rng = random.new(seed)
  var things = List.filled_by(rng.below(4), _ => random_obstacle(edit rng))
  if each(false, true) { things.append(shapes.random_sprawl(edit rng)) }
  var taken = Taken.new(things, 0.0)
  for _ in 0..40 {
    mark = random_mark(edit rng)
    gap = things.map(thing => model.between_solids(mark, thing)).min() else F64.infinity()
    expect taken.is_clear(mark, 0.0) == (gap > 0.0)
    if 1e-9 < gap < F64.infinity() {
      expect taken.is_clear(mark, gap - 1e-9) and not taken.is_clear(mark, gap)
    }

    taken.add(mark)
    things.push(mark)
  }
}

test "a shape's neighbors are the dots within the spacing of it, as obstacles or as marks" (
  seed: u64,
) {
  var rng = random.new(seed)
  scene = shapes.random_scene(edit rng)
  region = shapes.region_of(scene) else return
  dots = List.filled_by(200, _ => List.filled(1, random_point(edit rng, 45.0)))
  var taken = Taken.new(dots[..100], between(edit rng, 0.0, 3.0))
  for dot in dots[100..] { taken.add(dot) }

  found = taken.neighbors(region).things.items().map(thing => thing.corners()[0])
  rings = [scene.outline, copy region.bounds().corners()[..]] + scene.holes
  for dot in dots {
    spot = [dot[0]; 4]
    step = random_point(edit rng, 1.0).normalize_or_zero() * taken.spacing * 0.999
    if scene.clearance(spot) > 0.0 or scene.clearance([dot[0] + step; 4]) > 0.0 {
      expect found.has(dot[0])
    }

    if scene.clearance(spot) == 0.0
        and rings.all(ring => model.box_to_ring(spot, ring) > taken.spacing + 1e-9) {
      expect not found.has(dot[0])
    }
  }
}

test "no mark is lost as they're regrouped, and the groups stay few" {
  var taken = Taken.new([], 0.0)
  dots = List.filled_by(1000, i => vec2(F64(i * 37 % 100), F64(i / 100)))
  for dot in dots {
    expect taken.is_clear([dot], 0.9)
    taken.add([dot])
  }

  expect dots.all(dot => not taken.is_clear([dot], 0.0))
  expect taken.marks.map(group => group.count()) == [512, 256, 128, 64, 32, 8]
}

test "a huge mark is told apart from a small one beside it, whichever came first" {
  huge: List<Point> =
    each(rectangle(-1e100, 5.0, 5.0, 1e100), copy [vec2(0.0, 0.0), vec2(1e100, 1e100)][..])
  gap = each(-1e-9, 0.0, 1e-9)
  small = rectangle(5.0 + gap, 0.0, 9.0, 5.0)
  (first, second) = each((huge, small), (small, huge))
  var taken = Taken.new([[vec2(1e50, 0.0)]], 0.0)
  taken.add(first)
  expect taken.is_clear(second, 0.0) == (gap > 0.0)
}

test "a mark whose sides are too short to square is measured as a dot" {
  side = each(1e-150, 1e-160, 3e-162, 1e-200, 5e-324)
  taken = Taken.new([[vec2(3.0, 4.0)]], 0.0)
  speck = rectangle(0.0, 0.0, side, side)
  expect taken.is_clear(speck, 5.0 - 1e-9) and not taken.is_clear(speck, 5.0)
}

test "a line that's called clear of a corner misses it in exact arithmetic" (seed: u64) {
  var rng = random.new(seed)
  center = random_point(edit rng, [1.0, 2e7][rng.below(2)])
  box = model.box_corners(center, 30.0, 7.0, between(edit rng, 0.0, 360.0))
  outward = (box[0] - center) / (box[0] - center).length()
  for _ in 0..10 {
    graze =
      box[0] + outward * between(edit rng, -1.0, 1.0) * 10.0.pow(between(edit rng, -16.0, 0.0))
    line = [-1.0, 1.0].map(
      way => graze + outward.perpendicular() * way * 10.0.pow(between(edit rng, 0.0, 14.0))
    )
    for (first, second) in [(box, line), (line, box)] {
      var taken = Taken.new([], 0.0)
      taken.add(first)
      if taken.is_clear(second, 0.0) { expect exact.are_apart(line, box) }
    }
  }
}
