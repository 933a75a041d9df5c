// Tries shapes that have many long edges side by side, and whose best clearance is known. A test
// here runs out of time if the work grows with the length of the corridors, or if the work at one
// spot grows with their number.

import labelfit { Alternative, Shape, point }
import random { Rng }
import ../src/footprint { Footprint }
import ./model { Scene }
import ./shapes { between, comb }
import ../test/support/outlines { rectangle, turned }

// Returns the ranges of x that some corridors span. They're equally wide, or nearly so, or not at
// all.
fn random_corridors(edit rng: Rng, count: Size) -> List<(F64, F64)> {
  unevenness = [0.0, 1e-3, 4.0][rng.below(3)]
  var corridors = List<(F64, F64)>(), left = 0.0
  for _ in 0..count {
    right = left + 12.0 - between(edit rng, 0.0, unevenness)
    corridors.push((left, right))
    left = right + between(edit rng, 0.5, 20.0)
  }

  corridors
}

// The corridors are the teeth of a comb, or else the gaps between holes that come in no order and
// run on past the outline by different amounts.
type Form = teeth | gaps

fn scene_of(
  edit rng: Rng,
  form: Form,
  corridors: [(F64, F64)],
  length: F64,
  degrees: F64,
) -> Scene {
  if form is :teeth {
    return Scene { outline: turned(comb(corridors, length, 0.01), degrees) }
  }

  var holes = List.filled_by(corridors.size - 1, i => {
    end = length + between(edit rng, 1.0, length)
    turned(rectangle(corridors[i].1, -1.0, corridors[i + 1].0, end), degrees)
  })

  rng.shuffle(edit holes)
  outline = rectangle(0.0, 0.0, corridors[corridors.size - 1].1, length)
  Scene { outline: turned(outline, degrees), holes }
}

test "a box gets the room of the widest corridor, however long they are" (seed: u64) {
  var rng = random.new(seed)
  corridors = random_corridors(edit rng, 30 + rng.below(30))
  widest = corridors.map(((left, right)) => right - left).max() else 0.0
  degrees = [0.0, 90.0, between(edit rng, 0.0, 360.0)][rng.below(3)]
  length = 10.0.pow(between(edit rng, 3.0, 6.0))
  scene = scene_of(edit rng, Form.all[rng.below(2)], corridors, length, degrees)

  // The box is tilted away from the corridors, so it may not fit. The dot always does.
  (width, height) = (between(edit rng, 0.0, 40.0), between(edit rng, 0.0, 11.0))
  tilt = [0.0, between(edit rng, 0.0, 30.0)][rng.below(2)]
  room = (widest - width * tilt.to_radians().sin() - height * tilt.to_radians().cos()) / 2.0
  alternatives = [
    Alternative { width, height, degrees: degrees + 90.0 + tilt },
    Alternative { width: 0.0, height: 0.0 },
  ]

  precision = [0.25, 1e-5][rng.below(2)]
  shape = Shape { outline: scene.outline, holes: scene.holes, alternatives }
  :label(label) = labelfit.place(shape, precision) else panic("the dot fits")
  if label.alternative == 0 {
    expect label.clearance.is_near(room, precision)
  } else {
    expect room <= precision and label.clearance.is_near(widest / 2.0, precision)
  }
}

// Among corridors that tie, it wouldn't show if the search overlooked some.
test "a box finds the one corridor that's wider than hundreds of others" {
  seed = each(0..12)
  var rng = random.new(u64(seed))
  count = 100 * (seed + 1)
  widest = rng.below(count)
  corridors = List.filled_by(count, i => {
    left = F64(i) * 30.0
    (left, left + if i == widest { 16.0 } else { 10.0 })
  })

  degrees = [0.0, 90.0, between(edit rng, 0.0, 360.0)][rng.below(3)]
  length = F64(count) * between(edit rng, 20.0, 100.0)
  scene = scene_of(edit rng, each(Form.all), corridors, length, degrees)
  box = Alternative { width: 4.0, height: 4.0, degrees }
  shape = Shape { outline: scene.outline, holes: scene.holes, alternatives: [box] }
  expect labelfit.place(shape, 0.25) is :label(label) and label.clearance.is_near(6.0, 0.25)
}

test "a box gets the room of one corridor, though every stretch of it ties" (seed: u64) {
  var rng = random.new(seed)
  (length, across) = (10.0.pow(between(edit rng, 2.0, 10.0)), between(edit rng, 5.0, 20.0))

  // The corridor is a comb's back. The teeth are too narrow to add any room, but they widen the
  // bounds, so that the first samples miss the corridor's midline.
  count = 2 + rng.below(12)
  teeth = List.filled_by(count, i => {
    left = length * F64(i) / F64(count - 1)
    (left, left + 0.5)
  })

  ring = comb(teeth, between(edit rng, 1.0, 100.0), across)
  degrees = [0.0, 90.0, 180.0, between(edit rng, 0.0, 360.0)][rng.below(4)]
  height = between(edit rng, 1.0, across - 1.0)
  shape = Shape {
    outline: turned(ring, degrees),
    alternatives: [Alternative { width: between(edit rng, 5.0, 40.0), height, degrees }],
  }

  precision = [0.25, length * 1e-12][rng.below(2)]
  expect labelfit.place(shape, precision) is :label(label)
    and label.clearance.is_near((across - height) / 2.0, precision)
}

test "a look at one spot finds its own corridor, however many others there are" {
  seed = each(0..3)
  var rng = random.new(u64(seed))
  corridors = random_corridors(edit rng, 30_000)
  (length, degrees) = (1e6, if seed == 0 { 0.0 } else { between(edit rng, 0.0, 360.0) })
  scene = scene_of(edit rng, each(Form.all), corridors, length, degrees)
  region = shapes.region_of(scene) else panic("the corridors are visible")

  for _ in 0..20_000 {
    (left, right) = corridors[rng.below(corridors.size)]
    (x, y) = (between(edit rng, left + 0.1, right - 0.1), between(edit rng, 20.0, length - 20.0))
    [inside, on_edge, beyond] = turned(
      [point(x, y), point(left, y), point(left - 0.2, y)],
      degrees,
    )[..] else panic("three points were turned")
    expect region.contains(inside) and not region.contains(beyond)
    expect region.nearest(Footprint.point(), inside).gap.is_near(min(x - left, right - x), 1e-8)
    expect region.edges_near(Footprint.point(), inside).is_empty()
    expect not region.edges_near(Footprint.point(), on_edge).is_empty()
  }
}
