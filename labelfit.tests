import random { Rng }
import ./tests/model { Scene }
import ./tests/shapes { between }
import ./test/support/outlines { circle, rect, rectangle, turned }

fn box(width: F64, height: F64, degrees: F64 = 0.0) -> Alternative {
  Alternative { width, height, degrees }
}

fn field(alternatives: [Alternative]) -> Shape {
  Shape { outline: rectangle(0.0, 0.0, 40.0, 100.0), alternatives }
}

fn ring_of(corners: [(Int, Int)]) -> List<Point> { corners.map(((x, y)) => point(F64(x), F64(y))) }

fn label_of(placement: Placement) -> Label {
  :label(label) = placement else panic("expected a label")
  label
}

test "a label gets its position, its corners and its clearance" {
  expect label_of(place(field([box(20.0, 10.0)]), 0.1)) == Label {
    alternative: 0,
    center: point(20.0, 50.0),
    corners: [point(10.0, 45.0), point(30.0, 45.0), point(30.0, 55.0), point(10.0, 55.0)],
    clearance: 10.0,
  }
}

test "the first alternative that fits is used, though a later one would have more room" {
  (wide, sideways, small) = (box(90.0, 10.0), box(90.0, 10.0, 90.0), box(9.0, 1.0))
  expect label_of(place(field([wide, sideways, small]), 0.1)).alternative == 1
  expect label_of(place(field([wide, small, sideways]), 0.1)).alternative == 1
}

test "a positive angle turns x toward y" {
  band = [point(0.0, 10.0), point(10.0, 0.0), point(100.0, 90.0), point(90.0, 100.0)]
  alternatives = [box(80.0, 6.0, -45.0), box(80.0, 6.0, each(45.0, 225.0, -315.0, 360e9 + 45.0))]
  expect label_of(place(Shape { outline: band, alternatives }, 0.1)).alternative == 1
}

test "a ring's label goes in its band, and not at its center" {
  origin = point(0.0, 0.0)
  ring = Shape {
    outline: circle(origin, 40.0, 64),
    holes: [circle(origin, 20.0, 64)],
    alternatives: [box(24.0, 6.0)],
  }

  label = label_of(place(ring, 0.01))
  expect label.center.x.abs() < 2.0 and 28.0 < label.center.y.abs() < 30.0
}

// This would run out of time if the search had to work its way along each pier.
test "a label is placed along one of 250 piers" {
  piers = List.filled_by(250, i => (F64(i) * 24.0, F64(i) * 24.0 + 12.0))
  marina = Shape {
    outline: turned(shapes.comb(piers, 6000.0, 6.0), 30.0),
    alternatives: [box(40.0, 10.0, 120.0)],
  }

  expect label_of(place(marina, 0.25)).clearance.is_near(1.0, 0.25)
}

test "a label finds the one wider corridor among 1,000" {
  holes = List.filled_by(1000, i => {
    left = F64(20 * i + if i < 333 { 10 } else { 16 })
    rectangle(left, -10.0, left + 10.0, 20010.0)
  })

  outline = rectangle(0.0, 0.0, 20016.0, 20000.0)
  label = label_of(place(Shape { outline, holes, alternatives: [box(4.0, 4.0)] }, 0.25))
  expect 5.75 <= label.clearance <= 6.0 and label.center.x.is_near(6668.0, 0.25)
}

// This would run out of time if the search took turns among all the stretches that tie.
test "a label is placed along a very long road that has one side street" {
  far = 1e7
  corners = [(0.0, 0.0), (far, 0.0), (far, 30.7), (far - 1.0, 30.7), (far - 1.0, 8.4), (0.0, 8.4)]
  road = Shape { outline: corners.map(((x, y)) => point(x, y)), alternatives: [box(20.5, 4.1)] }
  expect label_of(place(road, 0.25)).clearance.is_near(2.15, 0.25)
}

// This would run out of time if each look at the shape had to visit most of its edges.
test "a name is tried in 24 ways under a chart of 100,000 noisy readings" {
  var rng = random.new(1)
  readings = List.filled_by(100_000, i => point(F64(i) / 100.0, between(edit rng, 0.0, 300.0)))
  var chart = Shape {
    outline: readings + [point(1000.0, -5.0), point(0.0, -5.0)],
    alternatives: [],
  }

  for (width, height) in [(120.0, 14.0), (60.0, 28.0), (84.0, 10.0), (42.0, 20.0)] {
    for degrees in [0.0, 30.0, -30.0, 60.0, -60.0, 90.0] {
      chart.alternatives.push(box(width, height, degrees))
    }
  }

  expect place(chart, 0.25) is :callout(_)
}

test "a label keeps away from a hole that's only a dot or a line" {
  ends = [point(20.0, 30.0), point(25.0, 30.0)]
  hole = copy ends[..each(1, 2)]
  label = label_of(place(Shape { ..field([box(2.0, 30.0)]), holes: [hole] }, 0.01))
  expect label.clearance.is_near(19.0, 0.01) and label.center.y > 60.0
  expect place(Shape { ..field([box(30.0, 80.0)]), holes: [hole] }, 0.01) is :callout(_)
}

test "a dot finds the widest gap among holes of one point" {
  dots =
    ring_of([(120, 80), (100, 150), (80, 80), (0, 120), (80, 0), (60, 110), (100, 110), (30, 40)])
  shape = Shape {
    outline: rectangle(0.0, 0.0, 160.0, 160.0),
    holes: dots.map(dot => [dot]),
    alternatives: [box(0.0, 0.0)],
  }

  expect label_of(place(shape, 0.1)).clearance >= 42.4
}

test "a label doesn't cross a seam, but fits once the hole is passed as a hole" {
  outline = rectangle(0.0, 0.0, 200.0, 100.0)
  seam = ring_of([(0, 50), (160, 50)])
  around_hole = ring_of([(160, 60), (180, 60), (180, 40), (160, 40)])
  alternatives = [box(120.0, 60.0)]
  joined = Shape { outline: outline + seam + around_hole + seam.reversed(), alternatives }
  expect place(joined, 0.25) is :callout(_)

  apart = Shape { outline, holes: [rectangle(160.0, 40.0, 180.0, 60.0)], alternatives }
  expect 19.75 <= label_of(place(apart, 0.25)).clearance <= 20.0
}

test "a label is centered in the part that's visible" {
  far = each(500.0, 1e300, F64.infinity())
  label = label_of(place(field([box(20.0, 10.0)]), 0.1, rect(-far, 80.0, far, far)))
  expect label.center == point(20.0, 90.0) and label.clearance == 5.0
}

test "a shape gets a callout if nothing fits" {
  expect place(field([box(40.0, 10.0), box(1e100, 1e100)]), 0.1) == :callout(point(20.0, 50.0))
  expect place(field([]), 0.1, rect(0.0, 0.0, 2.0, 2.0)) == :callout(point(1.0, 1.0))
}

// A river that runs along x, from the origin to `end`, and through a lake.
fn river(end: Point, lake: Rect) -> Shape {
  [a, b, c, d] = lake.corners()
  near_bank = [point(0.0, 0.0), point(a.x, 0.0), a, b, point(b.x, 0.0), point(end.x, 0.0)]
  far_bank = [end, point(c.x, end.y), c, d, point(d.x, end.y), point(0.0, end.y)]
  Shape { outline: near_bank[..] + far_bank, alternatives: [box(60.0, 14.0)] }
}

// Returns how far the callout is from the shape's nearest edge, as the model sees it.
fn room_at_callout(shape: Shape, viewport: Rect? = none) -> F64 {
  :callout(anchor) = place(shape, 0.25, viewport) else panic("expected a callout")
  visible = viewport.map(rect => copy rect.corners()[..])
  Scene { outline: shape.outline, holes: shape.holes, view: visible }.clearance([anchor; 4])
}

test "a river's callout points at its lake, wherever that is, and at any precision" {
  left = 20.0 + 40.0 * F64(each(0..47))
  shape = river(point(1920.0, 2.0), rect(left, -7.0, left + 16.0, 9.0))
  expect room_at_callout(shape) >= 4.0
  for precision in [100.0, 1e-6] { expect place(shape, precision) == place(shape, 0.25) }
}

test "a longer, thinner river's callout points at its lake too" {
  expect room_at_callout(river(point(3000.0, 1.0), rect(700.0, -9.5, 720.0, 10.5))) >= 5.0
}

test "a river's callout points at the stream if its lake is out of view" {
  shape = river(point(1920.0, 2.0), rect(500.0, -7.0, 516.0, 9.0))
  expect room_at_callout(shape, rect(600.0, -50.0, 1600.0, 50.0)) >= 0.5
}

test "each shape gets one result, in order, whatever is wrong with the others" {
  small = [box(2.0, 1.0)]
  placements = place_all(
    [
      Shape { outline: rectangle(0.0, 0.0, F64.nan(), 1.0), alternatives: small },
      field(small),
      Shape { outline: rectangle(200.0, 0.0, 300.0, 50.0), alternatives: small },
      field([]),
      Shape { outline: [], alternatives: small },
    ],
    0.1,
    rect(0.0, 0.0, 100.0, 100.0),
  )

  expect placements[..] is [:invalid(:bad_coordinate), :label(_), :hidden, :callout(_), :hidden]
}

test "unusable numbers are refused, with the reason" {
  bad = each(F64.nan(), F64.infinity(), -F64.infinity())
  good = box(2.0, 1.0)
  for vertex in [point(bad, 1.0), point(1.0, bad), point(2e100, 1.0)] {
    expect place(Shape { ..field([good]), holes: [[vertex]] }, 0.1) == :invalid(:bad_coordinate)
  }

  for wrong in [box(bad, 1.0), box(1.0, bad), box(1.0, 1.0, bad), box(-1.0, 1.0), box(1.0, -1.0)] {
    expect place(field([good, wrong]), 0.1) == :invalid(:bad_alternative(1))
  }

  for wrong in [rect(F64.nan(), 0.0, 9.0, 9.0), rect(0.0, 9.0, 9.0, 0.0)] {
    expect place(field([good]), 0.1, wrong) == :invalid(:bad_viewport)
  }
}

test "coordinates and sizes are accepted up to 1e100, and no further" {
  (most, over) = (1e100, 1e100.nextafter(F64.infinity()))
  world = Shape {
    outline: rectangle(-most, -most, most, most),
    holes: [[point(most, -most)]],
    alternatives: [box(most, most)],
  }

  expect label_of(place(world, 1e90)).clearance.is_near(5e99, 1e90)
  for wrong in [box(over, 1.0), box(1.0, over)] {
    expect place(Shape { ..world, alternatives: [wrong] }, 1e90) == :invalid(:bad_alternative(0))
  }

  ring: List<Point> = [
    each(point(over, 0.0), point(-over, 0.0), point(0.0, over), point(0.0, -over)),
  ]
  expect place(Shape { ..world, outline: world.outline + ring }, 1e90) == :invalid(:bad_coordinate)
  expect place(Shape { ..world, holes: [[], ring] }, 1e90) == :invalid(:bad_coordinate)
}

test "unusable numbers make a shape invalid even if it's out of view" {
  elsewhere = rect(200.0, 0.0, 300.0, 100.0)
  expect place(field([box(1.0, 1.0)]), 0.1, elsewhere) == :hidden
  expect place(field([box(-1.0, 1.0)]), 0.1, elsewhere) == :invalid(:bad_alternative(0))
  expect place(field([box(1.0, 1.0)]), 0.0, elsewhere) is :invalid(:bad_precision(_))
}

test "the finest precision follows the largest coordinate, in the outline or in a hole" {
  ring: List<Point> = [each(point(1e9, 0.0), point(-1e9, 0.0), point(0.0, 1e9), point(0.0, -1e9))]
  plain = field([box(2.0, 1.0)])
  for shape in [
    Shape { ..plain, outline: plain.outline + ring },
    Shape { ..plain, holes: [[], ring] },
  ] {
    expect place(shape, 1e-4) is :invalid(:bad_precision(finest)) and finest.is_near(8e-4, 1e-12)
  }
}

test "a precision that floats can't give is refused, and the finest that they can is accepted" {
  shape = field([box(2.0, 1.0, 30.0)])
  :invalid(:bad_precision(finest)) = place(shape, each(0.0, -1.0, 1e-15, F64.nan())) else {
    panic("expected a refusal")
  }

  expect finest <= 1e-10 and place(shape, finest) is :label(_)
  expect "{Problem.bad_precision(0.5)}" == "the precision has to be at least 0.5 for this shape"
}

test "an answer that fails the last check is withheld, and says so" {
  shape = field([box(20.0, 10.0)])
  label = label_of(place(shape, 0.1))
  expect checked(:label(label), shape, none) == :label(label)

  wrong: Placement = each(
    Placement.label(Label { ..label, center: point(10.0, 50.0) }),
    Placement.label(Label { ..label, alternative: 1 }),
    Placement.callout(point(50.0, 50.0)),
  )

  expect checked(wrong, shape, none) == :invalid(:failed_check)
}

fn random_alternatives(edit rng: Rng) -> List<Alternative> {
  List.filled_by(rng.below(4), _ => {
    box(between(edit rng, 5.0, 50.0), between(edit rng, 1.0, 15.0), F64(rng.below(12)) * 15.0)
  })
}

test "a placement keeps every rule, as the model sees them" (seed: u64) {
  var rng = random.new(seed)
  scene = shapes.random_scene(edit rng)
  alternatives = random_alternatives(edit rng)
  precision = [0.5, 1e-4][rng.below(2)]
  shape = Shape { outline: scene.outline, holes: scene.holes, alternatives }
  origin = point(0.0, 0.0)

  var passed_over = alternatives.size
  match place(shape, precision, scene.view.map(corners => Rect.around(corners))) {
    :label(label) => {
      Alternative { width, height, degrees } = alternatives[label.alternative]
      corners = model.box_corners(label.center, width, height, degrees)
      for i, corner in corners { expect (corner - label.corners[i]).length() < 1e-12 }
      expect scene.clearance(corners) > 0.0
      expect scene.clearance(corners).is_near(label.clearance, 1e-12)
      expect scene.best_found(width, height, degrees, label.center) <= label.clearance + precision
      passed_over = label.alternative
    }
    :callout(anchor) => expect scene.clearance([anchor; 4]) > 0.0
    :hidden => expect scene.best_found(0.0, 0.0, 0.0, origin) < 1e-10
    :invalid(problem) => panic("{problem}")
  }

  for skipped in alternatives[..passed_over] {
    expect scene.best_found(skipped.width, skipped.height, skipped.degrees, origin) <= precision
  }
}

test "a callout is nearly as clear as any point, and is the same at every precision" (seed: u64) {
  var rng = random.new(seed)
  scene = shapes.random_scene(edit rng)
  viewport = scene.view.map(corners => Rect.around(corners))

  // The box almost never fits, and having tried it mustn't move the callout.
  shape = Shape {
    outline: scene.outline,
    holes: scene.holes,
    alternatives: [box(70.0, 60.0, 10.0)],
  }

  placement = place(Shape { ..shape, alternatives: [] }, 0.25, viewport)
  for precision in [1e-9, 5.0, F64.infinity()] {
    other = place(shape, precision, viewport)
    expect other is :label(_) or other == placement
  }

  :callout(anchor) = placement else return
  best = scene.best_found(0.0, 0.0, 0.0, anchor)
  (room, side) = (scene.clearance([anchor; 4]), scene.longer_visible_side())
  expect best <= room + side / 256.0
  expect best <= 2.0 * room or best <= room + side / 10_000.0
}
