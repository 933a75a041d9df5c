// Lays out small maps whose answers are known.

import labelfit { MapPlacement, MapProblem, MapShape, Point, TextSize, lay_out, point }
import ./cases { both_invalid, callout_from, islet }
import ../test/support/charts { area }
import ../test/support/outlines { circle, rect, rectangle, there_and_back, turned }

const precision = 0.01

fn strip() -> MapShape {
  area(rectangle(0.0, 0.0, 200.0, 40.0), [(40.0, 20.0), (20.0, 20.0)])
}

// Expects a label with this alternative and clearance, and returns its center.
fn center_of(placement: MapPlacement, alternative: Size, clearance: F64) -> Point {
  :label(label) = placement else panic("expected a label")
  expect label.alternative == alternative and label.clearance.is_near(clearance, precision)
  label.center
}

test "a shape that's given twice has its second label beside the first, by the spacing" {
  (spacing, alternative, clearance, off_middle, play) =
    each((0.0, 0, 10.0, 60.0, 10.0), (30.0, 0, 5.0, 75.0, 0.0), (45.0, 1, 7.5, 82.5, 0.0))
  placed = lay_out([strip(), strip()], precision, spacing: spacing)
  expect center_of(placed[0], 0, 10.0) == point(100.0, 20.0)
  x = center_of(placed[1], alternative, clearance).x
  expect (x - 100.0).abs().is_near(off_middle, play + precision)
}

test "the spacing applies to an obstacle, and not to the shape's edge" {
  square = area(rectangle(0.0, 0.0, 100.0, 100.0), [(60.0, 10.0), (30.0, 20.0)])
  obstacles = [rectangle(50.0, -10.0, 110.0, 110.0)]
  placed = lay_out([square], precision, obstacles: obstacles, spacing: 4.0)
  expect center_of(placed[0], 1, 8.0).x.is_near(23.0, precision)
}

test "dots just outside a street count against its label, however it's turned" {
  degrees = each(0.0, 29.0, 45.0)
  var street = area(turned(rectangle(0.0, 0.0, 200.0, 20.0), degrees), [(60.0, 14.0)])
  street.shape.alternatives[0].degrees = degrees
  dots = List.filled_by(21, i => turned([point(10.0 * F64(i), 21.0)], degrees))
  expect lay_out([street], 0.25, none, dots, 2.0)[0] is :label(label)
    and 2.25 <= label.clearance <= 2.5 + 1e-12
}

test "a bent road is closed and filled, unless it goes there and back" {
  park = area(rectangle(300.0, 20.0, 450.0, 120.0), [(60.0, 14.0)])
  road: List<Point> = [point(-10.0, -10.0), point(500.0, -10.0), point(500.0, 500.0)]
  expect lay_out([park], precision, obstacles: [road]) == [:covered]
  _ = center_of(lay_out([park], precision, obstacles: [road + [road[1]]])[0], 0, 43.0)
}

test "a far-off contour covers what it goes around, unless it goes there and back" {
  square = area(rectangle(-20.0, -20.0, 20.0, 20.0), [(20.0, 6.0)])
  contour = circle(point(0.0, 0.0), 5000.0, 360)
  expect lay_out([square], precision, none, [contour], 2.0) == [:covered]

  line = contour + [contour[0]] + contour[1..].reversed()
  _ = center_of(lay_out([square], precision, none, [line], 2.0)[0], 0, 10.0)
}

test "a label fits between two obstacles that each go around three times" {
  street = area(rectangle(0.0, 0.0, 200.0, 20.0), [(10.0, 4.0)])
  blocks = [rectangle(-3000.0, -1000.0, 60.0, 2000.0), rectangle(80.0, -1000.0, 3000.0, 2000.0)]
  placed = lay_out([street], precision, obstacles: blocks.map(ring => ring + ring + ring))
  expect center_of(placed[0], 0, 5.0).x.is_near(70.0, precision)
}

test "a bow tie covers its wings, and not the gaps between them" {
  bow_tie = [point(-100.0, -100.0), point(100.0, 100.0), point(100.0, -100.0), point(-100.0, 100.0)]
  in_gap = area(rectangle(-10.0, 50.0, 10.0, 70.0), [(10.0, 4.0)])
  in_wing = area(rectangle(50.0, -10.0, 70.0, 10.0), [(10.0, 4.0)])
  placed = lay_out([in_gap, in_wing], precision, none, [bow_tie], 2.0)
  expect (center_of(placed[0], 0, 5.0) - point(0.0, 60.0)).length() <= precision
  expect placed[1] == :covered
}

test "a label goes beside the one of many nested contours that crosses its shape" {
  contours = List.filled_by(20, i => {
    reach = 50.0 * F64(i + 1)
    square = rectangle(-reach, -reach, reach, reach)
    there_and_back(square + [square[0]])
  })

  slope = area(rectangle(110.0, -20.0, 190.0, 20.0), [(60.0, 14.0), (20.0, 6.0)])
  x = center_of(lay_out([slope], precision, none, contours, 2.0)[0], 1, 9.0).x
  expect x.is_near(129.0, precision) or x.is_near(171.0, precision)
}

// Returns the ring as it is or running the other way, with or without its first point repeated.
fn each_spelling(ring: [Point]) -> List<Point> {
  points = each(copy ring, ring.reversed())
  each(points, points + [points[0]])
}

test "an outline and a hole may each run either way, and repeat their first point" {
  var park = area(each_spelling(rectangle(0.0, 0.0, 100.0, 40.0)), [(40.0, 20.0)])
  park.shape.holes = [each_spelling(rectangle(60.0, 10.0, 90.0, 30.0))]
  center = center_of(lay_out([park], precision)[0], 0, 10.0)
  expect (center - point(30.0, 20.0)).length() <= precision
}

test "a shape under a label is covered, and one around a label gets a point" {
  county = area(rectangle(0.0, 0.0, 200.0, 100.0), [(120.0, 60.0)])
  town = area(rectangle(90.0, 40.0, 110.0, 60.0), [(10.0, 4.0)])
  placed = lay_out([county, town], precision)
  expect center_of(placed[0], 0, 20.0) == point(100.0, 50.0) and placed[1] == :covered

  swapped = lay_out([town, county], precision)
  expect center_of(swapped[0], 0, 5.0) == point(100.0, 50.0) and swapped[1] is :point(_)
}

test "a turned label takes only its turned box" {
  var slanted = area(rectangle(0.0, 0.0, 100.0, 100.0), [(100.0, 4.0)])
  slanted.shape.alternatives[0].degrees = 45.0
  placed = lay_out([slanted, area(rectangle(60.0, 20.0, 80.0, 40.0), [(10.0, 4.0)])], precision)
  expect placed[0] is :label(_) and center_of(placed[1], 0, 5.0) == point(70.0, 30.0)
}

test "a shape gets a point if it has over 1/10,000 of its length left, and is covered with none" {
  bare = area(rectangle(0.0, 0.0, 200.0, 40.0), [])
  obstacles = [rectangle(3.0, 0.0, 200.0, 40.0)]
  expect lay_out([bare], precision, none, obstacles, 2.959)[0] is :point(at) and 0.0 < at.x < 0.041
  expect lay_out([bare], precision, none, obstacles, each(3.0, 1e9, 1e100)) == [:covered]
}

test "a point goes in the one corner that a wide spacing leaves" {
  corners = rectangle(-30.0, -40.0, 30.0, 40.0)
  free = corners[each(0..4)]
  dots =
    corners.map(corner => List.filled(1, if corner == free { point(0.0, 0.0) } else { corner }))
  expect lay_out([area(corners, [])], precision, none, dots, 49.9)[0] is :point(at)
    and (at - free).length() < 0.2
}

test "a box doesn't fit if an obstacle's rounding could hide a touch, even from outside the bounds" {
  tight = area(rectangle(0.0, 0.0, 40.0, 10.0), [(20.0, 10.0 - 2e-7)])
  slope = [point(-1e10, 9.0), point(1e10, 11.0 + 2e-8)]
  expect labelfit.place(tight.shape, precision) is :label(_)
  expect lay_out([tight], precision, none, [slope])[0] is :point(_)
}

test "a shape is hidden as it is alone, whatever lies over it or how far the obstacles reach" {
  var flooded = strip()
  flooded.shape.holes = [flooded.shape.outline]
  speck = area(rectangle(0.0, 0.0, 1e-9, 1e-9), [])
  away = area(rectangle(500.0, 0.0, 600.0, 40.0), [])
  obstacles = [rectangle(-1e9, -1e9, 1e9, 1e9)]
  expect lay_out(
    [flooded, speck, away, area([], [])],
    precision,
    rect(0.0, 0.0, 300.0, 300.0),
    obstacles,
  ) == [:hidden, :covered, :hidden, :hidden]
}

test "a shape keeps its own label or point if what's taken is only just beyond the spacing" {
  scale = each(1.0, 1e-6)
  outline = [point(0.0, 0.0), point(70.0, 3.0), point(70.0, 41.0)].map(at => at * scale)
  wedge = area(outline, [(each(9.0, 99.0) * scale, 2.0 * scale)])
  x = (72.0 * scale).nextafter(100.0)
  obstacles = [rectangle(x, 0.0, 99.0, 50.0), [point(1e10, 0.0)]]
  placed = lay_out([wedge], precision, none, obstacles, 2.0 * scale)
  match labelfit.place(wedge.shape, precision) {
    :label(label) => expect placed == [:label(label)]
    :callout(anchor) => expect placed == [:point(anchor)]
    :hidden | :invalid(_) => panic("the wedge is visible")
  }
}

const offsets = [point(10.0, -10.0), point(-10.0, -10.0), point(0.0, 20.0)]

const rock = islet(10.0, 40.0, 10.0)

fn offset_of(placement: MapPlacement) -> Size? {
  if placement is :callout(callout) { callout.offset } else { none }
}

test "a callout uses the first offset whose text is inside the viewport" {
  expect lay_out([rock], precision, offsets: offsets)
    == [callout_from(rock, point(15.0, -5.0), point(15.0, -15.0), offset: 0)]
  expect lay_out([rock], precision, rect(-100.0, -100.0, 55.0, 100.0), offsets: offsets)
    == [callout_from(rock, point(-5.0, -5.0), point(-45.0, -15.0), offset: 1)]
  expect lay_out([rock], precision, rect(-30.0, -30.0, 50.0, 50.0), offsets: offsets)
    == [callout_from(rock, point(5.0, 25.0), point(-15.0, 25.0), offset: 2)]
}

test "a text is centered on its point if the offset is 0, even in an endless viewport" {
  (zero, far) = (each(0.0, -0.0), F64.infinity())
  expect lay_out([rock], precision, rect(-far, -far, far, far), offsets: [point(zero, zero)])
    == [callout_from(rock, point(5.0, 5.0), point(-15.0, 0.0), offset: 0)]
}

test "a leader doesn't cross an obstacle, but may pass within the spacing" {
  line: List<List<Point>> = [[point(12.0, -4.0), point(12.0, 0.0)]]
  expect lay_out([rock], precision, none, line, 1.0, offsets)
    == [callout_from(rock, point(-5.0, -5.0), point(-45.0, -15.0), offset: 1)]
  expect lay_out([rock], precision, none, line, 1.0, offsets[..1]) == [:point(point(5.0, 5.0))]
  expect offset_of(lay_out([rock], precision, none, [[point(12.0, -1.9)]], 1.0, offsets)[0]) == 0
}

test "neither a leader nor a text crosses a bent road" {
  road = there_and_back([point(-50.0, -2.0), point(20.0, -2.0), point(20.0, 50.0)])
  ways = [point(10.0, -10.0), point(10.0, 10.0), point(-10.0, 10.0)]
  expect lay_out([rock], precision, none, [road], 1.0, ways)
    == [callout_from(rock, point(-5.0, 15.0), point(-45.0, 15.0), offset: 2)]
}

test "a touch, or a miss that rounding could hide, rules an offset out" {
  (miss, expected) = each((0.0, 1), (2e-14, 1), (1e-10, 0))
  view = rect(-100.0, -100.0, 55.0 + miss, 100.0)
  expect offset_of(lay_out([rock], precision, view, offsets: offsets)[0]) == expected
  for dot in [point(57.0 + miss, -10.0), point(13.0, -3.0 + miss)] {
    expect offset_of(lay_out([rock], precision, none, [[dot]], 2.0, offsets)[0]) == expected
  }
}

test "a text keeps off each side of the viewport" {
  (miss, is_usable) = each((0.0, false), (2e-14, false), (1e-10, true))
  var room = [9.0; 4]
  room[each(0..4)] = miss
  view = rect(-15.0 - room[0], -room[1], 25.0 + room[2], 10.0 + room[3])
  expect (lay_out([rock], precision, view, offsets: [point(0.0, 0.0)])[0] is :callout(_))
    == is_usable
}

test "a text doesn't lie around an obstacle, or within one" {
  obstacle = each(rectangle(30.0, -11.0, 31.0, -10.0), rectangle(14.0, -16.0, 56.0, -4.0))
  expect offset_of(lay_out([rock], precision, none, [obstacle], 0.0, offsets)[0]) == 1
}

fn meadow() -> MapShape {
  area(rectangle(15.0, -25.0, 55.0, 5.0), [(30.0, 12.0), (30.0, 4.0)])
}

test "a label and a callout's text make way for whichever came first" {
  placed = lay_out([rock, meadow()], precision, offsets: offsets)
  expect offset_of(placed[0]) == 0
  expect (center_of(placed[1], 1, 3.0).y + 10.0).abs().is_near(10.0, precision)

  swapped = lay_out([meadow(), rock], precision, offsets: offsets)
  expect center_of(swapped[0], 0, 5.0) == point(35.0, -10.0) and offset_of(swapped[1]) == 1
}

test "a later label keeps the spacing from a leader" {
  speck = islet(10.0, 0.0, 0.0)
  crossed = area(rectangle(6.0, 0.0, 24.0, 10.0), [(6.0, 2.0)])
  placed = lay_out([speck, crossed], precision, spacing: 1.0, offsets: [point(20.0, 0.0)])
  expect placed[0] == callout_from(speck, point(25.0, 5.0), point(25.0, 5.0))
  y = center_of(placed[1], 0, 1.0).y
  expect y.is_near(2.0, precision) or y.is_near(8.0, precision)
}

test "a point alone takes nothing" {
  pebble = area(rectangle(0.0, 0.0, 10.0, 10.0), [(8.0, 8.0)])
  (first, count) = each((MapShape { ..rock, text: none }, 3), (rock, 0))
  placed = lay_out([first, pebble], precision, offsets: offsets[..count])
  expect placed[0] == :point(point(5.0, 5.0)) and center_of(placed[1], 0, 1.0) == point(5.0, 5.0)
}

test "the longest text or leader costs the shapes that it passes no precision" {
  banner = MapShape { ..rock, text: TextSize { width: 1e100, height: 10.0 } }
  expect lay_out([banner, meadow()], 1e-10, offsets: offsets)[1] is :label(under)
    and under.clearance.is_near(3.0, 1e-10)

  // The leader halves the square, and this is the radius of the circle in either half.
  square = area(rectangle(20.0, 20.0, 40.0, 40.0), [(0.0, 0.0)])
  expect lay_out([banner, square], 1e-10, offsets: [point(1e100, 1e100)])[1] is :label(beside)
    and beside.clearance.is_near(20.0 - 200.0.sqrt(), 1e-10)
}

test "a bad text size makes just its own shape invalid, which takes nothing" {
  bad = each(-1.0, F64.nan(), F64.infinity(), 1e100.nextafter(2e100))
  first = MapShape {
    ..strip(),
    text: each(TextSize { width: bad, height: 10.0 }, TextSize { width: 10.0, height: bad }),
  }

  placed = lay_out([first, strip()], precision)
  expect placed[0] == :invalid(:bad_text_size)
  expect center_of(placed[1], 0, 10.0) == point(100.0, 20.0)
  expect lay_out([first], precision, rect(-9.0, -9.0, -1.0, -1.0)) == [:invalid(:bad_text_size)]
}

test "a bad spacing, obstacle or offset makes every shape invalid, and says which it was" {
  pair = [strip(), strip()]
  bad = each(F64.nan(), F64.infinity(), 1e100.nextafter(2e100))
  for spacing in [bad, -1.0] {
    expect lay_out(pair, precision, spacing: spacing) == both_invalid(:bad_spacing)
  }

  for wrong in [point(bad, 0.0), point(0.0, -bad)] {
    expect lay_out(pair, precision, offsets: [point(1.0, 1.0), wrong])
      == both_invalid(:bad_offset(1))
    expect lay_out(pair, precision, obstacles: [[], [point(1.0, 1.0), wrong]])
      == both_invalid(:bad_obstacle(1))
  }

  expect "{MapProblem.bad_obstacle(1)}".starts_with("obstacle 1 needs")
}

test "a map's first problem is named, ahead of a shape's own" {
  nan = F64.nan()
  pair = [area(rectangle(0.0, 0.0, 100.0, 40.0)), area(rectangle(0.0, 0.0, nan, 40.0))]
  dots: List<List<Point>> = [[point(5.0, 5.0)], [], [point(nan, 0.0)], [point(0.0, nan)]]
  ways = [point(10.0, 0.0), point(nan, 0.0), point(0.0, nan)]
  expect lay_out(pair, precision, none, dots, -1.0, ways) == both_invalid(:bad_obstacle(2))
  expect lay_out(pair, precision, none, dots[..2], -1.0, ways) == both_invalid(:bad_offset(1))
  expect lay_out(pair, precision, none, dots[..2], -1.0, ways[..1]) == both_invalid(:bad_spacing)
}

test "a map with no shapes gets no results, even if its spacing is bad" {
  expect lay_out([], precision, spacing: each(0.0, -1.0)).is_empty()
}

test "a shape has the problems that it has alone, and obstacles count toward its precision" {
  expect lay_out(
    [area(rectangle(0.0, 0.0, F64.nan(), 1.0), []), area([], [(-1.0, 1.0)])],
    precision,
  ) == [:invalid(:placing(:bad_coordinate)), :invalid(:placing(:bad_alternative(0)))]
  expect lay_out([strip()], precision, rect(9.0, 0.0, 0.0, 9.0))
    == [:invalid(:placing(:bad_viewport))]

  far: List<List<Point>> = [[point(0.0, -1e9)]]
  :invalid(:placing(:bad_precision(finest))) = lay_out(
    [strip()],
    each(1e-4, 0.0, F64.nan()),
    none,
    far,
  )[0] else {
    panic("expected a refusal")
  }

  expect finest.is_near(8e-4, 1e-12) and lay_out([strip()], finest, none, far)[0] is :label(_)
  expect "{MapProblem.placing(:bad_viewport)}" == "{labelfit.Problem.bad_viewport}"
}
