// Nudges names onto whole pixels, on small maps whose answers are known.

import labelfit {
  Alternative, MapPlacement, MapProblem, MapShape, Point, Rect, TextSize, lay_out, point,
}
import ./cases { both_invalid, callout_from, islet }
import ../test/support/charts { area }
import ../test/support/outlines { rectangle }

const precision = 0.01

fn field() -> MapShape { area(rectangle(0.25, 0.75, 100.25, 40.75), [(60.0, 20.0)]) }

// Expects a label that starts at (x, y), and has this clearance.
fn expect_label(placement: MapPlacement, x: F64, y: F64, clearance: F64) {
  :label(label) = placement else panic("expected a label")
  bounds = Rect.around(label.corners)
  expect is_at(bounds.min, x, y) and is_at(bounds.center(), label.center.x, label.center.y)
  expect label.clearance.is_near(clearance, 1e-12)
}

fn is_at(found: Point, x: F64, y: F64) -> Bool { (found - point(x, y)).length() < 1e-12 }

fn alone(entry: MapShape, pixel_size: F64? = 1.0) -> MapPlacement {
  lay_out([entry], precision, pixel_size: pixel_size)[0]
}

test "a label takes the shortest nudge, and reports where it ends up" {
  expect_label(alone(field()), 20.0, 11.0, 9.75)
  expect alone(field()) is :label(label) and label.center == point(50.0, 21.0)
  expect_label(alone(field(), 4.0), 20.0, 12.0, 8.75)
  expect_label(alone(field(), 0.25), 20.25, 10.75, 10.0)
  expect_label(alone(field(), none), 20.25, 10.75, 10.0)
}

test "of four equal nudges, a label takes the one to the lower x and y" {
  (width, height, degrees) =
    each((61.0, 15.0, 0.0), (15.0, 61.0, 90.0), (61.0, 15.0, 180.0), (15.0, 61.0, 270.0))
  positive = area(rectangle(0.0, 0.0, 100.0, 40.0), [(width, height)], degrees)
  negative = area(rectangle(-100.0, -40.0, 0.0, 0.0), [(width, height)], degrees)
  expect_label(alone(positive), 19.0, 12.0, 12.0)
  expect_label(alone(negative), -81.0, -28.0, 12.0)
  expect_label(alone(positive, 0.5), 19.5, 12.5, 12.5)
  expect_label(alone(negative, 0.5), -80.5, -27.5, 12.5)
}

fn turned_by(degrees: F64) -> MapPlacement {
  alone(area(rectangle(0.0, 0.0, 100.0, 100.0), [(60.5, 21.5)], degrees))
}

test "a label is nudged if it's turned by a multiple of 90 degrees" {
  sideways = turned_by(each(90.0, -90.0, 450.0))
  expect_label(sideways, 39.0, 20.0, 19.5)
  expect sideways is :label(label) and is_at(label.center, 49.75, 50.25)
  expect_label(turned_by(180.0), 20.0, 39.0, 19.5)
}

test "a label at any other angle isn't nudged" {
  degrees = each(30.0, 45.0, 90.0.nextafter(0.0), -1e-300, 1e100)
  expect turned_by(degrees) is :label(label) and is_at(label.center, 50.0, 50.0)
}

test "a nudged label's clearance counts an obstacle, less the spacing" {
  square = area(rectangle(0.0, 0.0, 40.0, 40.0), [(20.0, 20.0)])
  line = [point(49.5, 0.0), point(49.5, 40.0)]
  expect_label(lay_out([square], precision, none, [line], 10.0, [], 1.0)[0], 10.0, 10.0, 9.5)
  expect lay_out([square], precision, none, [line], 10.0)[0] is :label(label)
    and label.corners[0].x.is_near(9.75, precision)
    and label.clearance.is_near(9.75, precision)
}

test "a label stays, and keeps its alternative, if every nudge would touch an edge or nearly" {
  var snug = area(rectangle(each(0.0, -2e-14), 0.25, 21.0, 30.25), [(20.0, 10.0)])
  snug.shape.alternatives.push(Alternative { width: 5.0, height: 5.0 })
  expect_label(alone(snug), 0.5, 10.25, 0.5)
}

// The precision is so coarse that the box is first put in the middle, from (5, 5) to (9, 9). Its
// shortest nudge is to (0, 0), and the next is to (0, 12).
fn in_plaza(holes: [List<Point>], obstacles: [List<Point>], spacing: F64 = 0.0) -> MapPlacement {
  var plaza = area(rectangle(-9.0, -9.0, 23.0, 23.0), [(4.0, 4.0)])
  plaza.shape.holes = holes
  lay_out([plaza], 100.0, none, obstacles, spacing, pixel_size: 12.0)[0]
}

test "a label takes a longer nudge, and doesn't land on, around or in a hole or an obstacle" {
  expect_label(in_plaza([], []), 0.0, 0.0, 9.0)
  ring = each(
    rectangle(-1.0, -1.0, 0.0, 0.0),
    rectangle(0.25, 0.25, 0.5, 0.5),
    rectangle(-0.25, -0.25, 4.25, 4.25),
  )

  expect_label(in_plaza([ring], []), 0.0, 12.0, 7.0)
  expect_label(in_plaza([], [ring]), 0.0, 12.0, 7.0)
}

test "a label takes a longer nudge to keep the spacing" {
  expect_label(in_plaza([], [[point(-2.0, 0.0)]], 2.0), 0.0, 12.0, 7.0)
  expect_label(in_plaza([], [[point(-2.0, 0.0)]], 1.75), 0.0, 0.0, 0.25)
}

test "a label isn't nudged right out of its shape or the viewport" {
  plot = rectangle(40.0, 40.0, 50.0, 50.0)
  expect_label(alone(area(plot, [(4.0, 4.0)]), 30.0), 43.0, 43.0, 3.0)
  wide = area(rectangle(0.0, 0.0, 100.0, 100.0), [(4.0, 4.0)])
  expect_label(lay_out([wide], precision, Rect.around(plot), pixel_size: 30.0)[0], 43.0, 43.0, 3.0)
}

test "a label is nudged however wide the spacing is, if nothing is taken" {
  expect lay_out([field()], precision, spacing: 1e100, pixel_size: 1.0) == [alone(field())]
}

test "a nudged label takes the place where it ends up, and not the one that it left" {
  left = area(rectangle(30.0, 10.75, 31.0, 11.0), [(9.0, 9.0)])
  entered = area(rectangle(30.0, 30.75, 31.0, 31.0), [(9.0, 9.0)])
  placed = lay_out([field(), left, entered], precision, pixel_size: 1.0)
  expect placed[1] is :point(_) and placed[2] == :covered
}

// Neither its middle nor its text's size is on whole pixels.
const reef = islet(10.5, 40.5, 10.5)

// Before any nudge, this gives the reef the text from (15.25, -15.25) to (55.75, -4.75).
const up_right = point(10.0, -10.0)

test "a callout's text is nudged with its leader's end, and its point stays" {
  expect lay_out([reef], precision, offsets: [up_right], pixel_size: 1.0)
    == [callout_from(reef, point(15.0, -4.5), point(15.0, -15.0))]
  expect lay_out([reef], precision, offsets: [point(0.0, 20.0)], pixel_size: 1.0)
    == [callout_from(reef, point(5.25, 25.0), point(-15.0, 25.0))]
  expect lay_out([MapShape { ..reef, text: none }], precision, offsets: [up_right], pixel_size: 1.0)
    == [:point(point(5.25, 5.25))]
}

test "a text takes a longer nudge to keep off the viewport, or keep the spacing" {
  miss = each(0.0, 2e-14)
  longer = callout_from(reef, point(16.0, -4.5), point(16.0, -15.0))
  view = Rect { min: point(-99.0, -99.0), max: point(99.0, 36.5 + miss) }
  expect lay_out([reef], precision, view, offsets: [point(0.0, 20.5)], pixel_size: 1.0)
    == [callout_from(reef, point(5.25, 25.0), point(-15.0, 25.0))]
  expect lay_out([reef], precision, none, [[point(13.0 - miss, -10.0)]], 2.0, [up_right], 1.0)
    == [longer]
}

test "a nudged text's miss counts as a touch if the shape's rounding could hide it" {
  var coarse = reef
  coarse.shape.holes = [[point(1e9, 0.0)]]
  (miss, x) = each((1e-5, 16.0), (1e-3, 15.0))
  expect lay_out([coarse], precision, none, [[point(15.0 - miss, -10.0)]], 0.0, [up_right], 1.0)
    == [callout_from(reef, point(x, -4.5), point(x, -15.0))]
}

test "a tie goes to the lower x, though the pixel size was rounded" {
  // Both names start at x = 20.25. As a float, 0.3 is a little low, which brings 20.4 nearer.
  expect_label(alone(field(), 0.3), 20.1, 10.8, 9.95)
  placed = lay_out([reef], precision, offsets: [point(15.0, -10.0)], pixel_size: 0.3)
  expect placed[0] is :callout(callout) and is_at(callout.text.min, 20.1, -15.3)
}

test "a text takes a longer nudge if its leader would touch something" {
  on_leader = point(5.25, 5.25).mix(point(15.0, -4.5), 0.5)
  offset = point(10.0, -9.5)
  expect lay_out([reef], precision, none, [[on_leader]], 0.0, [offset], 1.0)
    == [callout_from(reef, point(15.0, -3.5), point(15.0, -14.0))]
}

test "a text with no usable nudge stays where it is, though the next offset has one" {
  dots: List<List<Point>> = [[point(15.125, -10.0)], [point(56.0, -10.0)]]
  expect lay_out([reef], precision, none, dots, 0.0, [up_right, point(0.0, 20.0)], 1.0)
    == [callout_from(reef, point(15.25, -4.75), point(15.25, -15.25))]
}

test "an offset is passed over as ever, though a nudge would have made it usable" {
  dot = [point(55.625, -10.0)]
  expect lay_out([reef], precision, none, [dot], 0.0, [up_right, point(0.0, 20.0)], 1.0)
    == [callout_from(reef, point(5.25, 25.0), point(-15.0, 25.0), offset: 1)]
}

test "a later label keeps off a text where it ends up" {
  meadow = area(rectangle(20.0, -10.0, 50.0, 6.5), [(10.0, 4.0)])
  placed = lay_out([reef, meadow], precision, offsets: [up_right], pixel_size: 1.0)
  expect placed[1] is :label(label) and label.center.y == 1.0 and label.clearance == 3.5
}

test "the longest text is nudged, whichever way it runs" {
  banner = MapShape { ..reef, text: TextSize { width: 1e100, height: 10.5 } }
  (offset, x) = each((up_right, 15.0), (point(-10.0, -10.0), -1e100))
  expect lay_out([banner], precision, offsets: [offset], pixel_size: 1.0)[0] is :callout(callout)
    and callout.text.min == point(x, -15.0)
}

test "a text doesn't take a nudge that rounds to a whole pixel" {
  dot = [point(30.0, 5.0)]
  expect lay_out([reef], precision, none, [], 0.0, [up_right], 1e100)
    == [callout_from(reef, point(0.0, 10.5), point(0.0, 0.0))]
  expect lay_out([reef], precision, none, [dot], 0.0, [up_right], 1e100)
    == [callout_from(reef, point(15.25, -4.75), point(15.25, -15.25))]
}

test "a bad pixel size makes every shape invalid, and is named after the map's other problems" {
  pair = [field(), area([], [(1.0, 1.0)])]
  bad = each(0.0, -0.0, -1.0, 1e101, 1e100.nextafter(2e100), F64.infinity(), F64.nan())
  wrong = point(F64.nan(), 0.0)
  expect lay_out(pair, each(precision, 0.0), pixel_size: bad) == both_invalid(:bad_pixel_size)
  expect lay_out(pair, precision, spacing: -1.0, pixel_size: bad) == both_invalid(:bad_spacing)
  expect lay_out(pair, precision, offsets: [wrong], pixel_size: bad) == both_invalid(:bad_offset(0))
  expect lay_out(pair, precision, obstacles: [[wrong]], pixel_size: bad)
    == both_invalid(:bad_obstacle(0))
  expect "{MapProblem.bad_pixel_size}".starts_with("the pixel size has to be above 0")
}

test "a pixel size may be anything above 0, up to 1e100" {
  placed =
    lay_out([field(), area([], [(1.0, 1.0)])], precision, pixel_size: each(5e-324, 1.0, 1e100))
  expect placed[0] is :label(_) and placed[1] == :hidden
}
