// Nudges names onto whole pixels, on small maps whose answers are known.

import labelfit {
  Alternative, Callout, MapPlacement, MapProblem, MapShape, Point, Rect, Shape, TextSize, lay_out,
  point,
}
import ./shapes { rectangle }

const precision = 0.01

fn area(outline: [Point], width: F64, height: F64, degrees: F64 = 0.0) -> MapShape {
  MapShape { shape: Shape { outline, alternatives: [Alternative { width, height, degrees }] } }
}

fn field() -> MapShape { area(rectangle(0.25, 0.75, 100.25, 40.75), 60.0, 20.0) }

fn rock(text: TextSize? = TextSize { width: 40.5, height: 10.5 }) -> MapShape {
  MapShape { ..area(rectangle(0.0, 0.0, 10.5, 10.5), 60.0, 14.0), text }
}

// Before any nudge, this gives the rock the text from (15.25, -15.25) to (55.75, -4.75).
const up_right = point(10.0, -10.0)

fn from_rock(end: Point, start: Point, offset: Size = 0) -> MapPlacement {
  text = Rect { min: start, max: start + point(40.5, 10.5) }
  :callout(Callout { point: point(5.25, 5.25), offset, end, text })
}

test "a callout's text is nudged with its leader's end, and its point stays" {
  expect lay_out([rock()], precision, offsets: [up_right], pixel_size: 1.0)
    == [from_rock(point(15.0, -4.5), point(15.0, -15.0))]
  expect lay_out([rock()], precision, offsets: [point(0.0, 20.0)], pixel_size: 1.0)
    == [from_rock(point(5.25, 25.0), point(-15.0, 25.0))]
  expect lay_out([rock(none)], precision, offsets: [up_right], pixel_size: 1.0)
    == [:point(point(5.25, 5.25))]
}

test "a text takes a longer nudge to keep off the viewport, or keep the spacing" {
  miss = each(0.0, 2e-14)
  longer = from_rock(point(16.0, -4.5), point(16.0, -15.0))
  view = Rect { min: point(-99.0, -99.0), max: point(99.0, 36.5 + miss) }
  expect lay_out([rock()], precision, view, offsets: [point(0.0, 20.5)], pixel_size: 1.0)
    == [from_rock(point(5.25, 25.0), point(-15.0, 25.0))]
  expect lay_out([rock()], precision, none, [[point(13.0 - miss, -10.0)]], 2.0, [up_right], 1.0)
    == [longer]
}

test "a text takes a longer nudge if its leader would touch something" {
  on_leader = point(5.25, 5.25).mix(point(15.0, -4.5), 0.5)
  offset = point(10.0, -9.5)
  expect lay_out([rock()], precision, none, [[on_leader]], 0.0, [offset], 1.0)
    == [from_rock(point(15.0, -3.5), point(15.0, -14.0))]
}

test "a text with no usable nudge stays where it is, though the next offset has one" {
  dots: List<List<Point>> = [[point(15.125, -10.0)], [point(56.0, -10.0)]]
  expect lay_out([rock()], precision, none, dots, 0.0, [up_right, point(0.0, 20.0)], 1.0)
    == [from_rock(point(15.25, -4.75), point(15.25, -15.25))]
}

test "an offset is passed over as ever, though a nudge would have made it usable" {
  dot = [point(55.625, -10.0)]
  expect lay_out([rock()], precision, none, [dot], 0.0, [up_right, point(0.0, 20.0)], 1.0)
    == [from_rock(point(5.25, 25.0), point(-15.0, 25.0), offset: 1)]
}

test "a later label keeps off a text where it ends up" {
  meadow = area(rectangle(20.0, -10.0, 50.0, 5.5), 10.0, 4.0)
  expect lay_out([rock(), meadow], precision, offsets: [up_right], pixel_size: 1.0)[1]
      is :label(label)
    and label.clearance.is_near(3.0, precision)
}

test "the longest text is nudged, whichever way it runs" {
  banner = rock(TextSize { width: 1e100, height: 10.5 })
  (offset, x) = each((up_right, 15.0), (point(-10.0, -10.0), -1e100))
  expect lay_out([banner], precision, offsets: [offset], pixel_size: 1.0)[0] is :callout(callout)
    and callout.text.min == point(x, -15.0)
}

test "a text doesn't take a nudge that rounds to a whole pixel" {
  dot = [point(30.0, 5.0)]
  expect lay_out([rock()], precision, none, [], 0.0, [up_right], 1e100)
    == [from_rock(point(0.0, 10.5), point(0.0, 0.0))]
  expect lay_out([rock()], precision, none, [dot], 0.0, [up_right], 1e100)
    == [from_rock(point(15.25, -4.75), point(15.25, -15.25))]
}

fn both_invalid(problem: MapProblem) -> List<MapPlacement> { List.filled(2, :invalid(problem)) }

test "a bad pixel size makes every shape invalid, and is named after the map's other problems" {
  pair = [field(), area([], 1.0, 1.0)]
  bad = each(0.0, -0.0, -1.0, 1e101, 1e100.nextafter(2e100), F64.infinity(), F64.nan())
  wrong = point(F64.nan(), 0.0)
  expect lay_out(pair, each(precision, 0.0), pixel_size: bad) == both_invalid(:bad_pixel_size)
  expect lay_out(pair, precision, spacing: -1.0, pixel_size: bad) == both_invalid(:bad_spacing)
  expect lay_out(pair, precision, offsets: [wrong], pixel_size: bad) == both_invalid(:bad_offset(0))
  expect lay_out(pair, precision, obstacles: [[wrong]], pixel_size: bad)
    == both_invalid(:bad_obstacle(0))
  expect "{MapProblem.bad_pixel_size}".starts_with("the pixel size has to be above 0")
}

test "a pixel size may be anything above 0, up to 1e100" {
  placed = lay_out([field(), area([], 1.0, 1.0)], precision, pixel_size: each(5e-324, 1.0, 1e100))
  expect placed[0] is :label(_) and placed[1] == :hidden
}
