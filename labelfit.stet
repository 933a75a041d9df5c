// Finds the roomiest place for a label within a polygon that may have holes.
//
// Give `place` a shape and the boxes that its label could be set in, in order of preference. It
// returns where the first box that fits should go, or else a point for a callout. All lengths are
// in the unit of the shape's coordinates, which is usually pixels. `lay_out` does that for a whole
// map, and keeps the names apart.

pub module

part layout, layout_rules, nudging

// One shape that panicked or never finished would cost `place_all` every other shape's result.
must not panic
must terminate

import ./src/audit
import ./src/footprint { Footprint }
import ./src/geometry
import ./src/interior
import ./src/pixels
import ./src/region { Region, visible_bounds }
import ./src/rounding { finest_precision, margin_fraction }
import ./src/search { Spot, fits, is_unbeaten, roomiest_spot }
import ./src/taken { Taken }

// Distances are squared along the way, and this keeps them from overflowing.
pub const max_coordinate = 1e100

// This is std's `Vec2<F64>`, with the fields x and y.
pub type Point = geometry.Point

// An upright rectangle, from its `min` corner to its `max` corner.
pub type Rect = geometry.Rect

// One way to set a label: the box around its text, turned about its center. A positive angle turns
// +x toward +y, which is clockwise on a screen, as in SVG.
pub data Alternative { width: F64, height: F64, degrees: F64 = 0.0 }

// A polygon, and the alternatives for its label with the most preferred first. A ring may run in
// either direction, and may or may not repeat its first point at the end.
pub data Shape {
  outline: List<Point>,
  holes: List<List<Point>> = [],
  alternatives: List<Alternative>,
}

pub data Label {
  // The index of the alternative that was used.
  alternative: Size,
  center: Point,
  // In order around the box. If it isn't turned, the first has the lowest x and y.
  corners: [Point; 4],
  // The distance from the box to the nearest edge of the shape, its holes or the viewport. From
  // `lay_out`, it's the lesser of that and the distance to the nearest taken thing less the
  // spacing.
  clearance: F64,
}

pub type Placement =
  | label(Label)
  // No alternative was found to fit. The point is inside the visible part of the shape.
  | callout(Point)
  // No part of the shape that has an area is in the viewport.
  | hidden
  | invalid(Problem)

pub type Problem =
  | bad_coordinate
  // This holds the alternative's index.
  | bad_alternative(Size)
  | bad_viewport
  // This holds the finest precision that floats can give at the shape's distance from the origin.
  | bad_precision(F64)
  // The spot that was found failed a last check against every edge, which would be a bug in this
  // package. No input is known to give this.
  | failed_check

Problem is Shown {
  fn text(self) -> Text {
    match self {
      :bad_coordinate => "a coordinate isn't a number within {max_coordinate} of 0"
      :bad_alternative(index) => "alternative {index} needs a finite angle, and a width and height from 0 to {max_coordinate}"
      :bad_viewport => "the viewport's min has to be at most its max, in both x and y"
      :bad_precision(finest) => "the precision has to be at least {finest} for this shape"
      :failed_check =>
        "the spot that was found isn't clear of the edges, which is a bug in labelfit"
    }
  }
}

pub fn point(x: F64, y: F64) -> Point { Point { x, y } }

// Returns one placement for each shape, in the same order. Shapes don't affect each other.
pub fn place_all(shapes: [Shape], precision: F64, viewport: Rect? = none) -> List<Placement> {
  claim result.size == shapes.size
  claim every i, shape in shapes { identical(result[i], place(shape, precision, viewport)) }

  shapes.map(shape => place(shape, precision, viewport))
}

// Places the first alternative that's found to fit, with a clearance that's within `precision` of
// the best possible for it. One is only passed over if its best clearance is at most `precision`.
pub fn place(shape: Shape, precision: F64, viewport: Rect? = none) -> Placement {
  claim is_safe(result, shape, viewport)
  claim if find_problem(shape, precision, viewport) is some(problem) {
    identical(result, :invalid(problem))
  } else {
    identical(result, checked(choose(shape, precision, viewport), shape, viewport))
  }

  claim is_acceptable(shape, precision, viewport)
    == (result is not :invalid(_) or result is :invalid(:failed_check))
  claim result is :invalid(_) or follows_preference(result, shape, precision, viewport)
  claim wastes_no_room(result, shape, precision, viewport)

  if find_problem(shape, precision, viewport) is some(problem) { return :invalid(problem) }
  checked(choose(shape, precision, viewport), shape, viewport)
}

fn checked(placement: Placement, shape: Shape, viewport: Rect?) -> Placement {
  claim identical(
    result,
    if is_safe(placement, shape, viewport) { placement } else { :invalid(:failed_check) },
  )

  if is_safe(placement, shape, viewport) { placement } else { :invalid(:failed_check) }
}

fn choose(shape: Shape, precision: F64, viewport: Rect?) -> Placement {
  proved require precision >= finest_precision(shape.margin())

  claim result is not :invalid(_) and follows_preference(result, shape, precision, viewport)
  claim wastes_no_room(result, shape, precision, viewport)

  region = Region.new(shape.outline, shape.holes, viewport) else return :hidden
  if first_fit(region, shape.alternatives, precision) is some(label) { return :label(label) }
  if interior.interior_point(region) is some(anchor) { :callout(anchor) } else { :hidden }
}

fn first_fit(region: Region, alternatives: [Alternative], precision: F64) -> Label? {
  proved require not (precision < finest_precision(region.margin))

  claim if result is some(label) {
    is_first_fit(label, region, alternatives, precision)
  } else {
    none_fit(region, alternatives, precision)
  }

  claim if result is some(label) {
    is_roomiest(label, region, alternatives, precision)
  } else {
    none_have_room(region, alternatives, precision)
  }

  for index, alternative in alternatives {
    box = alternative.footprint()
    if roomiest_spot(region, box, precision) is some(spot) {
      corners = box.corners(spot.center)
      return Label { alternative: index, center: spot.center, corners, clearance: spot.clearance }
    }
  }

  none
}

// Whether a label, or a callout's point, lies wholly inside the visible part of the shape.
fn is_safe(placement: Placement, shape: Shape, viewport: Rect?) -> Bool {
  (box, center) = match placement {
    :label(label) => {
      used = shape.alternatives.get(label.alternative) else return false
      (used.footprint(), label.center)
    }
    :callout(anchor) => (Footprint.point(), anchor)
    :hidden | :invalid(_) => return true
  }

  audit.is_clear(box, center, shape.outline, shape.holes, viewport)
}

fn Shape.margin(self) -> F64 { rounding.shape_margin(@outline, @holes) }

fn Alternative.footprint(self) -> Footprint { Footprint.new(@width, @height, @degrees) }

// Each test is written so that a NaN fails it.
fn find_problem(shape: Shape, precision: F64, viewport: Rect?) -> Problem? {
  claim (result is none) == is_acceptable(shape, precision, viewport)
  claim result is not some(:failed_check)

  if not (is_in_range(shape.outline) and shape.holes.all(hole => is_in_range(hole))) {
    return :bad_coordinate
  }

  if shape.alternatives.find_where(box => not box.is_usable()) is some(index) {
    return :bad_alternative(index)
  }

  if viewport is some(view) and not (view.min.x <= view.max.x and view.min.y <= view.max.y) {
    return :bad_viewport
  }

  finest = finest_precision(shape.margin())
  if precision >= finest { none } else { :bad_precision(finest) }
}

fn is_in_range(ring: [Point]) -> Bool {
  ring.all(vertex => vertex.x.abs() <= max_coordinate and vertex.y.abs() <= max_coordinate)
}

fn Alternative.is_usable(self) -> Bool {
  is_size(@width) and is_size(@height) and @degrees.is_finite()
}

fn is_size(length: F64) -> Bool { 0.0 <= length <= max_coordinate }

// The claims above are written in terms of these definitions, which are never compiled.

// A label uses the first alternative that the search finds room for. A shape only goes without one
// if the search found room for none, or its bounds are out of view.
spec fn follows_preference(
  placement: Placement,
  shape: Shape,
  precision: F64,
  viewport: Rect?,
) -> Bool {
  region = Region.new(shape.outline, shape.holes, viewport) else return placement is :hidden
  if placement is :label(label) {
    is_first_fit(label, region, shape.alternatives, precision)
  } else {
    none_fit(region, shape.alternatives, precision)
  }
}

spec fn is_first_fit(
  label: Label,
  region: Region,
  alternatives: [Alternative],
  precision: F64,
) -> Bool {
  used = alternatives.get(label.alternative) else return false
  box = used.footprint()
  none_fit(region, alternatives[..label.alternative], precision)
    and roomiest_spot(region, box, precision) is some(spot)
    and identical(spot, Spot { center: label.center, clearance: label.clearance })
    and identical(label.corners, box.corners(label.center))
}

spec fn none_fit(region: Region, alternatives: [Alternative], precision: F64) -> Bool {
  every alternative in alternatives {
    roomiest_spot(region, alternative.footprint(), precision) is none
  }
}

// Nothing much better was there to be had, as far as the search's bounds can tell.
spec fn wastes_no_room(
  placement: Placement,
  shape: Shape,
  precision: F64,
  viewport: Rect?,
) -> Bool {
  if placement is :invalid(_) { return true }
  region = Region.new(shape.outline, shape.holes, viewport) else return placement is :hidden
  match placement {
    :label(label) => is_roomiest(label, region, shape.alternatives, precision)
    :callout(anchor) => none_have_room(region, shape.alternatives, precision)
      and interior.is_central(region, anchor)
      and interior.has_half_the_room(region, anchor)
      and identical(interior.interior_point(region), some(anchor))
    :hidden | :invalid(_) => interior.is_empty(region)
  }
}

spec fn is_roomiest(
  label: Label,
  region: Region,
  alternatives: [Alternative],
  precision: F64,
) -> Bool {
  used = alternatives.get(label.alternative) else return false
  fits(region, used.footprint(), label.center, label.clearance)
    and is_unbeaten(region, used.footprint(), precision, label.clearance)
    and none_have_room(region, alternatives[..label.alternative], precision)
}

spec fn none_have_room(region: Region, alternatives: [Alternative], precision: F64) -> Bool {
  every alternative in alternatives { is_unbeaten(region, alternative.footprint(), precision, 0.0) }
}

// The limits that README.md gives, written apart from the code that tests them.
spec fn is_acceptable(shape: Shape, precision: F64, viewport: Rect?) -> Bool {
  is_within_limits(shape.outline)
    and (every hole in shape.holes { is_within_limits(hole) })
    and (every box in shape.alternatives {
      0.0 <= box.width <= 1e100 and 0.0 <= box.height <= 1e100 and box.degrees.is_finite()
    })
    and (if viewport is some(view) { view.min.x <= view.max.x and view.min.y <= view.max.y })
    and precision >= shape.margin() * 8.0
}

spec fn is_within_limits(ring: [Point]) -> Bool {
  every vertex in ring { vertex.x.abs() <= 1e100 and vertex.y.abs() <= 1e100 }
}
