// Lays out a whole map, so that no name covers another or an obstacle.

part of labelfit

// The size of a callout's text, which is never turned.
pub data TextSize { width: F64, height: F64 }

// A shape on a map, and the text that it gets as a callout if none of its alternatives fits.
pub data MapShape { shape: Shape, text: TextSize? = none }

// The leader runs straight from `point`, which is inside the visible part of the shape, to `end`.
pub data Callout {
  point: Point,
  // The index of the offset that was used.
  offset: Size,
  end: Point,
  text: Rect,
}

pub type MapPlacement =
  | label(Label)
  | callout(Callout)
  // No alternative was found to fit, and there's no text size or no usable offset. The point is
  // inside the visible part of the shape, and takes nothing.
  | point(Point)
  // The shape is visible, but what's taken leaves no room in it.
  | covered
  | hidden
  | invalid(MapProblem)

pub type MapProblem =
  // One of the problems that `place` can have.
  | placing(Problem)
  | bad_text_size
  // These hold the obstacle's or the offset's index.
  | bad_obstacle(Size)
  | bad_offset(Size)
  | bad_spacing
  | bad_pixel_size

MapProblem is Shown {
  fn text(self) -> Text {
    match self {
      :placing(problem) => "{problem}"
      :bad_text_size => "the callout's text needs a width and height from 0 to {max_coordinate}"
      :bad_obstacle(index) => "obstacle {index} needs coordinates within {max_coordinate} of 0"
      :bad_offset(index) => "offset {index} needs coordinates within {max_coordinate} of 0"
      :bad_spacing => "the spacing has to be from 0 to {max_coordinate}"
      :bad_pixel_size => "the pixel size has to be above 0 and at most {max_coordinate}"
    }
  }
}

// What a caller asks of every shape on a map.
data Settings { precision: F64, viewport: Rect?, offsets: [Point], pixel_size: F64? }

// Returns one placement for each shape, in the same order, so give the most important first. Each
// is placed as by `place`, but further than `spacing` from the obstacles and from the earlier
// shapes' labels, callout texts and leaders. An obstacle is a ring that's read as a hole is. A
// callout uses the first of the offsets that leaves its text and leader clear.
//
// With a pixel size, each upright name is then nudged by less than a pixel on each axis, so that it
// starts on a whole one. It stays where it is if every such nudge would put it too near something.
pub fn lay_out(
  shapes: [MapShape],
  precision: F64,
  viewport: Rect? = none,
  obstacles: [List<Point>] = [],
  spacing: F64 = 0.0,
  offsets: [Point] = [],
  pixel_size: F64? = none,
) -> List<MapPlacement> {
  spec asked = Settings { precision, viewport, offsets, pixel_size }

  claim result.size == shapes.size
  claim if is_acceptable_map(obstacles, spacing, asked) {
    are_settled_in_order(result, shapes, asked, Taken.new(obstacles, spacing))
  } else {
    find_map_problem(obstacles, spacing, asked) is some(problem)
      and every placement in result { identical(placement, :invalid(problem)) }
  }

  settings = Settings { precision, viewport, offsets, pixel_size }
  if find_map_problem(obstacles, spacing, settings) is some(problem) {
    return List.filled(shapes.size, :invalid(problem))
  }

  var taken = Taken.new(obstacles, spacing), placements = List<MapPlacement>()
  for done, entry in shapes {
    invariant placements.size == done
    invariant identical(some(taken), taken_after(Taken.new(obstacles, spacing), placements))
    invariant are_settled_in_order(placements, shapes, settings, Taken.new(obstacles, spacing))

    placement = settle_and_nudge(entry, settings, taken)
    taken = with_marks_of(placement, taken)
    placements.push(placement)
  }

  placements
}

fn with_marks_of(placement: MapPlacement, take taken: Taken) -> Taken {
  match placement {
    :label(label) => taken.add(label.corners)
    :callout(callout) => {
      taken.add(callout.text.corners())
      taken.add([callout.point, callout.end])
    }
    :point(_) | :covered | :hidden | :invalid(_) => {}
  }

  taken
}

fn settle(entry: MapShape, settings: Settings, taken: Taken) -> MapPlacement {
  claim covers_nothing(result, taken)
  claim is_acceptable_entry(entry, settings, taken.margin())
    == (result is not :invalid(_) or result is :invalid(:placing(:failed_check)))
  claim if is_acceptable_entry(entry, settings, taken.margin()) {
    (result is :hidden) == (place(entry.shape, settings.precision, settings.viewport) is :hidden)
      and reports(result, place_among(entry.shape, settings, taken))
  }

  claim match result {
    :callout(callout) => is_first_usable(callout, entry, settings, taken)
    :point(anchor) => none_usable(anchor, entry, settings.viewport, settings.offsets, taken)
    else => true
  }

  if entry.find_problem(settings, taken.margin()) is some(problem) { return :invalid(problem) }

  placement = place_among(entry.shape, settings, taken) else return :covered
  match placement {
    :label(label) => :label(label)
    :callout(anchor) => {
      if first_callout(entry, anchor, settings, taken) is some(callout) {
        :callout(callout)
      } else {
        :point(anchor)
      }
    }
    :hidden => :hidden
    :invalid(problem) => :invalid(:placing(problem))
  }
}

// Returns none if the shape is covered.
fn place_among(shape: Shape, settings: Settings, taken: Taken) -> Placement? {
  claim if result is some(found) {
    is_safe(found, shape, settings.viewport) and keeps_spacing(found, taken)
  }

  claim (result is some(:hidden))
    == (place(shape, settings.precision, settings.viewport) is :hidden)
  claim if is_undisturbed(shape, settings, taken) {
    identical(result, some(place(shape, settings.precision, settings.viewport)))
  } else {
    wastes_none_left(result, shape, settings, taken)
  }

  // Whether a shape is hidden mustn't depend on the map, whose rounding margin may be far wider.
  alone = place(shape, settings.precision, settings.viewport)
  if alone is :hidden | :invalid(_) { return alone }
  bounds = visible_bounds(shape.outline, settings.viewport) else return alone
  if not taken.crowds(bounds) and keeps_spacing(alone, taken) { return alone }

  whole = Region.new(shape.outline, shape.holes, settings.viewport) else return alone
  left = whole.among(taken.neighbors(whole))
  found = try choose_uncovered(left, shape.alternatives, settings.precision)
  if keeps_spacing(found, taken) {
    checked(found, shape, settings.viewport)
  } else {
    :invalid(:failed_check)
  }
}

fn choose_uncovered(region: Region, alternatives: [Alternative], precision: F64) -> Placement? {
  claim is_best_in(region, result, alternatives, precision)

  // This is only coarser than `precision` if the spacing is so wide that the shape is covered.
  attainable = max(precision, finest_precision(region.margin))
  if first_fit(region, alternatives, attainable) is some(label) { return :label(label) }
  :callout(try interior.uncovered_point(region))
}

// Whether a label, or a callout's point, is further than the spacing from everything taken.
fn keeps_spacing(placement: Placement, taken: Taken) -> Bool {
  match placement {
    :label(label) => taken.is_clear(label.corners, taken.spacing)
    :callout(anchor) => taken.is_clear([anchor], taken.spacing)
    :hidden | :invalid(_) => true
  }
}

fn first_callout(entry: MapShape, anchor: Point, settings: Settings, taken: Taken) -> Callout? {
  claim if result is some(callout) {
    identical(callout.point, anchor) and is_first_usable(callout, entry, settings, taken)
  } else {
    none_usable(anchor, entry, settings.viewport, settings.offsets, taken)
  }

  size = try entry.text
  margin = entry.shape.margin()
  for index, offset in settings.offsets {
    callout = callout_at(anchor, index, offset, size)
    if callout.is_usable(settings.viewport, taken, margin) { return callout }
  }

  none
}

fn callout_at(anchor: Point, index: Size, offset: Point, size: TextSize) -> Callout {
  end = anchor + offset
  (left, right) = range_beyond(end.x, offset.x, size.width)
  (top, bottom) = range_beyond(end.y, offset.y, size.height)
  Callout {
    point: anchor,
    offset: index,
    end,
    text: Rect { min: point(left, top), max: point(right, bottom) },
  }
}

// Returns where a text starts and stops on one axis.
fn range_beyond(end: F64, offset: F64, length: F64) -> (F64, F64) {
  if offset > 0.0 { return (end, end + length) }
  if offset < 0.0 { return (end - length, end) }
  (end - length / 2.0, end + length / 2.0)
}

// A miss by no more than the margin counts as a touch.
fn Callout.is_usable(self, viewport: Rect?, taken: Taken, margin: F64) -> Bool {
  if viewport is some(view) and not is_well_inside(@text, view, margin) { return false }
  taken.is_clear(@text.corners(), taken.spacing + margin) and taken.is_clear([@point, @end], margin)
}

// Each side also allows for its own rounding, so a very long text's far end costs the others
// nothing.
fn is_well_inside(text: Rect, view: Rect, margin: F64) -> Bool {
  low = text.min - view.min - text.min.abs() * margin_fraction
  high = view.max - text.max - text.max.abs() * margin_fraction
  low.x > margin and low.y > margin and high.x > margin and high.y > margin
}

fn find_map_problem(obstacles: [List<Point>], spacing: F64, settings: Settings) -> MapProblem? {
  claim (result is none) == is_acceptable_map(obstacles, spacing, settings)

  if obstacles.find_where(ring => not is_in_range(ring)) is some(index) {
    return :bad_obstacle(index)
  }

  if settings.offsets.find_where(offset => not is_in_range([offset])) is some(index) {
    return :bad_offset(index)
  }

  if not is_size(spacing) { return :bad_spacing }
  if settings.pixel_size is some(size) and not (0.0 < size <= max_coordinate) {
    return :bad_pixel_size
  }

  none
}

fn MapShape.find_problem(self, settings: Settings, obstacle_margin: F64) -> MapProblem? {
  claim (result is none) == is_acceptable_entry(self, settings, obstacle_margin)
  claim result is not some(:placing(:failed_check))

  // The precision is left until last, since the obstacles count toward it.
  if find_problem(@shape, F64.infinity(), settings.viewport) is some(problem) {
    return :placing(problem)
  }

  if @text is some(size) and not (is_size(size.width) and is_size(size.height)) {
    return :bad_text_size
  }

  own_margin = @shape.margin()
  finest = max(finest_precision(own_margin), finest_precision(obstacle_margin))
  if settings.precision >= finest { none } else { :placing(:bad_precision(finest)) }
}
