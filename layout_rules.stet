// The claims in layout.stet and nudging.stet are written in terms of these definitions, which are
// never compiled.

part of labelfit

// Each placement is that of its shape, among what was taken at the start and by the earlier ones.
spec fn are_settled_in_order(
  placements: [MapPlacement],
  shapes: [MapShape],
  settings: Settings,
  start: Taken,
) -> Bool {
  placements.size <= shapes.size and every i, placement in placements {
    taken_after(start, placements[..i]) is some(earlier)
      and settle_and_nudge(shapes[i], settings, earlier) returns _
      and identical(placement, settle_and_nudge(shapes[i], settings, earlier))
  }
}

spec fn taken_after(start: Taken, placements: [MapPlacement]) -> Taken? {
  claim if result is some(taken) {
    identical(taken.spacing, start.spacing) and identical(taken.margin(), start.margin())
  }

  last = placements.last() else return start
  try_with_marks_of(last, try taken_after(start, placements[..placements.size - 1]))
}

// A proof reads this as none if memory runs out, which it can't rule out in a recursion.
fn try_with_marks_of(placement: MapPlacement, taken: Taken) -> Taken? {
  with_marks_of(placement, taken)
}

// No name is within the spacing of anything taken, and no leader touches any of it.
spec fn covers_nothing(placement: MapPlacement, taken: Taken) -> Bool {
  match placement {
    :label(label) => taken.is_clear(label.corners, taken.spacing)
    :callout(callout) => any extra: F64 {
      not (extra < 0.0)
        and taken.is_clear(callout.text.corners(), taken.spacing + extra)
        and taken.is_clear([callout.point, callout.end], extra)
    }
    :point(_) | :covered | :hidden | :invalid(_) => true
  }
}

// The caller is given the label or the point that was found.
spec fn reports(placement: MapPlacement, found: Placement?) -> Bool {
  match placement {
    :label(label) => identical(found, some(:label(label)))
    :callout(callout) => identical(found, some(:callout(callout.point)))
    :point(anchor) => identical(found, some(:callout(anchor)))
    :covered => found is none
    :hidden => found is some(:hidden)
    :invalid(_) => found is some(:invalid(:failed_check))
  }
}

// The shape has nothing to place, or else nothing taken is near its visible bounds or its name.
spec fn is_undisturbed(shape: Shape, settings: Settings, taken: Taken) -> Bool {
  alone = place(shape, settings.precision, settings.viewport)
  bounds = visible_bounds(shape.outline, settings.viewport) else return true
  alone is :hidden | :invalid(_) or (not taken.crowds(bounds) and keeps_spacing(alone, taken))
}

spec fn wastes_none_left(
  found: Placement?,
  shape: Shape,
  settings: Settings,
  taken: Taken,
) -> Bool {
  whole = Region.new(shape.outline, shape.holes, settings.viewport) else return false
  found is some(:invalid(:failed_check))
    or is_best_in(
      whole.among(taken.neighbors(whole)),
      found,
      shape.alternatives,
      settings.precision,
    )
}

// The rules of `place` hold in the region, or it's covered.
spec fn is_best_in(
  region: Region,
  found: Placement?,
  alternatives: [Alternative],
  asked: F64,
) -> Bool {
  precision = max(asked, region.margin * 8.0)
  if found is some(:label(label)) {
    return is_first_fit(label, region, alternatives, precision)
      and is_roomiest(label, region, alternatives, precision)
  }

  none_fit(region, alternatives, precision)
    and none_have_room(region, alternatives, precision)
    and if found is some(:callout(anchor)) {
      interior.is_central(region, anchor) and interior.has_half_the_room(region, anchor)
    } else {
      found is none and interior.is_covered(region)
    }
}

spec fn is_first_usable(
  callout: Callout,
  entry: MapShape,
  settings: Settings,
  taken: Taken,
) -> Bool {
  size = entry.text else return false
  used = settings.offsets.get(callout.offset) else return false
  identical(callout, callout_at(callout.point, callout.offset, used, size))
    and callout.is_usable(settings.viewport, taken, entry.shape.margin())
    and none_usable(
      callout.point,
      entry,
      settings.viewport,
      settings.offsets[..callout.offset],
      taken,
    )
}

spec fn none_usable(
  anchor: Point,
  entry: MapShape,
  viewport: Rect?,
  offsets: [Point],
  taken: Taken,
) -> Bool {
  size = entry.text else return true
  margin = entry.shape.margin()
  every index, offset in offsets {
    not callout_at(anchor, index, offset, size).is_usable(viewport, taken, margin)
  }
}

// An upright name has moved by under a pixel on each axis, and kept what was chosen for it.
spec fn is_nudge_of(
  after: MapPlacement,
  before: MapPlacement,
  pixel_size: F64,
  shape: Shape,
) -> Bool {
  match (after, before) {
    (:label(now), :label(was)) => now.alternative == was.alternative
      and shape.alternatives.get(was.alternative) is some(used)
      and used.degrees % 90.0 == 0.0
      and is_under(now.center - was.center, pixel_size)
      and every i in 0..4 { is_under(now.corners[i] - was.corners[i], pixel_size) }
    (:callout(now), :callout(was)) => now.offset == was.offset
      and identical(now.point, was.point)
      and is_under(now.end - was.end, pixel_size)
      and is_under(now.text.min - was.text.min, pixel_size)
      and is_under(now.text.max - was.text.max, pixel_size)
    else => false
  }
}

spec fn is_under(move: Point, pixel_size: F64) -> Bool {
  -pixel_size < move.x < pixel_size and -pixel_size < move.y < pixel_size
}

// The label's corners and clearance are those of its alternative at its center, and it has room.
spec fn is_measured(label: Label, shape: Shape, viewport: Rect?, taken: Taken) -> Bool {
  used = shape.alternatives.get(label.alternative) else return false
  whole = Region.new(shape.outline, shape.holes, viewport) else return false
  region = whole.among(taken.neighbors(whole))
  identical(label.corners, used.footprint().corners(label.center))
    and identical(label.clearance, region.nearest(used.footprint(), label.center).gap)
    and label.clearance > shape.margin()
}

// The limits that README.md gives, written apart from the code that tests them.
spec fn is_acceptable_map(obstacles: [List<Point>], spacing: F64, settings: Settings) -> Bool {
  (every ring in obstacles { is_within_limits(ring) })
    and is_within_limits(settings.offsets)
    and 0.0 <= spacing <= 1e100
    and if settings.pixel_size is some(size) { 0.0 < size <= 1e100 }
}

spec fn is_acceptable_entry(entry: MapShape, settings: Settings, obstacle_margin: F64) -> Bool {
  is_acceptable(entry.shape, settings.precision, settings.viewport)
    and settings.precision >= obstacle_margin * 8.0
    and if entry.text is some(size) { 0.0 <= size.width <= 1e100 and 0.0 <= size.height <= 1e100 }
}

// Adding shapes to the end of a map changes no earlier result, with or without a pixel size.
pub proof fn later_shapes_change_nothing(
  shapes: [MapShape],
  count: Size,
  precision: F64,
  viewport: Rect?,
  obstacles: [List<Point>],
  spacing: F64,
  offsets: [Point],
  pixel_size: F64?,
) {
  require count <= shapes.size
  require Taken.new(obstacles, spacing) returns _  // It only doesn't if memory runs out.

  spec few = lay_out(shapes[..count], precision, viewport, obstacles, spacing, offsets, pixel_size)
  spec all = lay_out(shapes, precision, viewport, obstacles, spacing, offsets, pixel_size)

  claim identical(few[..], all[..count])

  settings = Settings { precision, viewport, offsets, pixel_size }
  if is_acceptable_map(obstacles, spacing, settings) {
    settle_alike(few, all, count, shapes, settings, Taken.new(obstacles, spacing))
  }
}

proof fn settle_alike(
  one: [MapPlacement],
  other: [MapPlacement],
  count: Size,
  shapes: [MapShape],
  settings: Settings,
  start: Taken,
) {
  require count <= one.size and count <= other.size
  require are_settled_in_order(one, shapes, settings, start)
  require are_settled_in_order(other, shapes, settings, start)

  claim identical(one[..count], other[..count])

  if count > 0 { settle_alike(one, other, count - 1, shapes, settings, start) }
}
