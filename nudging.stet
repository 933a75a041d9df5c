// Slides a map's upright names onto whole pixels. Crispness is a nicety, so a name only takes a
// nudge that keeps every other rule, and stays where it is if there's none.

part of labelfit

fn settle_and_nudge(entry: MapShape, settings: Settings, taken: Taken) -> MapPlacement {
  spec settled = settle(entry, settings, taken)

  claim identical(result, settled)
    or (settings.pixel_size is some(size) and is_nudge_of(result, settled, size, entry.shape))
  claim covers_nothing(result, taken)
  claim if result is :label(label) {
    is_safe(:label(label), entry.shape, settings.viewport)
      and (identical(result, settled) or is_measured(label, entry.shape, settings.viewport, taken))
  }

  chosen = settle(entry, settings, taken)
  pixel = settings.pixel_size else return chosen
  viewport = settings.viewport
  match chosen {
    :label(label) => :label(label.nudged(pixel, entry.shape, viewport, taken) else label)
    :callout(callout) => :callout(callout.nudged(pixel, entry.shape, viewport, taken) else callout)
    :point(_) | :covered | :hidden | :invalid(_) => chosen
  }
}

fn Label.nudged(self, pixel_size: F64, shape: Shape, viewport: Rect?, taken: Taken) -> Label? {
  claim if result is some(label) {
    is_nudge_of(:label(label), :label(self), pixel_size, shape)
      and is_safe(:label(label), shape, viewport)
      and covers_nothing(:label(label), taken)
      and is_measured(label, shape, viewport, taken)
  }

  used = try shape.alternatives.get(@alternative)
  if used.degrees % 90.0 != 0.0 { return none }

  // The shape's own margin is used, since the map's may be far wider. `is_clear` allows for the
  // rounding of whatever is really near.
  whole = try Region.new(shape.outline, shape.holes, viewport)
  margin = whole.margin
  region = whole.among(taken.neighbors(whole))

  box = used.footprint()
  for nudge in pixels.nudges(Rect.around(@corners).min, pixel_size, margin) {
    center = @center + nudge
    clearance = region.nearest(box, center).gap
    moved = Label { ..self, center, corners: box.corners(center), clearance }
    if moved.is_within(pixel_size, self)
        and clearance > margin
        and is_safe(:label(moved), shape, viewport)
        and taken.is_clear(moved.corners, taken.spacing) {
      return moved
    }
  }

  none
}

fn Label.is_within(self, pixel_size: F64, other: Label) -> Bool {
  claim result
    == (is_under(@center - other.center, pixel_size)
      and every i in 0..4 { is_under(@corners[i] - other.corners[i], pixel_size) })

  for i, corner in @corners {
    if not pixels.are_within(pixel_size, corner, other.corners[i]) { return false }
  }

  pixels.are_within(pixel_size, @center, other.center)
}

fn Callout.nudged(self, pixel_size: F64, shape: Shape, viewport: Rect?, taken: Taken) -> Callout? {
  claim if result is some(callout) {
    is_nudge_of(:callout(callout), :callout(self), pixel_size, shape)
      and covers_nothing(:callout(callout), taken)
  }

  margin = shape.margin()
  for nudge in pixels.nudges(@text.min, pixel_size, margin) {
    text = Rect { min: @text.min + nudge, max: @text.max + nudge }
    moved = Callout { ..self, end: @end + nudge, text }
    if moved.is_within(pixel_size, self) and moved.is_usable(viewport, taken, margin) {
      return moved
    }
  }

  none
}

fn Callout.is_within(self, pixel_size: F64, other: Callout) -> Bool {
  pixels.are_within(pixel_size, @end, other.end)
    and pixels.are_within(pixel_size, @text.min, other.text.min)
    and pixels.are_within(pixel_size, @text.max, other.text.max)
}
