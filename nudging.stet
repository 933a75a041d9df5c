// Slides a map's upright names onto whole pixels. Crispness is a nicety, so a name only takes a
// nudge that keeps every other rule, and stays where it is if there's none.

part of labelfit

fn settle_and_nudge(
  entry: MapShape,
  precision: F64,
  viewport: Rect?,
  offsets: [Point],
  pixel_size: F64?,
  taken: Taken,
) -> MapPlacement {
  chosen = settle(entry, precision, viewport, offsets, taken)
  pixel = pixel_size else return chosen
  match chosen {
    :callout(callout) => :callout(callout.nudged(pixel, entry.shape, viewport, taken) else callout)
    :label(_) | :point(_) | :covered | :hidden | :invalid(_) => chosen
  }
}

fn Callout.nudged(self, pixel_size: F64, shape: Shape, viewport: Rect?, taken: Taken) -> Callout? {
  margin = rounding_margin(shape.outline, shape.holes)
  for nudge in pixels.nudges(@text.min, pixel_size, margin) {
    text = Rect { min: @text.min + nudge, max: @text.max + nudge }
    moved = Callout { ..self, end: @end + nudge, text }
    if moved.is_within(pixel_size, self) and moved.is_usable(viewport, taken, margin) {
      return moved
    }
  }

  none
}

fn Callout.is_within(self, pixel_size: F64, other: Callout) -> Bool {
  pixels.are_within(pixel_size, @end, other.end)
    and pixels.are_within(pixel_size, @text.min, other.text.min)
    and pixels.are_within(pixel_size, @text.max, other.text.max)
}
