// Shapes and expected results for the small maps whose answers are known.

import labelfit { Callout, MapPlacement, MapProblem, MapShape, Point, Rect, TextSize, point }
import ../test/support/charts { area }
import ../test/support/outlines { rectangle }

// Returns a square at the origin that's too small for its label, and has a callout's text.
pub fn islet(side: F64, text_width: F64, text_height: F64) -> MapShape {
  text = TextSize { width: text_width, height: text_height }
  MapShape { ..area(rectangle(0.0, 0.0, side, side)), text }
}

// Returns a callout from an islet's middle, whose text has its lowest x and y at `start`.
pub fn callout_from(entry: MapShape, end: Point, start: Point, offset: Size = 0) -> MapPlacement {
  size = entry.text else panic("an islet has a text")
  text = Rect { min: start, max: start + point(size.width, size.height) }
  :callout(Callout { point: entry.shape.outline[2] / 2.0, offset, end, text })
}

pub fn both_invalid(problem: MapProblem) -> List<MapPlacement> { List.filled(2, :invalid(problem)) }
