// Whole maps and the shapes on them, for both the tests and the scripts.

import labelfit { Alternative, MapPlacement, MapShape, Point, Rect, Shape }
import ./timing

const usual_precision = 0.25

// The arguments of one call of `lay_out`.
pub data Chart {
  shapes: List<MapShape>,
  precision: F64 = usual_precision,
  viewport: Rect? = none,
  obstacles: List<List<Point>> = [],
  spacing: F64 = 0.0,
  offsets: List<Point> = [],
  pixel_size: F64? = none,
}

pub fn Chart.lay_out(self) -> List<MapPlacement> {
  labelfit.lay_out(@shapes, @precision, @viewport, @obstacles, @spacing, @offsets, @pixel_size)
}

// Lays out the map, as a case for `timing.run`.
pub fn Chart.run(
  self,
  title: Str,
  limit: Duration?,
  are_right: fn([MapPlacement]) -> Bool,
) -> Duration {
  timing.run(
    title,
    limit,
    () => @lay_out(),
    placed => { placed.size == @shapes.size and are_right(placed) },
  )
}

// Returns a shape with an alternative for each width and height.
pub fn area(
  outline: [Point],
  sizes: [(F64, F64)] = [(60.0, 14.0)],
  degrees: F64 = 0.0,
) -> MapShape {
  alternatives = sizes.map(((width, height)) => Alternative { width, height, degrees })
  MapShape { shape: Shape { outline, alternatives } }
}

// A clearance may fall short of the best by a chart's usual precision.
pub fn has_clearance(placement: MapPlacement, best: F64) -> Bool {
  placement is :label(label) and best - usual_precision <= label.clearance <= best + 1e-9
}
