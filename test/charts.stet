// What the scripts that time awkward maps have in common.

import labelfit { Alternative, MapPlacement, MapShape, Point, Rect, Shape }

pub const precision = 0.25
pub const name = Alternative { width: 60.0, height: 14.0 }

data WrongAnswer { title: Text }
data TooSlow { title: Text, time: Duration, limit: Duration }

pub data Chart {
  shapes: List<MapShape>,
  obstacles: List<List<Point>> = [],
  spacing: F64 = 0.0,
  viewport: Rect? = none,
}

// Lays out the map, and returns how long that took. It fails if that's over the limit, or the
// placements aren't right.
pub fn Chart.run(
  self,
  title: Str,
  limit: Duration,
  are_right: fn([MapPlacement]) -> Bool,
) -> Duration {
  // Other scripts run beside this one, so a run that's over the limit gets a second try.
  var time = @time(title, are_right)
  if time > limit { time = @time(title, are_right) }
  if time > limit { fail TooSlow { title, time, limit } }
  time
}

fn Chart.time(self, title: Str, are_right: fn([MapPlacement]) -> Bool) -> Duration {
  start = Clock.monotonic()
  placements = labelfit.lay_out(@shapes, precision, @viewport, @obstacles, @spacing)
  time = Clock.monotonic() - start
  Console.print("{title}: {time.ms()} ms")
  if placements.size != @shapes.size or not are_right(placements) { fail WrongAnswer { title } }
  time
}

// A clearance may fall short of the best by the precision.
pub fn has_clearance(placement: MapPlacement, best: F64) -> Bool {
  placement is :label(label) and best - precision <= label.clearance <= best + 1e-9
}

pub fn area(outline: [Point], box: Alternative = name) -> MapShape {
  MapShape { shape: Shape { outline, alternatives: [box] } }
}
