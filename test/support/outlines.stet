// Plain rings and lines, for both the tests and the scripts.

import labelfit { Point, Rect, point }
import math { tau }

pub fn rect(x0: F64, y0: F64, x1: F64, y1: F64) -> Rect {
  Rect { min: point(x0, y0), max: point(x1, y1) }
}

pub fn rectangle(x0: F64, y0: F64, x1: F64, y1: F64) -> List<Point> {
  [point(x0, y0), point(x1, y0), point(x1, y1), point(x0, y1)]
}

pub fn circle(center: Point, radius: F64, count: Size) -> List<Point> {
  List.filled_by(count, i => center + direction(F64(i) / F64(count)) * radius)
}

pub fn direction(turns: F64) -> Point { point((turns * tau).cos(), (turns * tau).sin()) }

// Turns a ring about the origin.
pub fn turned(ring: [Point], degrees: F64) -> List<Point> {
  ring.map(vertex => vertex.rotate(direction(degrees / 360.0)))
}

// Returns a ring that follows the line and fills nothing.
pub fn there_and_back(line: [Point]) -> List<Point> { line + line[1..line.size - 1].reversed() }
