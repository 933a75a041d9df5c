// Rings for the tests to use.

import math { tau }
import random { Rng }
import vectors { Vec2, vec2 }

pub type Point = Vec2<F64>

pub fn between(edit rng: Rng, low: F64, high: F64) -> F64 { low + rng.float() * (high - low) }

pub fn random_point(edit rng: Rng, reach: F64) -> Point {
  vec2(between(edit rng, -reach, reach), between(edit rng, -reach, reach))
}

// A ring that doesn't cross itself, whose points are from a third of `radius` to all of it away.
pub fn blob(edit rng: Rng, center: Point, radius: F64, count: Size) -> List<Point> {
  var ring = List<Point>(), distance = radius * 0.7
  for i in 0..count {
    distance = (distance + between(edit rng, -0.25, 0.25) * radius).clamp(radius / 3.0, radius)
    ring.push(center + direction(F64(i) / F64(count)) * distance)
  }

  ring
}

// A ring on a coarse grid, which is likely to cross itself, double back and repeat its points.
pub fn scribble(edit rng: Rng, count: Size) -> List<Point> {
  List.filled_by(count, _ => vec2(F64(rng.below(9) - 4), F64(rng.below(9) - 4)) * 10.0)
}

fn direction(turns: F64) -> Point { vec2((turns * tau).cos(), (turns * tau).sin()) }
