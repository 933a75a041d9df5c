import random { Rng }
import ../tests/shapes { between, random_point }
import ./geometry { Segment }
import ../test/support/outlines { turned }

// A path that's long and thin, or not, at some angle and some distance from the origin.
fn random_path(edit rng: Rng) -> List<Point> {
  stretch = vec2(1.0, [0.0, 0.01, 1.0][rng.below(3)])
  path = List.filled_by(1 + rng.below(9), _ => random_point(edit rng, 20.0).times(stretch))
  offset = random_point(edit rng, [0.0, 20.0, 2e7][rng.below(3)])
  turned(path, between(edit rng, 0.0, 360.0)).map(point => point + offset)
}

test "an envelope holds its paths, and no edge of theirs is nearer than it says" (seed: u64) {
  var rng = random.new(seed)
  paths = List.filled_by(1 + rng.below(3), _ => random_path(edit rng))
  whole = Envelope.of_parts(paths.map(path => Envelope.of_path(path)))
  for path in paths {
    box = Footprint.new(between(edit rng, 0.0, 20.0), 2.0, between(edit rng, 0.0, 180.0))
    center = path[0] + random_point(edit rng, 30.0)
    for envelope in [Envelope.of_path(path), whole] {
      for i, from in path {
        edge = Segment { from, to: path[(i + 1) % path.size] }
        expect envelope.contains(from) and envelope.contains(from.mix(edge.to, rng.float()))
        expect envelope.least_gap(box, center) <= box.gap(center, edge)
      }
    }
  }
}

test "an envelope stays close around a slanted path that runs to and fro" {
  zigzag = List.filled_by(9, i => vec2(F64(i), F64(i % 2) * 1000.0))
  envelope = Envelope.of_path(turned(zigzag, each(0.0, 30.0, 117.0)))
  expect envelope.box.inner_radius() < 8.0
}
