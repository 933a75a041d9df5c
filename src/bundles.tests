import vectors { vec2 }

const cell = Rect { min: vec2(0.0, 0.0), max: vec2(60.0, 80.0) }

fn upright(x: F64, from: F64, to: F64) -> Segment {
  Segment { from: vec2(x, from), to: vec2(x, to) }
}

test "long edges that run together are one bundle, whichever way they run" {
  edges = [upright(9.0, 0.0, 80.0), upright(9.0, 90.0, -5.0), upright(9.5, 0.0, 80.0)]
  expect not exceed(edges, cell, 1) and exceed(edges, cell, 0)
}

test "edges that are apart, cross or are short are each a bundle" {
  slanted = Segment { from: vec2(20.0, 0.0), to: vec2(40.0, 80.0) }
  edges = [
    upright(30.0, 0.0, 80.0),
    each(upright(32.0, 0.0, 80.0), slanted, upright(30.0, 0.0, 9.0), upright(30.0, 9.0, 9.0)),
  ]

  expect exceed(edges, cell, 1) and not exceed(edges, cell, 2)
}
