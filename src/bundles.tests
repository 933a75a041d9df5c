import vectors { vec2 }

const cell = Rect { min: vec2(0.0, 0.0), max: vec2(60.0, 80.0) }

fn upright(x: F64, from: F64, to: F64) -> Segment {
  Segment { from: vec2(x, from), to: vec2(x, to) }
}

test "long edges that run together are one bundle, whichever way they run" {
  edges = [upright(9.0, 0.0, 80.0), upright(9.0, 90.0, -5.0), upright(9.5, 0.0, 80.0)]
  expect not exceed(edges, cell, 1) and exceed(edges, cell, 0)
}

test "edges that are apart, cross or are short are each a bundle" {
  slanted = Segment { from: vec2(20.0, 0.0), to: vec2(40.0, 80.0) }
  edges = [
    upright(30.0, 0.0, 80.0),
    each(upright(32.0, 0.0, 80.0), slanted, upright(30.0, 0.0, 9.0), upright(30.0, 9.0, 9.0)),
  ]

  expect exceed(edges, cell, 1) and not exceed(edges, cell, 2)
}

test "long edges lie side by side if they don't cross in the cell, though they fan out" {
  lean = each(0.0, 0.5)
  edges = List.filled_by(30, i => {
    Segment { from: vec2(F64(i), -9.0), to: vec2(F64(i) * (1.0 + lean), 90.0) }
  })

  expect lie_side_by_side(edges, cell, 0)
  with_short = edges + [upright(50.0, 0.0, 9.0)]
  expect lie_side_by_side(with_short, cell, 1) and not lie_side_by_side(with_short, cell, 0)
}

test "two edges may cross all the rest, but a lattice doesn't lie side by side" {
  uprights = List.filled_by(30, i => upright(F64(i) + 15.0, 0.0, 80.0))
  levels = List.filled_by(30, i => {
    Segment { from: vec2(0.0, F64(i) + 25.0), to: vec2(60.0, F64(i) + 25.0) }
  })

  expect lie_side_by_side(uprights + levels[..2], cell, 0)
  expect not lie_side_by_side(uprights + levels[..each(3, 30)], cell, 0)
}
