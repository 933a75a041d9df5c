// This is the margin of a shape that reaches 100 from the origin.
const usual_margin = 1e-11

fn ends(x: F64, y: F64, pixel_size: F64) -> List<(F64, F64)> {
  nudges(vec2(x, y), pixel_size, usual_margin).map(nudge => (x + nudge.x, y + nudge.y))
}

test "the shortest nudge comes first, on either side of the origin" {
  expect ends(20.25, 10.625, 1.0) == [(20.0, 11.0), (20.0, 10.0), (21.0, 11.0), (21.0, 10.0)]
  expect ends(-21.5, -0.5, 4.0) == [(-20.0, 0.0), (-24.0, 0.0), (-20.0, -4.0), (-24.0, -4.0)]
}

test "equal nudges go by x and then by y, whichever way they were rounded" {
  (x, y) = (each(0.0, 2e-14, -2e-14), each(0.0, 2e-14, -2e-14))
  expect ends(19.5 + x, -12.5 + y, 1.0)
    == [(19.0, -13.0), (19.0, -12.0), (20.0, -13.0), (20.0, -12.0)]
  expect ends(19.75 + x, 12.75 + y, 1.0) == [(20.0, 13.0), (19.0, 13.0), (20.0, 12.0), (19.0, 12.0)]
}

test "a nudge that's shorter by more than rounding comes first" {
  expect ends(19.5 + 1e-11, 12.5 + 1e-11, 1.0)[0] == (20.0, 13.0)
}

test "a start that's on a multiple, or is but for rounding, isn't moved to the next" {
  x = each(20.0, 0.0, -20.0)
  expect ends(x + each(0.0, 2.0.powi(-46), -(2.0.powi(-46))), 0.25, 1.0) == [(x, 0.0), (x, 1.0)]
}

test "the finest pixels leave a start where it is, and the coarsest take it to the origin" {
  expect ends(20.3, -1e100, each(5e-324, 3e-300, 1e-20)) == [(20.3, -1e100)]
  expect ends(20.3, -10.7, 1e100)[0] == (0.0, 0.0)
}
