import vectors { vec2 }

type Small = Int where -2 <= it <= 6
type Edges = List<(Small, Small, Small, Small)> where it.size <= 8

fn Piece.area(self) -> F64 {
  var twice = 0.0
  for i, corner in @corners { twice += corner.cross(@corners[(i + 1) % @corners.size]) }
  twice / 2.0
}

test "the pieces fill the rectangle, and each is on one side of every edge" (drawn: Edges) {
  edges = drawn.map(((x0, y0, x1, y1)) => {
    Segment { from: vec2(F64(x0), F64(y0)), to: vec2(F64(x1), F64(y1)) }
  })

  var area = 0.0
  for piece in cut(Rect { min: vec2(0.0, 0.0), max: vec2(4.0, 3.0) }, edges, 1e-14) {
    expect piece.area() > -1e-12
    area += piece.area()
    for edge in edges {
      sides = piece.corners.map(corner => (edge.to - edge.from).cross(corner - edge.from))
      expect sides.all(side => side > -1e-12) or sides.all(side => side < 1e-12)
    }
  }

  expect area.is_near(12.0, 1e-12)
}

test "the part of an edge that's in a piece stops at its sides, or at the edge's ends" {
  piece = Piece { corners: Rect { min: vec2(0.0, 0.0), max: vec2(4.0, 3.0) }.corners() }
  (from, to, expected) = each(
    (-2.0, 9.0, some((0.0, 4.0))),
    (9.0, 1.0, some((4.0, 1.0))),
    (1.0, 2.0, some((1.0, 2.0))),
    (4.0, 9.0, none),
    (-2.0, -1.0, none),
  )

  edge = Segment { from: vec2(from, 1.0), to: vec2(to, 1.0) }
  line = Line.of(edge, 1e-14) else panic("the edge has a length")
  expect piece.part_of(edge, line).map(part => (part.from.x, part.to.x)) == expected
}

test "copies of an edge cut no more pieces than the edge does" {
  edge = Segment { from: vec2(-0.1, 0.7), to: vec2(4.3, 2.3) }
  copies = List.filled_by(40, i => if i % 2 == 0 {
    edge
  } else {
    Segment { from: edge.to, to: edge.from }
  })

  expect cut(Rect { min: vec2(0.0, 0.0), max: vec2(4.0, 3.0) }, copies, 1e-14).size == 2
}

test "no cut is left out, however many there are" {
  count = each(10, 300, 3000)
  edges =
    List.filled_by(count, i => Segment { from: vec2(F64(i + 1), 0.0), to: vec2(F64(i + 1), 1.0) })
  pieces = cut(Rect { min: vec2(0.0, 0.0), max: vec2(F64(count + 1), 1.0) }, edges, 1e-12)
  expect pieces.size == count + 1 and pieces.all(piece => piece.area().is_near(1.0, 1e-9))
}
