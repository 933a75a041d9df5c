import vectors { vec2 }
import ../tests/shapes { moved }
import ../test/support/outlines { circle, there_and_back }

test "nested contours are cut up, but as many that lie apart aren't, and nor are nested disks" {
  rings = List.filled_by(20, i => circle(vec2(0.0, 0.0), F64(100 + i), 90))
  contours = rings.map(ring => there_and_back(ring))
  expect index(contours).items().all(thing => thing.envelope.box.inner_radius() < 1.0)

  apart = List.filled_by(20, i => moved(contours[i], 1.0, vec2(F64(i) * 300.0, 0.0)))
  expect index(each(apart, rings)).items().size == 20
}

test "a spiral is cut up, even on its own" {
  spiral = List.filled_by(10, i => circle(vec2(0.0, 0.0), F64(100 + i), 90)).flat_map(lap => lap)
  expect index([there_and_back(spiral)]).items().size > 900
}
