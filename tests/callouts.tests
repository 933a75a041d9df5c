// Tries callouts on long, thin shapes, where every point is near an edge for the shape's length,
// and yet some have many times the room of others.

import labelfit { Point, Rect, Shape, point }
import random { Rng }
import ./model { Scene }
import ./shapes { between }
import ../test/support/outlines { rectangle, turned }

const length = 1000.0

// A square, whose sides are `room` from its center.
data Lake { center: Point, room: F64 }

// Returns lakes in order along the x axis. Each has more room than the stream, and may be off to
// one side of it.
fn random_lakes(edit rng: Rng, stream_room: F64) -> List<Lake> {
  count = 1 + rng.below(5)
  most_room = min(stream_room * [3.0, 10.0, 1000.0][rng.below(3)], 10.0)
  List.filled_by(count, i => {
    room = between(edit rng, stream_room, most_room)
    x = length * (F64(i) + between(edit rng, 0.1, 0.9)) / F64(count)
    Lake { center: point(x, between(edit rng, -1.0, 1.0) * (room - stream_room)), room }
  })
}

// Returns the bank that's toward +y if `side` is 1, or toward -y if it's -1.
fn bank(lakes: [Lake], stream_room: F64, side: F64) -> List<Point> {
  y = side * stream_room
  var points: List<Point> = [point(0.0, y)]
  for lake in lakes {
    (left, right) = (lake.center.x - lake.room, lake.center.x + lake.room)
    shore = lake.center.y + side * lake.room
    points.extend([point(left, y), point(left, shore), point(right, shore), point(right, y)])
  }

  points + [point(length, y)]
}

// The river is an outline, or else what two holes leave of a wide one.
fn random_river(edit rng: Rng, lakes: [Lake], stream_room: F64) -> Scene {
  (near, far) = (bank(lakes, stream_room, -1.0), bank(lakes, stream_room, 1.0))
  if rng.below(2) == 0 { return Scene { outline: near + far.reversed() } }
  Scene {
    outline: rectangle(1.0, -between(edit rng, 30.0, 900.0), length - 1.0, 100.0),
    holes: [
      near + [point(length, -length), point(0.0, -length)],
      far + [point(length, length), point(0.0, length)],
    ],
  }
}

test "a callout has half the room of the roomiest visible spot, however thin the shape" (
  seed: u64,
) {
  var rng = random.new(seed)
  stream_room = 10.0.pow(between(edit rng, [-1.5, -6.0][rng.below(2)], 0.5))
  lakes = random_lakes(edit rng, stream_room)
  river = random_river(edit rng, lakes, stream_room)
  degrees = [0.0, 90.0, between(edit rng, 0.0, 360.0)][rng.below(3)]
  centers = turned(lakes.map(lake => lake.center), degrees)

  // A viewport has one of the lakes in it, and may cut off the others.
  var viewport: Rect? = none
  if rng.below(3) == 0 {
    seen = centers[rng.below(centers.size)]
    viewport = Rect {
      min: seen - shapes.random_point(edit rng, 600.0).abs(),
      max: seen + shapes.random_point(edit rng, 600.0).abs(),
    }
  }

  scene = Scene {
    outline: turned(river.outline, degrees),
    holes: river.holes.map(hole => turned(hole, degrees)),
    view: viewport.map(rect => copy rect.corners()[..]),
  }

  shape = Shape { outline: scene.outline, holes: scene.holes, alternatives: [] }
  :callout(anchor) = labelfit.place(shape, 0.25, viewport) else panic("the river is visible")
  expect labelfit.place(shape, 100.0, viewport) == :callout(anchor)

  room = scene.clearance([anchor; 4])
  side = scene.longer_visible_side()
  expect room > 0.0
  for center in centers {
    rival = scene.clearance([center; 4])
    expect room >= rival / 2.0 or rival - room <= side / 10_000.0
    expect rival - room <= side / 256.0
  }
}
