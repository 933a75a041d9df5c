import random { Rng }
import vectors { vec2 }
import ../tests/model { Scene }
import ../tests/shapes { between, random_point, region_of }
import ../test/support/outlines { rectangle }
import ./budget { most_side_by_side }

fn bound_for(region: Region, box: Footprint, rect: Rect, target: F64) -> F64 {
  [a, b, c, d] = rect.corners()
  corners = [
    Sample.new(region, box, a),
    Sample.new(region, box, b),
    Sample.new(region, box, c),
    Sample.new(region, box, d),
  ]
  estimate_cell(region, box, corners, target).bound
}

fn tightest_bound(region: Region, box: Footprint, rect: Rect) -> F64 {
  bound = bound_for(region, box, rect, 1e-6)
  min(
    bound,
    bound_by_pieces(region, box, rect, Budget { cells_across: 1000 }, -F64.infinity())?.bound
      else bound,
  )
}

test "a sample's score limits the clearance around it, from inside or outside" {
  region = region_of(Scene { outline: [vec2(0.0, 0.0), vec2(90.0, 0.0), vec2(0.0, 90.0)] }) else {
    panic("the triangle is visible")
  }

  // The box lies along the slanted side, so its clearance grows exactly as fast as it moves away.
  box = Footprint.new(20.0, 2.0, -45.0)
  spot = Sample.new(region, box, vec2(40.0, 40.0))
  other = Sample.new(region, box, vec2(1.0, 1.0) * each(43.0, 44.9, 45.1, 50.0))
  expect spot.score.is_near(other.score + (other.at - spot.at).length(), 1e-12)
}

test "a sample's score limits the clearance around it, from within what's taken or its spacing" {
  scene = Scene {
    outline: rectangle(0.0, 0.0, 60.0, 90.0),
    taken: [rectangle(50.0, 0.0, 99.0, 90.0)],
    spacing: 4.0,
  }

  region = region_of(scene) else panic("the rectangle is visible")
  x = each(40.0, 44.0, 48.0, 49.9, 50.1, 59.0, 65.0)
  expect Sample.new(region, Footprint.new(2.0, 20.0, 0.0), vec2(x, 45.0)).score
    .is_near(45.0 - x, 1e-12)
}

test "no point of a cell has more clearance than its bound" (seed: u64) {
  var rng = random.new(seed)
  scene = shapes.scene_of_kind(edit rng, each(shapes.SceneKind.all))
  region = region_of(scene) else return
  box = Footprint.new(between(edit rng, 0.0, 15.0), 1.0, between(edit rng, 0.0, 180.0))
  for _ in 0..10 {
    low = random_point(edit rng, 30.0)
    extent = random_point(edit rng, if rng.below(2) == 0 { 3.0 } else { 30.0 }).abs()
    rect = Rect { min: low, max: low + extent }
    bound = tightest_bound(region, box, rect)
    for _ in 0..5 {
      center = low + extent.times(vec2(rng.float(), rng.float()))
      expect scene.clearance(box.corners(center)) <= max(bound, 0.0) + 1e-12
    }
  }
}

test "no point of a cell has more clearance than its bound, among edges that run together" (
  seed: u64,
) {
  var rng = random.new(seed)
  ring = shapes.scribble(edit rng, 3 + rng.below(3))
  shake = [0.01, 0.1, 0.5][rng.below(3)]
  var scene = Scene { outline: [] }
  for _ in 0..3 + rng.below(4) {
    for point in ring { scene.outline.push(point + random_point(edit rng, shake)) }
  }

  region = region_of(scene) else return
  box = Footprint.new(between(edit rng, 0.0, shake), 0.0, between(edit rng, 0.0, 180.0))
  for _ in 0..3 {
    // Each cell is around a point among the edges, where a small piece could be overlooked.
    center = ring[0].mix(ring[1], rng.float()) + random_point(edit rng, shake)
    reach = [shake, 10.0 * shake, 20.0][rng.below(3)]
    rect = Rect {
      min: center - random_point(edit rng, reach).abs(),
      max: center + random_point(edit rng, reach).abs(),
    }

    expect scene.clearance(box.corners(center))
      <= max(tightest_bound(region, box, rect), 0.0) + 1e-12
  }
}

// Returns a hole that's `room` from a box at the origin, straight ahead in a direction. It's a dot,
// or else a block that faces the box.
fn hole_ahead(edit rng: Rng, box: [Point], ahead: Point, room: F64) -> List<Point> {
  leading = box.max_by(corner => corner.dot(ahead)) else panic("a box has corners")
  face = leading + ahead * room
  if rng.below(2) == 0 { return [face] }
  rectangle(0.0, -2000.0, 2000.0, 2000.0).map(corner => face + corner.rotate(ahead))
}

// In a random cell the bounds have plenty to spare, which would hide one that's a little too low.
// Here the clearance falls as fast as it can from a peak in the cell toward its corners, so a bound
// may have nothing to spare.
test "a cell's bound covers a peak, though holes close in on it from the corners" (seed: u64) {
  var rng = random.new(seed)
  scale = 10.0.pow(between(edit rng, -4.0, 1.5))
  half = vec2(between(edit rng, 0.01, 1.0), between(edit rng, 0.01, 1.0)) * scale
  off_center = [vec2(0.0, 0.0), random_point(edit rng, 1.0).times(half)][rng.below(2)]
  rect = Rect { min: off_center - half, max: off_center + half }

  size = [vec2(0.0, 0.0), random_point(edit rng, 3.0 * scale).abs()][rng.below(2)]
  degrees = [0.0, between(edit rng, 0.0, 180.0)][rng.below(2)]
  at_peak = model.box_corners(vec2(0.0, 0.0), size.x, size.y, degrees)
  room = half.length() * between(edit rng, 0.05, 3.0)

  // A corner that's left open may have more room than the peak, which the bound has to cover too.
  var scene = Scene { outline: rectangle(-500.0, -500.0, 500.0, 500.0) }
  open_corner = rng.below(8)
  are_taken = each(false, true)
  if are_taken { scene.spacing = F64(rng.below(3)) * scale }
  for i, corner in rect.corners() {
    if i == open_corner { continue }
    hole = hole_ahead(edit rng, at_peak, corner / corner.length(), room + scene.spacing)
    if are_taken { scene.taken.push(hole) } else { scene.holes.push(hole) }
  }

  expect scene.clearance(at_peak).is_near(room, 1e-9)
  region = region_of(scene) else panic("the peak is visible")
  box = Footprint.new(size.x, size.y, degrees)
  most = rect.corners().map(corner => scene.clearance(box.corners(corner))).max() else 0.0

  // The higher the target, the cheaper the bound that's given.
  for target in [F64.infinity(), room, room / 100.0] {
    expect bound_for(region, box, rect, target) >= max(room, most) - 1e-9
  }

  expect tightest_bound(region, box, rect) >= max(room, most) - 1e-9
}

// A cell that long holes run through, and the widest of the corridors that they leave in it.
data Crowd { scene: Scene, cell: Rect, room: F64 }

// The holes either lie side by side, or nearly coincide in two stacks. They're much wider than the
// corridors, so a piece that isn't cut along one of their edges mostly has its middle in a hole.
fn random_crowd(edit rng: Rng, count: Size, is_stacked: Bool) -> Crowd {
  require count >= 2

  // The widest corridor is just before this hole. The ends are where a limit would cut a list.
  widest = [1, count - 1, 1 + rng.below(count - 1)][rng.below(3)]
  room = between(edit rng, 0.6, 1.0)
  var spans = List.filled_by(count, i => {
    steps = F64(if i < widest { widest - 1 - i } else { i - widest })
    near = room + steps * if is_stacked { 1e-4 } else { 10.0 }
    far = near + if is_stacked { 10.0 } else { 9.0 }
    if i < widest { (-far, -near) } else { (near, far) }
  })

  cell = Rect { min: vec2(spans[0].0 + 0.5, -1e4), max: vec2(spans[count - 1].1 - 0.5, 1e4) }
  rng.shuffle(edit spans)
  holes = spans.map(((left, right)) => rectangle(left, -2e4, right, 2e4))
  Crowd { scene: Scene { outline: rectangle(-3e4, -3e4, 3e4, 3e4), holes }, cell, room }
}

test "a crowded cell is cut along every edge in it, and its bound covers its widest corridor" {
  // The cell has all but two of the holes' long edges in it.
  most_holes = most_side_by_side / 2 + 1
  (count, is_stacked) =
    each((5, false), (40, false), (300, false), (most_holes, false), (40, true), (2500, true))
  var rng = random.new(u64(each(0..6)))
  Crowd { scene, cell, room } = random_crowd(edit rng, count, is_stacked)
  region = region_of(scene) else panic("the corridors are visible")

  var crossing = List<Segment>()
  for hole in scene.holes {
    for i, from in hole {
      to = hole[(i + 1) % hole.size]
      if model.box_to_segment(cell.corners(), from, to) == 0.0 {
        crossing.push(Segment { from, to })
      }
    }
  }

  edges = edges_to_cut_along(region, cell, Budget { cells_across: 1 << 20 })
    else panic("the cell is worth cutting")
  expect edges.sorted_by(edge => edge.from.x) == crossing.sorted_by(edge => edge.from.x)
  expect bound_for(region, Footprint.point(), cell, 1e-3).is_near(room, 1e-9)
}
