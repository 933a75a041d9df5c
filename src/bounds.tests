import random
import vectors { vec2 }
import ../tests/model { Scene }
import ../tests/shapes { between, random_point, region_of }

fn tightest_bound(region: Region, box: Footprint, rect: Rect) -> F64 {
  [a, b, c, d] = rect.corners()
  corners = [
    Sample.new(region, box, a),
    Sample.new(region, box, b),
    Sample.new(region, box, c),
    Sample.new(region, box, d),
  ]
  bound = estimate_cell(region, box, corners, 1e-6).bound
  min(bound, bound_by_pieces(region, box, rect, 1000, -F64.infinity())?.bound else bound)
}

test "a sample's score limits the clearance around it, from inside or outside" {
  region = region_of(Scene { outline: [vec2(0.0, 0.0), vec2(90.0, 0.0), vec2(0.0, 90.0)] }) else {
    panic("the triangle is visible")
  }

  // The box lies along the slanted side, so its clearance grows exactly as fast as it moves away.
  box = Footprint.new(20.0, 2.0, -45.0)
  spot = Sample.new(region, box, vec2(40.0, 40.0))
  other = Sample.new(region, box, vec2(1.0, 1.0) * each(43.0, 44.9, 45.1, 50.0))
  expect spot.score.is_near(other.score + (other.at - spot.at).length(), 1e-12)
}

test "no point of a cell has more clearance than its bound" (seed: u64) {
  var rng = random.new(seed)
  scene = shapes.random_scene(edit rng)
  region = region_of(scene) else return
  box = Footprint.new(between(edit rng, 0.0, 15.0), 1.0, between(edit rng, 0.0, 180.0))
  for _ in 0..10 {
    low = random_point(edit rng, 30.0)
    extent = random_point(edit rng, if rng.below(2) == 0 { 3.0 } else { 30.0 }).abs()
    rect = Rect { min: low, max: low + extent }
    bound = tightest_bound(region, box, rect)
    for _ in 0..5 {
      center = low + extent.times(vec2(rng.float(), rng.float()))
      expect scene.clearance(box.corners(center)) <= max(bound, 0.0) + 1e-12
    }
  }
}

test "no point of a cell has more clearance than its bound, among edges that run together" (
  seed: u64,
) {
  var rng = random.new(seed)
  ring = shapes.scribble(edit rng, 3 + rng.below(3))
  shake = [0.01, 0.1, 0.5][rng.below(3)]
  var scene = Scene { outline: [] }
  for _ in 0..3 + rng.below(4) {
    for point in ring { scene.outline.push(point + random_point(edit rng, shake)) }
  }

  region = region_of(scene) else return
  box = Footprint.new(between(edit rng, 0.0, shake), 0.0, between(edit rng, 0.0, 180.0))
  for _ in 0..3 {
    // Each cell is around a point among the edges, where a small piece could be overlooked.
    center = ring[0].mix(ring[1], rng.float()) + random_point(edit rng, shake)
    reach = [shake, 10.0 * shake, 20.0][rng.below(3)]
    rect = Rect {
      min: center - random_point(edit rng, reach).abs(),
      max: center + random_point(edit rng, reach).abs(),
    }

    expect scene.clearance(box.corners(center))
      <= max(tightest_bound(region, box, rect), 0.0) + 1e-12
  }
}
