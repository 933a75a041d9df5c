// Lays out random maps, and has the model judge each result among what was taken before it.

import labelfit { Alternative, MapPlacement, MapShape, Point, Rect, Shape, TextSize, point }
import random { Rng }
import ./exact
import ./model { Scene, between_solids }
import ./shapes { between, moved, random_point }
import ../test/support/charts { Chart }
import ../test/support/outlines { rectangle }

fn corners_of(box: Rect) -> List<Point> { rectangle(box.min.x, box.min.y, box.max.x, box.max.y) }

fn Chart.scene(self, shape: Shape, taken: [List<Point>]) -> Scene {
  view = @viewport.map(corners_of)
  Scene { outline: shape.outline, holes: shape.holes, view, taken, spacing: @spacing }
}

// The map is about 100 across, around `origin`, and is then scaled.
fn random_chart(
  edit rng: Rng,
  scale: F64 = 1.0,
  origin: Point = Point { x: 0.0, y: 0.0 },
) -> Chart {
  entries = List.filled_by(2 + rng.below(7), _ => random_entry(edit rng, scale, origin))
  view = moved(rectangle(-70.0, -60.0, between(edit rng, 0.0, 70.0), 45.0), scale, origin)
  Chart {
    shapes: entries,
    precision: 0.1,
    viewport: if rng.below(2) == 0 { Rect { min: view[0], max: view[2] } } else { none },
    obstacles: List.filled_by(
      rng.below(4),
      _ => moved(shapes.random_obstacle(edit rng), scale, origin),
    ),
    spacing: between(edit rng, 0.0, [0.0, 2.0, 15.0][rng.below(3)]) * scale,
    offsets: List.filled_by(
      rng.below(6),
      _ => point(F64(rng.below(5) - 2), F64(rng.below(5) - 2)) * between(edit rng, 2.0, 12.0)
        * scale,
    ),
  }
}

fn random_entry(edit rng: Rng, scale: F64, origin: Point) -> MapShape {
  scene = shapes.random_scene(edit rng)
  zoom = [0.1, 0.4, 1.0][rng.below(3)]
  shift = (origin + random_point(edit rng, 35.0 * (1.0 - zoom))) / zoom
  alternatives = List.filled_by(rng.below(3), _ => {
    size = random_size(edit rng, scale)
    Alternative { width: size.width, height: size.height, degrees: F64(rng.below(6)) * 30.0 }
  })

  holes = scene.holes.map(hole => moved(hole, scale * zoom, shift))
  MapShape {
    shape: Shape { outline: moved(scene.outline, scale * zoom, shift), holes, alternatives },
    text: if rng.below(5) == 0 { none } else { random_size(edit rng, scale) },
  }
}

fn random_size(edit rng: Rng, scale: F64) -> TextSize {
  TextSize { width: between(edit rng, 0.0, 35.0) * scale, height: F64(rng.below(4)) * 3.1 * scale }
}

fn random_pixel_size(edit rng: Rng) -> F64 { [0.3, 1.0, 4.0, 15.0][rng.below(4)] }

// Returns a result's label or callout text, which is empty if it has neither.
fn name_of(placement: MapPlacement) -> List<Point> {
  match placement {
    :label(label) => label.corners
    :callout(callout) => corners_of(callout.text)
    else => []
  }
}

fn leader_of(placement: MapPlacement) -> List<Point> {
  if placement is :callout(callout) { [callout.point, callout.end] } else { [] }
}

fn text_at(anchor: Point, offset: Point, size: TextSize) -> List<Point> {
  side = offset.map(step => if step == 0.0 { 0.0 } else { step / step.abs() })
  center = anchor + offset + side.times(point(size.width, size.height)) / 2.0
  model.box_corners(center, size.width, size.height, 0.0)
}

fn is_usable(scene: Scene, anchor: Point, offset: Point, size: TextSize) -> Bool {
  is_clear(scene, text_at(anchor, offset, size), [anchor, anchor + offset])
}

fn is_clear(scene: Scene, text: [Point], leader: [Point]) -> Bool {
  if scene.view is some(view) and (Scene { outline: view }).clearance(text) == 0.0 { return false }
  scene.taken.all(thing => {
    between_solids(text, thing) > scene.spacing and between_solids(leader, thing) > 0.0
  })
}

fn judge_callout(
  placement: MapPlacement,
  anchor: Point,
  scene: Scene,
  text: TextSize?,
  offsets: [Point],
) {
  (room, side) = (scene.clearance([anchor; 4]), scene.longer_visible_side())
  best = scene.best_found(0.0, 0.0, 0.0, anchor)
  expect room > 0.0 and best <= room + side / 256.0
  expect best <= 2.0 * room or best <= room + side / 10_000.0

  if text is some(size)
      and offsets.find_where(offset => is_usable(scene, anchor, offset, size)) is some(index) {
    expect placement is :callout(callout)
      and callout.offset == index
      and callout.end == anchor + offsets[index]
    for i, corner in text_at(anchor, offsets[index], size) {
      expect (corner - name_of(placement)[i]).length() < 1e-12
    }
  } else {
    expect placement is :point(_)
  }
}

fn judge(placement: MapPlacement, entry: MapShape, scene: Scene, offsets: [Point], precision: F64) {
  middle = Rect.around(scene.outline).center()
  var passed_over = entry.shape.alternatives.size
  match placement {
    :label(label) => {
      Alternative { width, height, degrees } = entry.shape.alternatives[label.alternative]
      expect label.clearance > 0.0
        and scene.clearance(label.corners).is_near(label.clearance, 1e-11)
      expect scene.best_found(width, height, degrees, label.center) <= label.clearance + precision
      passed_over = label.alternative
    }
    :callout(callout) => judge_callout(placement, callout.point, scene, entry.text, offsets)
    :point(anchor) => judge_callout(placement, anchor, scene, entry.text, offsets)
    :covered =>
      expect scene.best_found(0.0, 0.0, 0.0, middle) <= scene.longer_visible_side() / 10_000.0
    :hidden => return
    :invalid(problem) => panic("{problem}")
  }

  for skipped in entry.shape.alternatives[..passed_over] {
    expect scene.best_found(skipped.width, skipped.height, skipped.degrees, middle) <= precision
  }
}

// Whether the visible bounds are further than the spacing from everything taken.
fn is_undisturbed(scene: Scene) -> Bool {
  bounds = Rect.around(scene.outline).intersection(Rect.around(scene.view else scene.outline))
  scene.taken.all(thing => between_solids(bounds.corners(), thing) > scene.spacing)
}

test "each result on a map keeps every rule, as the model sees them" (seed: u64) {
  set_time_limit(120s)
  var rng = random.new(seed)
  var chart = random_chart(edit rng)
  if each(false, true) { chart.obstacles = shapes.random_sprawl(edit rng) }
  chart.precision = [0.5, 1e-4][rng.below(2)]
  placements = chart.lay_out()
  expect placements.size == chart.shapes.size

  var taken = copy chart.obstacles
  for i, placement in placements {
    shape = chart.shapes[i].shape
    scene = chart.scene(shape, taken)
    judge(placement, chart.shapes[i], scene, chart.offsets, chart.precision)

    alone = labelfit.place(shape, chart.precision, chart.viewport)
    expect (placement is :hidden) == (alone is :hidden)
    if is_undisturbed(scene) {
      match placement {
        :label(label) => expect alone == :label(label)
        :callout(callout) => expect alone == :callout(callout.point)
        :point(anchor) => expect alone == :callout(anchor)
        else => expect placement is :hidden
      }
    }

    taken.extend([name_of(placement), leader_of(placement)])
  }
}

// Returns where the ticket would nudge a name that the scene has room for.
fn best_nudge(chosen: MapPlacement, scene: Scene, pixel_size: F64) -> Point {
  start = Rect.around(name_of(chosen)).min
  var best: Point? = none
  for i in 0..9 {
    pixel = (start / pixel_size).map(at => at.round()) + point(F64(i / 3 - 1), F64(i % 3 - 1))
    nudge = pixel * pixel_size - start
    if nudge.max_abs_component() > pixel_size - 1e-12 { continue }
    if best is some(shortest) and nudge.length() > shortest.length() - 1e-12 { continue }

    name = moved(name_of(chosen), 1.0, nudge)
    is_allowed = if chosen is :callout(callout) {
      is_clear(scene, name, [callout.point, callout.end + nudge])
    } else {
      scene.clearance(name) > 1e-12
    }

    if is_allowed { best = nudge }
  }

  best else point(0.0, 0.0)
}

fn expect_slid(before: [Point], after: [Point], nudge: Point, pixel_size: F64) {
  for i, at in before {
    expect (at + nudge - after[i]).length() < 1e-12
    expect (after[i] - at).max_abs_component() < pixel_size
  }
}

test "a name takes the shortest nudge that the model allows, and nothing else changes" (seed: u64) {
  set_time_limit(120s)
  var rng = random.new(seed)
  var chart = random_chart(edit rng)
  pixel_size = random_pixel_size(edit rng)

  // Each shape has a map of its own, where the earlier names are obstacles. So leaving out the
  // pixel size shows where its name was before the nudge.
  for entry in copy chart.shapes {
    chart.shapes = [entry]
    chosen = chart.lay_out()[0]
    crisp = Chart { ..chart, pixel_size }.lay_out()[0]
    scene = chart.scene(entry.shape, chart.obstacles)
    match (chosen, crisp) {
      (:label(before), :label(after))
          if entry.shape.alternatives[before.alternative].degrees % 90.0 == 0.0 => {
        nudge = best_nudge(chosen, scene, pixel_size)
        expect_slid(
          name_of(chosen) + [before.center],
          name_of(crisp) + [after.center],
          nudge,
          pixel_size,
        )
        expect after.alternative == before.alternative
        expect after.clearance.is_near(before.clearance, nudge.length() + 1e-11)
      }
      (:callout(before), :callout(after)) => {
        nudge = best_nudge(chosen, scene, pixel_size)
        expect_slid(name_of(chosen) + [before.end], name_of(crisp) + [after.end], nudge, pixel_size)
        expect after.point == before.point and after.offset == before.offset
      }
      else => expect crisp == chosen
    }

    chart.obstacles.extend([name_of(crisp), leader_of(crisp)])
  }
}

test "a nudged label has the clearance that it reports, among the names as they ended up" (
  seed: u64,
) {
  set_time_limit(120s)
  var rng = random.new(seed)
  pixel_size = random_pixel_size(edit rng)
  chart = Chart { ..random_chart(edit rng), pixel_size }
  var taken = copy chart.obstacles
  for i, placement in chart.lay_out() {
    if placement is :label(label) {
      scene = chart.scene(chart.shapes[i].shape, taken)
      expect label.clearance > 0.0
        and scene.clearance(label.corners).is_near(label.clearance, 1e-11)
    }

    taken.extend([name_of(placement), leader_of(placement)])
  }
}

test "adding shapes to the end changes no earlier result" (seed: u64) {
  var rng = random.new(seed)
  plain = random_chart(edit rng)
  count = rng.below(plain.shapes.size)
  for chart in [plain, Chart { ..plain, pixel_size: random_pixel_size(edit rng) }] {
    shorter = Chart { ..chart, shapes: chart.shapes[..count] }
    expect shorter.lay_out() == chart.lay_out()[..count]
  }
}

fn are_apart(one: [Point], other: [Point], spacing: F64) -> Bool {
  if one.is_empty() or other.is_empty() { return true }
  between_solids(one, other) > spacing and (spacing > 0.0 or exact.are_apart(one, other))
}

test "at any scale, names keep the spacing from each other and obstacles, and leaders touch nothing" (
  seed: u64,
) {
  set_time_limit(120s)
  var rng = random.new(seed)
  scale = [1e-90, 1e-6, 1.0, 1e87][rng.below(4)]
  reach = [0.0, 2e7, 1e12][rng.below(3)]
  origin = random_point(edit rng, reach)
  var chart = random_chart(edit rng, scale, origin)
  if each(false, true) {
    chart.obstacles = shapes.random_sprawl(edit rng).map(ring => moved(ring, scale, origin))
  }

  chart.precision = (reach + 100.0) * scale * 8e-13
  expect_all_clear(chart)
  expect_all_clear(Chart { ..chart, pixel_size: random_pixel_size(edit rng) * scale })
}

fn expect_all_clear(chart: Chart) {
  placements = chart.lay_out()
  for i, placement in placements {
    expect placement is not :invalid(_)
    if placement is :label(label) {
      expect exact.is_strictly_inside(chart.scene(chart.shapes[i].shape, []), label.corners)
    }

    (name, leader) = (name_of(placement), leader_of(placement))
    others = placements[..i] + placements[i + 1..]
    for solid in chart.obstacles + others.map(other => name_of(other)) {
      expect are_apart(name, solid, chart.spacing) and are_apart(leader, solid, 0.0)
    }

    for other in others { expect are_apart(leader, leader_of(other), 0.0) }
  }
}
