import random
import system { FakeLog, FakeStdout }

fn drawn() -> Text {
  var stdout = FakeStdout.new()
  with Console = edit stdout, Log = FakeLog.new() { main() }
  stdout.out.utf8_lossy()
}

test "the map shows a level, a wrapped, a turned and a small label, two callouts and an obstacle" {
  picture = drawn()
  expect picture.contains(">The Mainland</text>")
  expect picture.contains(">Holm</text>")
  expect picture.contains("rotate(-60)")
  expect picture.contains("font-size=\"14\"><text")
  expect picture.count("<circle") == 2
  expect picture.contains("italic\">Gull Rock</text>")
    and picture.contains("italic\">Seal Rock</text>")
  expect picture.contains("District</text>") and picture.contains("fill='#8a6d4b'")
  expect not picture.contains("Far")
}

test "each level label starts on a whole pixel" {
  picture = drawn()
  level = picture.split_text("<polygon points=\"").filter(label => label.contains("rotate(0)"))
  expect level.size == 5
  for label in level {
    (start, _) = label.cut(' ')
    expect start.split(',').all(coordinate => coordinate.ends_with(".0"))
  }
}

// Returns the text between two markers.
fn between(text: Str, before: Str, after: Str) -> Str {
  from text

  (text.cut_text(before).1 else panic("there's no {before}")).cut_text(after).0
}

fn number(text: Str) -> F64 { text.to_float() else panic("{text} isn't a number") }

fn y_of(pair: Str) -> F64 { number(pair.cut(',').1 else panic("{pair} isn't a point")) }

// Returns the y of the baseline of each line of a level label.
fn baselines(label: Str) -> List<F64> {
  center = y_of(between(label, "translate(", ")"))
  label.split_text("<text y='").list()[1..].map(line => center + number(line.cut('\'').0))
}

// Returns the y of a callout's baseline.
fn baseline(callout: Str) -> F64 { y_of(between(callout, "<text transform=\"translate(", ")")) }

fn is_whole(y: F64) -> Bool { y.is_near(y.round(), 1e-9) }

test "each of the map's nine upright lines has its baseline on a whole pixel, inside its box" {
  picture = drawn()
  var lines = 0
  for label in picture.split_text("<polygon points=\"") {
    if not label.contains("rotate(0)") { continue }
    ys = label.cut('"').0.words().map(corner => y_of(corner))
    for y in baselines(label) {
      expect is_whole(y) and ys[0] < y < ys[2]
      lines += 1
    }
  }

  // A callout's text is above a leader that goes up, and centered on one that's level but for its
  // nudge.
  for callout in picture.split_text("<circle").list()[1..] {
    leader = between(callout, "<path d=\"M", "\"").words().map(end => y_of(end))
    is_level = leader[1].is_near(leader[0], pixel_size)
    top = leader[1] - callout_font_size * if is_level { 0.5 } else { 1.0 }
    expect is_whole(baseline(callout)) and top < baseline(callout) < top + callout_font_size
    lines += 1
  }

  expect lines == 9
}

// A name with no safe nudge has a box that starts between pixels.
test "an upright name's baselines are on whole pixels, whatever its size and place" (seed: u64) {
  var rng = random.new(seed)
  center = point(rng.float(), rng.float()) * 400.0
  (degrees, count, font_size) = (each(0.0, -90.0), 1 + rng.below(3), F64(8 + rng.below(30)))
  setting = Setting { lines: List.filled(count, "Name"), font_size, degrees }
  label = Label { alternative: 0, center, corners: [center; 4], clearance: 1.0 }

  // The lines of a name that's turned by -90 degrees follow each other along +x.
  drawing = draw_label(label, setting).text()
  (x, y) = between(drawing, "translate(", ")").cut(',')
  middle = number(if degrees == 0.0 { y else "" } else { x })
  for i, line in drawing.split_text("<text y='").list()[1..] {
    down = number(line.cut('\'').0)
    top = (F64(i) - F64(count) / 2.0) * font_size
    expect is_whole(middle + down) and top < down < top + font_size
  }

  text = Rect { min: center, max: center + point(40.0, callout_font_size) }
  callout = draw_callout(Callout { point: center, offset: 0, end: center, text }, "Name").text()
  expect is_whole(baseline(callout)) and text.min.y < baseline(callout) < text.max.y
}
