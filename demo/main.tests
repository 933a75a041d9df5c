import system { FakeLog, FakeStdout }

fn drawn() -> Text {
  var stdout = FakeStdout.new()
  with Console = edit stdout, Log = FakeLog.new() { main() }
  stdout.out.utf8_lossy()
}

test "the map shows a level, a wrapped, a turned and a small label, two callouts and an obstacle" {
  picture = drawn()
  expect picture.contains(">The Mainland</text>")
  expect picture.contains(">Holm</text>")
  expect picture.contains("rotate(-60)")
  expect picture.contains("font-size=\"14\"><text")
  expect picture.count("<circle") == 2
  expect picture.contains("italic\">Gull Rock</text>")
    and picture.contains("italic\">Seal Rock</text>")
  expect picture.contains("District</text>") and picture.contains("fill='#8a6d4b'")
  expect not picture.contains("Far")
}

test "each level label starts on a whole pixel" {
  picture = drawn()
  level = picture.split_text("<polygon points=\"").filter(label => label.contains("rotate(0)"))
  expect level.size == 5
  for label in level {
    (start, _) = label.cut(' ')
    expect start.split(',').all(coordinate => coordinate.ends_with(".0"))
  }
}
