import system { FakeLog, FakeStdout }

test "the map shows a level, a wrapped, a turned and a small label, two callouts and an obstacle" {
  var stdout = FakeStdout.new()
  with Console = edit stdout, Log = FakeLog.new() { main() }
  picture = stdout.out.utf8_lossy()
  expect picture.contains(">The Mainland</text>")
  expect picture.contains(">Holm</text>")
  expect picture.contains("rotate(-60)")
  expect picture.contains("font-size=\"14\"><text")
  expect picture.count("<circle") == 2
  expect picture.contains("italic\">Gull Rock</text>")
    and picture.contains("italic\">Seal Rock</text>")
  expect picture.contains("District</text>") and picture.contains("fill='#8a6d4b'")
  expect not picture.contains("Far")
}
