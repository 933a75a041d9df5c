import system { FakeLog, FakeStdout }

test "the map shows a level, a wrapped, a turned and a small label, and a callout" {
  var stdout = FakeStdout.new()
  with Console = edit stdout, Log = FakeLog.new() { main() }
  picture = stdout.out.utf8_lossy()
  expect picture.contains(">The Mainland</text>")
  expect picture.contains(">Holm</text>")
  expect picture.contains("rotate(-60)")
  expect picture.contains("font-size=\"14\"><text")
  expect picture.count("<circle") == 1 and picture.contains("y=\"-31\">Gull Rock</text>")
  expect not picture.contains("Far")
}
