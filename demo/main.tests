import system { FakeLog, FakeStdout }

test "the lamp blinks twice while it's learned, and not on the second fade down" {
  var stdout = FakeStdout.new()
  with Console = edit stdout, Log = FakeLog.new() { main() }
  text = stdout.out.utf8_lossy()
  strips = text.lines().filter(line => line.starts_with("  |"))
  expect strips.map(strip => strip.words().count() - 1) == [1, 2, 0, 0, 1, 1]
}
