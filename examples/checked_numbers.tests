import system { FakeLog, FakeStdout }

test "it prints what README.md shows" {
  var stdout = FakeStdout.new()
  code = with Console = edit stdout, Log = FakeLog.new() { main() }
  expect code == 0
  expect stdout.out.utf8_lossy().lines()
    == ["a speed is from -100 to 100", "a strength is from 0 to 100", "it's at 141 mm"]
}
