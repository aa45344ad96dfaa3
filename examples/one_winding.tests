import system { FakeLog, FakeStdout }

test "it prints what README.md shows" {
  var stdout = FakeStdout.new()
  code = with Console = edit stdout, Log = FakeLog.new() { main() }
  expect code == 0
  expect stdout.out.utf8_lossy().lines()
    == ["4802 mm: the spring has run down", "travel 4802504, climbing 0, steps 4850000, reflexes 0"]
}
