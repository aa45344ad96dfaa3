import system { FakeLog, FakeStdout }

test "it prints what README.md shows" {
  var stdout = FakeStdout.new()
  code = with Console = edit stdout, Log = FakeLog.new() { main() }
  expect code == 0
  expect stdout.out.utf8_lossy().lines() == [
    "230 mm: ripple",
    "460 mm: tripod",
    "870 mm: ripple",
    "871 mm: wave",
    "904 mm: no foothold for left_front",
  ]
}
