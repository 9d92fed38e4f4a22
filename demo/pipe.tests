import system { FakeLog, FakeStdout }

test "the burst pipe prints what README.md shows" {
  var stdout = FakeStdout.new()
  code = with Console = edit stdout, Log = FakeLog.new() { main() }
  expect code == 0
  expect stdout.out.utf8_lossy().lines() == [
    "501 liters on level 2, of 1140",
    "501 liters on level 2, of 1140",
    "510 liters on level 0, of 1140",
  ]
}
