import system { FakeLog, FakeStdout }

test "the yard drains as README.md shows, and no water is lost" {
  var stdout = FakeStdout.new()
  code = with Console = edit stdout, Log = FakeLog.new() { main() }
  expect code == 0
  expect stdout.out.utf8_lossy().lines() == [
    "minute 1: 287732 liters in the yard, 712268 drained",
    "minute 2: 121556 liters in the yard, 878444 drained",
    "minute 3: 39268 liters in the yard, 960732 drained",
  ]
}
