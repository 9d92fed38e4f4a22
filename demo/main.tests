import system { FakeLog, FakeStdout }

test "everyone is counted, and the map has fine detail in only some places" {
  var stdout = FakeStdout.new()
  code = with Console = edit stdout, Log = FakeLog.new() { main() }
  expect code == 0

  printed = stdout.out.utf8_lossy()
  expect printed.contains("batch 4: 20000 people")
  expect printed.contains("2222") and printed.contains("....1111")
}
