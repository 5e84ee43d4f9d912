import system { FakeLog, FakeStdout }

test "the bridge to the station is the town's most critical road" {
  var stdout = FakeStdout.new()
  code = with Console = edit stdout, Log = FakeLog.new() { main() }
  expect code == 0
  output = stdout.out.utf8_lossy()
  lines = output.lines()
  expect lines[1] == "  Market - Station    50%"
  expect lines[5] == "  Market              55%"
  expect lines[13..16] == lines[1..4]
}
