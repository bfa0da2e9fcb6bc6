import system { FakeEnv, FakeLog, FakeStdout }

// test/stress.sh would pass an empty list.
test "with no argument, each run is listed with its limit" {
  var stdout = FakeStdout.new()
  code = with Console = edit stdout, Env = FakeEnv.new(), Log = FakeLog.new() { main() }
  expect code == 0
  lines = stdout.out.utf8_lossy().lines().map(line => "{line}")
  expect lines.size == Run.all.size and lines.has("extend_one_buffer 8")
}
