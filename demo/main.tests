import system { FakeLog, FakeStdout }

test "the demo shows each block where it belongs" {
  var stdout = FakeStdout.new()
  code = with Console = edit stdout, Log = FakeLog.new() { main() }
  expect code == 0
  expect stdout.out.utf8_lossy().lines() == [
    "952 of 1024 bytes can be allocated",
    "stored    12 bytes at 72: kittiwake...",
    "stored    4 bytes at 84: tern",
    "aligned   8 bytes at 128: puffin..",
    "extended  12 bytes at 84: arctic tern.",
    "shrunk    4 bytes at 72: kitt",
    "reused    4 bytes at 76: auk.",
    "freeing 84 twice is refused: no live block starts at that offset",
  ]
}
