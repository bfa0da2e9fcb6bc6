import system { FakeLog, FakeStdout }

test "the demo shows each block where it belongs" {
  var stdout = FakeStdout.new()
  code = with Console = edit stdout, Log = FakeLog.new() { main() }
  expect code == 0
  expect stdout.out.utf8_lossy().lines() == [
    "960 of 1024 bytes can be allocated",
    "stored    12 bytes at 64: kittiwake...",
    "stored    4 bytes at 76: tern",
    "aligned   8 bytes at 128: puffin..",
    "extended  12 bytes at 76: arctic tern.",
    "shrunk    4 bytes at 64: kitt",
    "reused    4 bytes at 68: auk.",
    "freeing 76 twice is refused: no live block starts at that offset",
  ]
}
