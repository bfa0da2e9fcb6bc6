import system { FakeLog, FakeStdout }

test "the demo shows each block where it belongs" {
  var stdout = FakeStdout.new()
  code = with Console = edit stdout, Log = FakeLog.new() { main() }
  expect code == 0
  expect stdout.out.utf8_lossy().lines() == [
    "3744 of 4096 bytes can be allocated",
    "stored    12 bytes at 352: kittiwake...",
    "stored    4 bytes at 364: tern",
    "aligned   8 bytes at 384: puffin..",
    "extended  12 bytes at 364: arctic tern.",
    "shrunk    4 bytes at 352: kitt",
    "reused    4 bytes at 356: auk.",
    "freeing 364 twice is refused: no live block starts at that offset",
  ]
}
