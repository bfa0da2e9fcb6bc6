// Layout.new panics if its tables don't fit.
test "the tables fit in the front of every small heap" {
  for granules in 1..40_000 { expect Layout(granules, 1).granules == granules }
}

test "the tables fit in the front of a large heap, near each size at which they grow" (
  digit: u8,
  shift: u8,
  distance: i8,
) {
  granules = max((Int(digit) << (shift % 40)) + distance, 1)
  expect Layout(granules, 1).granules == granules
}
