// The least front that has room for the tables, and meets Layout's `where`.
fn front_needed(granules: Count) -> Int {
  layout = Layout(granules, 1)
  expect layout.granules == granules
  max(
    layout.misses_offset + layout.max_order * miss_bytes(layout.groups, layout.upper_nodes),
    layout.bitmaps_offset + layout.words + fan_out,
  )
}

test "the tables fit in the front of every small heap" {
  for granules in 1..40_000 { expect front_needed(granules) <= front_size_for(granules) }
}

test "the tables fit in the front of a large heap, near each size at which they grow" (
  digit: u8,
  shift: u8,
  distance: i8,
) {
  granules = max((Int(digit) << (shift % 40)) + distance, 1)
  expect front_needed(granules) <= front_size_for(granules)
}

test "the tables fill the front exactly in a heap of 8 groups" {
  expect front_needed(8 * group_granules) == front_size_for(8 * group_granules)
}

// Neither the tables nor the front ever shrink as a heap grows. So if the tables of a range's
// largest heap fit in the front of its smallest, all those between fit too.
test "the tables fit in the front at every size that a region can have" {
  var ranges: List<(Int, Int)> = [(1, 1 << 48)]
  while ranges.pop() is some((low, high)) {
    if front_needed(high) <= front_size_for(low) { continue }
    expect low < high
    middle = (low + high) / 2
    ranges.extend([(low, middle), (middle + 1, high)])
  }
}
