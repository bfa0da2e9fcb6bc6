import random

fn summary_by_bits(front: [u8], layout: Layout, level: Level, node: Size) -> Summary {
  var summary = Summary {}
  for i in 0..span(level) {
    granule = node * span(level) + i
    is_free = granule < layout.granules and not bitmap.get(front, granule)
    summary.trailing = if is_free { summary.trailing + 1 } else { 0 }
    summary.longest = max(summary.longest, summary.trailing)
    if summary.trailing == i + 1 { summary.leading = i + 1 }
  }

  summary
}

test "each node's summary is what counting its bits gives" (seed: u32) {
  var rng = random.new(seed)
  layout = Layout([100, 512, 1000, 4096, 4608, 9000][rng.below(6)], 1)
  var front = List.filled(layout.front_size, u8(0))
  front[..layout.starts_offset].fill(0xff)

  var lag = Lag()
  for _ in 0..20 {
    for _ in 0..=rng.below(3) {
      start = rng.below(layout.granules).round_down([1, 64, 512][rng.below(3)])
      end = min(start + 1 + rng.below(1 << rng.below(14)), layout.granules)
      bitmap.fill(edit front, start, end, rng.below(2) == 0)
      lag.note_change(edit front, layout, start, end)
    }

    lag.catch_up(edit front, layout)
    for level in 0..=layout.top_level {
      for node in 0..layout.granules.ceil_div(span(level)) {
        expect load(front, layout, level, node) == summary_by_bits(front, layout, level, node)
      }
    }
  }
}

test "the longest run is the longer of one inside a word and one at the group's end" {
  inside = each(60..=62)
  at_end = each(60..=64)
  layout = Layout(1024, 1)
  var front = List.filled(layout.front_size, u8(0))
  front[..layout.starts_offset].fill(0xff)
  bitmap.fill(edit front, 65, 65 + inside, false)
  bitmap.fill(edit front, 512 - at_end, 512, false)
  refresh(edit front, layout, 0, 0)
  expect load(front, layout, 0, 0) == Summary { longest: max(inside, at_end), trailing: at_end }
}
