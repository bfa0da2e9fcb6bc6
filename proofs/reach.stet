// Why each change to the reaches leaves the tree in order.

part of reach

// Whether `row` has the reaches of a node's family.
pub spec fn is_row(layout: Layout, reaches: [u8], level: Int, node: Int, row: Row) -> Bool {
  opaque
  every other: Count {
    if other / fan_out == node / fan_out {
      reach_at(layout, reaches, level, other) == row[other % fan_out]
    }
  }
}

pub spec fn has_clear_padding(layout: Layout, level: Int, node: Int, row: Row) -> Bool {
  opaque
  every lane in 0..fan_out {
    row[lane] == 0 or layout.has_node(level, node / fan_out * fan_out + lane)
  }
}

spec fn are_rows_above<levels>(
  rows: [Row; levels],
  layout: Layout,
  reaches: [u8],
  level: Int,
  node: Int,
) -> Bool {
  every upper in 0..levels {
    if upper >= level >= 0 and node >= 0 {
      is_row(layout, reaches, upper, node >> (6 * (upper - level)), rows[upper])
    }
  }
}

// Whether the path has the rows above its word as they are now.
pub spec fn TreePath.is_from(self, layout: Layout, reaches: [u8]) -> Bool {
  every level in 1..levels {
    is_row(layout, reaches, level, @word >> (6 * level), @rows[level])
  }
}

pub spec fn TreePath.word_row(self) -> Row { @rows.get(0) else [u8(0); fan_out] }

// Whether one word has been given `value`, and the rest of its family what `row` has.
pub spec fn has_word_row(
  layout: Layout,
  before: [u8],
  after: [u8],
  index: Int,
  row: Row,
  value: Int,
) -> Bool {
  every word: Count {
    reach_at(layout, after, 0, word)
      == if word == index {
        value
      } else if word / fan_out == index / fan_out {
        row[word % fan_out]
      } else {
        reach_at(layout, before, 0, word)
      }
  }
}

spec fn has_stored(
  layout: Layout,
  before: [u8],
  after: [u8],
  level: Int,
  node: Int,
  row: Row,
) -> Bool {
  every at: Level, other: Count {
    reach_at(layout, after, at, other)
      == if at == level and other / fan_out == node / fan_out {
        row[other % fan_out]
      } else {
        reach_at(layout, before, at, other)
      }
  }
}

spec fn has_changed(
  layout: Layout,
  before: [u8],
  after: [u8],
  level: Int,
  node: Int,
  value: Int,
) -> Bool {
  every at: Level, other: Count {
    reach_at(layout, after, at, other)
      == if at == level and other == node { value } else { reach_at(layout, before, at, other) }
  }
}

spec fn are_same_from(layout: Layout, before: [u8], after: [u8], level: Int) -> Bool {
  every at: Level, node: Count {
    at < level or reach_at(layout, after, at, node) == reach_at(layout, before, at, node)
  }
}

// Whether the tree is in order below a node, once that's given `value`.
spec fn awaits(layout: Layout, reaches: [u8], level: Int, node: Int, value: Int) -> Bool {
  if level == 0 {
    is_ordered(layout, reaches)
  } else {
    lacks(layout, reaches, level, node, value)
      and (every child: Count {
        child / fan_out != node or reach_at(layout, reaches, level - 1, child) <= value
      })
  }
}

// Whether the nodes `first..end` of a level have been given enough reach for their children.
spec fn has_rebuilt(
  layout: Layout,
  before: [u8],
  after: [u8],
  level: Int,
  first: Int,
  end: Int,
) -> Bool {
  (every at: Level, node: Count {
    (at == level and first <= node < end)
      or reach_at(layout, after, at, node) == reach_at(layout, before, at, node)
  })
    and (every child: Count {
      if first <= child / fan_out < end {
        reach_at(layout, before, level - 1, child)
          <= reach_at(layout, after, level, child / fan_out)
      }
    })
}

proof fn stored(layout: Layout, before: [u8], after: [u8], level: Level, node: Count, row: Row) {
  spec first = layout.lane_number(level, node / fan_out * fan_out)

  require layout.has_node(level, node), before.size == after.size == layout.stale_start()
  require every at in 0..after.size {
    after[at] == if first <= at < first + fan_out { row[at - first] } else { before[at] }
  }

  claim has_stored(layout, before, after, level, node, row)

  layout.places_lane(level, node)
}

proof fn filled_words(
  layout: Layout,
  before: [u8],
  after: [u8],
  first: Count,
  end: Count,
  value: Reach,
) {
  require first < end <= layout.words, before.size == after.size == layout.stale_start()
  require is_ordered(layout, before)
  require every at in 0..after.size {
    after[at] == if first <= at < end { value } else { before[at] }
  }

  claim has_words(layout, before, after, first, end, value)
  claim is_ordered_but(layout, after, 1, first / fan_out, (end - 1) / fan_out, 255)

  layout.places_lane(0, end - 1)
  prove are_same_from(layout, before, after, 1)
}

proof fn went_down(
  layout: Layout,
  reaches: [u8],
  level: Level,
  parent: Count,
  row: Row,
  enough: u64,
  count: Reach,
) {
  spec node = parent * fan_out + enough.trailing_zeros()

  require is_ordered(layout, reaches), count >= 1, layout.has_node(level, parent * fan_out)
  require is_row(layout, reaches, level, parent * fan_out, row)
  require every lane in 0..fan_out { has(enough, lane) == (row[lane] >= count) }
  require every lower in 0..parent { reach_at(layout, reaches, level + 1, lower) < count }

  claim every lower in 0..node { reach_at(layout, reaches, level, lower) < count }
  claim enough == 0
    or (layout.has_node(level, node)
      and node / fan_out == parent
      and is_row(layout, reaches, level, node, row))
  claim if enough == 0 and level == layout.top_level {
    every word: Count { reach_at(layout, reaches, 0, word) < count }
  }

  words.lowest_bit(enough)
  layout.is_counted(level)
  prove enough == 0 or reach_at(layout, reaches, level, node) >= count
  if enough == 0 and level == layout.top_level {
    prove every word: Count { reach_at(layout, reaches, 0, word) < count } by {
      is_below(layout, reaches, level, 64 * word)
    }
  }
}

// A word has no more reach than any node above it.
pub proof fn is_below(layout: Layout, reaches: [u8], level: Level, granule: Size) {
  require is_ordered(layout, reaches), level <= layout.top_level
  decreases level
  claim reach_at(layout, reaches, 0, granule / 64)
    <= reach_at(layout, reaches, level, node_at(level, granule))
  claim reach_at(layout, reaches, 0, granule / 64) == 0 or granule / 64 < layout.words

  locate(level, granule)
  if granule / 64 > 1 << 48 {} else if level > 0 {
    locate(level - 1, granule)
    is_below(layout, reaches, level - 1, granule)
  }
}

proof fn went_up(
  layout: Layout,
  before: [u8],
  after: [u8],
  level: Level,
  node: Count,
  row: Row,
  value: u8,
  above: u8,
) {
  require layout.has_node(level, node), awaits(layout, before, level, node, value)
  require if level == 0 and not is_row(layout, before, level, node, row) {
    has_clear_padding(layout, 0, node, row)
  } else {
    is_row(layout, before, level, node, row)
  }

  require every at: Level, other: Count {
    reach_at(layout, after, at, other)
      == if at != level or other / fan_out != node / fan_out {
        reach_at(layout, before, at, other)
      } else if other == node {
        value
      } else {
        row[other % fan_out]
      }
  }

  require value <= above, every lane in 0..fan_out { lane == node % fan_out or row[lane] <= above }
  claim awaits(layout, after, level + 1, node / fan_out, above)
}

proof fn changed_top(layout: Layout, before: [u8], after: [u8], node: Count, value: u8) {
  require layout.has_node(layout.top_level, node),
    awaits(layout, before, layout.top_level, node, value)
  require has_changed(layout, before, after, layout.top_level, node, value)
  claim is_ordered(layout, after)
}

proof fn raised_node(
  layout: Layout,
  before: [u8],
  after: [u8],
  level: Level,
  node: Count,
  value: Reach,
) {
  require layout.has_upper_node(level, node), lacks(layout, before, level, node, value)
  require has_changed(
    layout,
    before,
    after,
    level,
    node,
    max(reach_at(layout, before, level, node), value),
  )
  claim lacks(layout, after, level + 1, node / fan_out, value)
}

proof fn rebuilt_node(
  layout: Layout,
  was: [u8],
  before: [u8],
  after: [u8],
  level: Level,
  first: Count,
  node: Count,
  row: Row,
  value: u8,
) {
  require layout.has_upper_node(level, node),
    first <= node,
    before.size == after.size == layout.stale_start()
  require has_rebuilt(layout, was, before, level, first, node)
  require is_row(layout, before, level - 1, node * fan_out, row),
    every lane in 0..fan_out { row[lane] <= value }
  require every at in 0..after.size {
    after[at] == if at == layout.lane_number(level, node) { value } else { before[at] }
  }

  claim has_rebuilt(layout, was, after, level, first, node + 1)

  prove has_changed(layout, before, after, level, node, value)
}

proof fn rebuilt_level(
  layout: Layout,
  before: [u8],
  after: [u8],
  level: Level,
  low: Count,
  high: Count,
) {
  require layout.has_upper_node(level, high), is_ordered_but(layout, before, level, low, high, 255)
  require has_rebuilt(layout, before, after, level, low, high + 1)
  claim is_ordered_but(layout, after, level + 1, low / fan_out, high / fan_out, 255)
}

// There's nothing to put in order above the top level.
proof fn is_all_ordered(layout: Layout, reaches: [u8], low: Int, high: Int, slack: Int) {
  require is_ordered_but(layout, reaches, layout.top_level + 1, low, high, slack)
  claim is_ordered(layout, reaches)
}

pub proof fn cleared(layout: Layout, reaches: [u8]) {
  require every byte in reaches { byte == 0 }
  claim is_ordered(layout, reaches)
}

// An ordered tree lacks nothing.
pub proof fn slackened(layout: Layout, reaches: [u8], node: Int, value: Int) {
  require is_ordered(layout, reaches)
  claim lacks(layout, reaches, 1, node, value)
}

proof fn is_padded(layout: Layout, reaches: [u8], word: Count, row: Row) {
  require is_ordered(layout, reaches), is_row(layout, reaches, 0, word, row), word < layout.words
  claim has_clear_padding(layout, 0, word, row)

  layout.is_counted(0)
}
