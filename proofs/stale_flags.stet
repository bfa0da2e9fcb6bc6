// Why the stale flags lead down from the top to every summary that's out of date.

part of stale_flags

// Whether they're sound, apart from the parents of the nodes `first..=last` of one level.
spec fn has_sound_flags_but(layout: Layout, flags: [u8], at: Int, first: Int, last: Int) -> Bool {
  every level: Level, node: Count {
    if is_stale(layout, flags, level, node) {
      layout.has_node(level, node)
        and (level >= layout.top_level
          or is_stale(layout, flags, level + 1, node / fan_out)
          or (level == at and first <= node <= last))
    }
  }
}

spec fn has_set(layout: Layout, before: [u8], after: [u8], at: Int, first: Int, last: Int) -> Bool {
  every level: Level, node: Count {
    is_stale(layout, after, level, node)
      == (is_stale(layout, before, level, node) or (level == at and first <= node <= last))
  }
}

// The code numbers the flags among all the bits of the front.
proof fn flags_in_front(layout: Layout, front: [u8]) {
  require front.size == layout.front_size
  claim every level: Level, node: Count {
    is_stale(layout, layout.stale(front), level, node)
      == (level >= 1
        and layout.has_lane(level, node)
        and is_set(front, 8 * layout.stale_start() + layout.flag_number(level, node)))
  } by {
    unfold is_stale(layout, layout.stale(front), level, node)
    if level >= 1 and layout.has_lane(level, node) {
      layout.places_lane(level, node)
      unfold word_at(layout.stale(front), layout.flag_number(level, node) / 64)
    }
  }
}

// The bytes that hold a level's flags are in no other table.
proof fn wrote_flags(
  layout: Layout,
  before: [u8],
  after: [u8],
  level: Level,
  first: Count,
  last: Count,
) {
  spec flag = 8 * layout.stale_start() + layout.flag_number(level, first)

  require before.size == after.size == layout.front_size,
    first <= last,
    layout.has_upper_node(level, last)
  require every at in 0..after.size {
    flag / 64 <= at / 8 <= (flag + last - first) / 64 or after[at] == before[at]
  }

  claim layout.wrote_only([:stale_flags], before, after)

  prove every at in 0..after.size {
    layout.stale_start() <= at < layout.missed_start() or after[at] == before[at]
  }
}

proof fn set_flags(
  layout: Layout,
  before: [u8],
  after: [u8],
  level: Level,
  first: Count,
  last: Count,
) {
  spec flag = 8 * layout.stale_start() + layout.flag_number(level, first)

  require before.size == after.size == layout.front_size,
    first <= last,
    layout.has_upper_node(level, last)
  require every bit: Size {
    is_set(after, bit) == (flag <= bit <= flag + last - first or is_set(before, bit))
  }

  claim has_set(layout, layout.stale(before), layout.stale(after), level, first, last)

  flags_in_front(layout, before)
  flags_in_front(layout, after)
  prove every at: Level, node: Count {
    is_stale(layout, layout.stale(after), at, node)
      == (is_stale(layout, layout.stale(before), at, node)
        or (at == level and first <= node <= last))
  }
}

proof fn marked_level(
  layout: Layout,
  start: [u8],
  before: [u8],
  after: [u8],
  low: Size,
  high: Size,
  level: Level,
  first: Count,
  last: Count,
) {
  require layout.has_upper_node(level, last / fan_out),
    are_within(low, high, level, first / fan_out, last / fan_out)
  require has_marked(layout, start, before, low, high, level - 1),
    has_sound_flags_but(layout, before, level - 1, first, last)
  require has_set(layout, before, after, level, first / fan_out, last / fan_out)
  claim has_marked(layout, start, after, low, high, level)
  claim has_sound_flags_but(layout, after, level, first / fan_out, last / fan_out)
}

proof fn met_stale(
  layout: Layout,
  start: [u8],
  flags: [u8],
  low: Size,
  high: Size,
  level: Level,
  first: Count,
  last: Count,
) {
  require first / fan_out == last / fan_out, is_stale(layout, flags, level, first / fan_out)
  require are_within(low, high, level, first / fan_out, last / fan_out)
  require has_marked(layout, start, flags, low, high, level - 1),
    has_sound_flags_but(layout, flags, level - 1, first, last)
  claim has_sound_flags(layout, flags)
    and has_marked(layout, start, flags, low, high, layout.top_level)

  words.uniform()
  prove every upper: Level, granule: Size {
    if level <= upper <= layout.top_level and low <= granule < high {
      is_stale(layout, flags, upper, node_at(upper, granule))
    }
  } by {
    stale_above(layout, flags, level, upper, granule)
  }
}

proof fn stale_above(layout: Layout, flags: [u8], level: Level, upper: Level, granule: Size) {
  require has_sound_flags(layout, flags), level <= upper <= layout.top_level
  require is_stale(layout, flags, level, node_at(level, granule))
  decreases upper - level
  claim is_stale(layout, flags, upper, node_at(upper, granule))

  if level < upper {
    words.uniform()
    locate(level, granule)
    layout.is_counted(level)
    stale_above(layout, flags, level + 1, upper, granule)
  }
}

proof fn took_flags(
  layout: Layout,
  before: [u8],
  after: [u8],
  level: Level,
  first: Count,
  pending: u64,
) {
  spec at = layout.stale_start() + layout.flag_number(level, first) / 8
  spec (was, now) = (layout.stale(before), layout.stale(after))

  require before.size == after.size == layout.front_size,
    level >= 1,
    layout.has_family(level, first)
  require has_sound_flags_below(layout, was, level, first, 0)
  require pending == word_at(before, at / 8), word_at(after, at / 8) == 0
  require every index: Size {
    index == at / 8 or word_at(after, index) == word_at(before, index)
  }

  claim has_sound_flags_below(layout, now, level, first, pending)
  claim has_taken(layout, was, now, level, first, pending)

  words.uniform()
  flags_in_front(layout, before)
  flags_in_front(layout, after)
  layout.places_lane(level, first)
  prove every node: Count {
    is_pending(first, pending, node)
      == (first <= node < first + fan_out and is_stale(layout, was, level, node))
  }

  prove every other: Level, node: Count {
    is_stale(layout, now, other, node)
      == (is_stale(layout, was, other, node)
        and not (other == level and first <= node < first + fan_out))
  }
}

pub proof fn took_node(layout: Layout, flags: [u8], level: Level, first: Count, pending: u64) {
  spec node = first + pending.trailing_zeros()

  require level >= 1,
    layout.has_family(level, first),
    pending != 0,
    has_sound_flags_below(layout, flags, level, first, pending)

  claim layout.has_node(level, node)
    and has_sound_flags_below(layout, flags, level - 1, node * fan_out, 0)

  layout.is_counted(level)
}

pub proof fn refreshed_children(
  layout: Layout,
  start: [u8],
  before: [u8],
  after: [u8],
  level: Level,
  first: Count,
  pending: u64,
) {
  spec children = (first + pending.trailing_zeros()) * fan_out

  require level >= 1, pending != 0, has_sound_flags_below(layout, before, level, first, pending)
  require has_cleared(layout, start, before, level, first)
  require if level == 1 {
    after == before
  } else {
    has_sound_flags_below(layout, after, level - 1, children, 0)
      and has_cleared(layout, before, after, level - 1, children)
  }

  claim has_sound_flags_below(layout, after, level, first, pending & (pending - 1))
  claim has_cleared(layout, start, after, level, first)

  words.next_bit(pending)
  prove every node: Count { not is_stale(layout, after, 0, node) }
}

pub proof fn cleared(layout: Layout, flags: [u8]) {
  require every byte in flags { byte == 0 }
  claim has_sound_flags(layout, flags)

  words.uniform()
  prove every index: Int { word_at(flags, index) == 0 }
}
