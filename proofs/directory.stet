// Why the directory stays true, and why a search through it passes over no block.

part of directory

spec fn has_stored(
  layout: Layout,
  maps: [u8],
  before: [u8],
  after: [u8],
  level: Int,
  node: Int,
  bits: u64,
) -> Bool {
  every at: Level, other: Count {
    entry_at(layout, maps, after, at, other)
      == if at == level and other == node {
        bits
      } else {
        entry_at(layout, maps, before, at, other)
      }
  }
}

// A directory of zeros is true of bitmaps in which no block starts, apart from their last word.
pub proof fn cleared(layout: Layout, maps: [u8], entries: [u8]) {
  require every byte in entries { byte == 0 }
  require has_no_start(maps, 0, layout.granules)
  claim marks_starts_but(layout, maps, entries, 0, layout.words - 1)

  prove every index in 0..layout.words - 1 { start_bits(maps, index) == 0 } by {
    prove start_bits(maps, index) == 0
      or has_start(maps, 64 * index + start_bits(maps, index).trailing_zeros())
  }

  prove every level: Level, node: Count {
    level == 0 or entry_at(layout, maps, entries, level, node) == 0
  }
}

// The directory has nothing to do with the occupied bits.
pub proof fn after_resizing(layout: Layout, before: [u8], after: [u8]) {
  spec (was, now) = (layout.bitmaps(before), layout.bitmaps(after))
  spec entries = layout.directory(before)

  require marks_starts(layout, was, entries), meaning.kept_starts(was, now)

  claim marks_starts(layout, now, entries)

  prove every level: Level, node: Count {
    entry_at(layout, now, entries, level, node) == entry_at(layout, was, entries, level, node)
  } by {
    same_word(was, now, node)
  }
}

// Only one word's bit can be wrong, and only if that word had no start or now has none.
pub proof fn after_flipping(layout: Layout, before: [u8], after: [u8], granule: Count) {
  spec (was, now) = (layout.bitmaps(before), layout.bitmaps(after))
  spec (entries, index) = (layout.directory(before), granule / 64)

  require marks_starts(layout, was, entries), granule < layout.granules
  require every other: Size {
    other == granule or has_start(now, other) == has_start(was, other)
  }

  claim marks_starts_but(layout, now, entries, 0, index)
  claim start_bits(was, index) == 0
    or start_bits(now, index) == 0
    or marks_starts(layout, now, entries)

  prove every level: Level, node: Count {
    (level == 0 and node == index)
      or entry_at(layout, now, entries, level, node) == entry_at(layout, was, entries, level, node)
  } by {
    if node != index { same_word(was, now, node) }
  }

  prove entry_at(layout, was, entries, 0, index) == start_bits(was, index)
    and entry_at(layout, now, entries, 0, index) == start_bits(now, index)
}

proof fn same_word(before: [u8], after: [u8], index: Count) {
  spec (was, now) = (start_bits(before, index), start_bits(after, index))

  require every granule in 64 * index..64 * index + 64 {
    has_start(after, granule) == has_start(before, granule)
  }

  claim now == was

  bit = (was ^ now).trailing_zeros()
  prove bit == 64 or has_start(after, 64 * index + bit) == has_start(before, 64 * index + bit)
}

// A child's bit has been put right, which may have made its parent's wrong.
proof fn noted_child(
  layout: Layout,
  maps: [u8],
  before: [u8],
  after: [u8],
  level: Level,
  child: Count,
) {
  spec parent = child / fan_out
  spec bit = u64(1) << (child % fan_out)
  spec others = entry_at(layout, maps, before, level + 1, parent) & ~bit
  spec has_starts = entry_at(layout, maps, before, level, child) != 0

  require level < layout.top_level, marks_starts_but(layout, maps, before, level, child)
  require has_stored(
    layout,
    maps,
    before,
    after,
    level + 1,
    parent,
    if has_starts { others | bit } else { others },
  )

  claim marks_starts_but(layout, maps, after, level + 1, parent)
  claim if others != 0 or level + 1 == layout.top_level { marks_starts(layout, maps, after) }
  claim others != 0 or has_starts == (entry_at(layout, maps, after, level + 1, parent) != 0)

  words.with_bit(entry_at(layout, maps, before, level + 1, parent), child % fan_out)
  prove (others | bit) != 0
    and (others == 0 or entry_at(layout, maps, before, level + 1, parent) != 0) by bits
}

// The number of the bit that stands for a granule, among all the entries of a level.
spec fn bit_number(level: Int, granule: Int) -> Int {
  if level == 0 { granule } else { node_at(level - 1, granule) }
}

// Whether a search from `from` has passed no start, if it goes on with these bits of a node's
// entry.
spec fn is_on_way(
  layout: Layout,
  maps: [u8],
  entries: [u8],
  from: Int,
  level: Int,
  node: Int,
  ahead: u64,
) -> Bool {
  opaque
  node_at(level, from) <= node
    and (every bit in 0..64 {
      if has(ahead, bit) {
        has(entry_at(layout, maps, entries, level, node), bit)
          and 64 * node + bit >= bit_number(level, from) + min(level, 1)
      }
    })
    and (every granule in from..layout.granules {
      if has_start(maps, granule) {
        node_at(level, granule) > node
          or (node_at(level, granule) == node and has(ahead, bit_number(level, granule) % 64))
      }
    })
}

// A block's start is marked on every level.
proof fn is_listed(layout: Layout, maps: [u8], entries: [u8], level: Level, granule: Count) {
  spec node = node_at(level, granule)

  require marks_starts(layout, maps, entries), level <= layout.top_level, granule < layout.granules
  decreases level

  claim layout.has_node(level, node)
    and bit_number(level, granule) / 64 == node
    and bit_number(level, granule) >= 0
  claim if has_start(maps, granule) {
    has(entry_at(layout, maps, entries, level, node), bit_number(level, granule) % 64)
  }

  words.uniform()
  if level > 0 {
    is_listed(layout, maps, entries, level - 1, granule)
    locate(level - 1, granule)
  }
}

proof fn began(layout: Layout, maps: [u8], entries: [u8], from: Count) {
  spec bits = entry_at(layout, maps, entries, 0, from / 64)

  require from < layout.granules

  claim is_on_way(layout, maps, entries, from, 0, from / 64, bits & bits_from(from % 64))

  words.bitwise(bits, bits_from(from % 64))
}

proof fn went_up(
  layout: Layout,
  maps: [u8],
  entries: [u8],
  from: Count,
  level: Level,
  node: Count,
) {
  spec bits = entry_at(layout, maps, entries, level + 1, node / fan_out)
  spec ahead = bits & bits_above(node % fan_out)

  require marks_starts(layout, maps, entries),
    level < layout.top_level,
    layout.has_node(level, node)
  require is_on_way(layout, maps, entries, from, level, node, 0)

  claim layout.has_node(level + 1, node / fan_out)
  claim is_on_way(layout, maps, entries, from, level + 1, node / fan_out, ahead)

  layout.has_parents(level)
  locate(level, from)
  words.bitwise(bits, bits_above(node % fan_out))
  prove every granule in from..layout.granules {
    if has_start(maps, granule) {
      node_at(level + 1, granule) > node / fan_out
        or (node_at(level + 1, granule) == node / fan_out
          and has(ahead, node_at(level, granule) % 64))
    }
  } by {
    is_listed(layout, maps, entries, level + 1, granule)
  }
}

proof fn went_on(
  layout: Layout,
  maps: [u8],
  entries: [u8],
  from: Count,
  level: Level,
  node: Count,
) {
  spec ahead = entry_at(layout, maps, entries, level, node + 1)

  require marks_starts(layout, maps, entries), layout.has_node(level, node), from < layout.granules
  require is_on_way(layout, maps, entries, from, level, node, 0)

  claim if layout.has_node(level, node + 1) {
    is_on_way(layout, maps, entries, from, level, node + 1, ahead)
  } else {
    has_no_start(maps, from, layout.granules)
  }

  prove every granule in from..layout.granules {
    if has_start(maps, granule) {
      layout.has_node(level, node_at(level, granule))
        and (node_at(level, granule) > node + 1
          or (node_at(level, granule) == node + 1 and has(ahead, bit_number(level, granule) % 64)))
    }
  } by {
    is_listed(layout, maps, entries, level, granule)
  }
}

proof fn went_down(
  layout: Layout,
  maps: [u8],
  entries: [u8],
  from: Count,
  level: Level,
  node: Count,
  ahead: u64,
) {
  spec child = node * fan_out + ahead.trailing_zeros()
  spec bits = entry_at(layout, maps, entries, level - 1, child)

  require marks_starts(layout, maps, entries),
    layout.has_upper_node(level, node),
    from < layout.granules
  require is_on_way(layout, maps, entries, from, level, node, ahead), ahead != 0

  claim bits != 0 and layout.has_node(level - 1, child)
  claim is_on_way(layout, maps, entries, from, level - 1, child, bits)

  layout.is_counted(level)
  words.next_bit(ahead)
  is_listed(layout, maps, entries, level - 1, from)
  prove has(entry_at(layout, maps, entries, level, child / fan_out), child % fan_out)
  prove every granule in from..layout.granules {
    if has_start(maps, granule) {
      node_at(level - 1, granule) > child
        or (node_at(level - 1, granule) == child and has(bits, bit_number(level - 1, granule) % 64))
    }
  } by {
    is_listed(layout, maps, entries, level, granule)
    is_listed(layout, maps, entries, level - 1, granule)
  }
}

proof fn arrived(layout: Layout, maps: [u8], entries: [u8], from: Count, index: Count, ahead: u64) {
  spec start = 64 * index + ahead.trailing_zeros()

  require blocks_end_by(maps, layout.granules), layout.has_node(0, index)
  require is_on_way(layout, maps, entries, from, 0, index, ahead), ahead != 0

  claim from <= start <= layout.granules
    and has_start(maps, start)
    and has_no_start(maps, from, start)

  words.next_bit(ahead)
  prove has_start(maps, start)
  prove every granule: Size { node_at(0, granule) == granule / 64 }
}
