// Keeps a flag for each upper node, which is set if its summary may be out of date. The node above
// a stale one is stale too, so the flags lead down from the top to each summary that needs work.

part proofs/stale_flags

import ./layout {
  Count, Layout, Level, are_in_parents, are_in_words, are_within, fan_out, locate, node_at,
}
import ./reach
import ./words { bits_from, bits_through, has, word_at }

// Records that the granules `start..end` have joined or left a long run. That can make the short
// run on either side of them long, or leave one short.
pub inline fn mark(edit front: [u8], layout: Layout, start: Count, end: Count) {
  spec low = max(start - reach.long, 0)
  spec high = min(end + reach.long, layout.granules)
  proved require front.size == layout.front_size,
    start < end <= layout.granules,
    has_sound_flags(layout, layout.stale(front))
  claim layout.wrote_only([:stale_flags], old front, front)
  claim has_sound_flags(layout, layout.stale(front))
  claim has_marked(
    layout,
    layout.stale(old front),
    layout.stale(front),
    low,
    high,
    layout.top_level,
  )

  var first: Count = max(start - reach.long, 0) / 64
  var last: Count = (min(end + reach.long, layout.granules) - 1) / 64
  proof are_in_words(low, high, first, last)
  for level in 1..=layout.top_level {
    invariant layout.wrote_only([:stale_flags], old front, front)
    invariant first <= last
      and layout.has_node(level - 1, last)
      and are_within(low, high, level - 1, first, last)
    invariant has_marked(layout, layout.stale(old front), layout.stale(front), low, high, level - 1)
    invariant has_sound_flags_but(layout, layout.stale(front), level - 1, first, last)

    spec was = front
    proof {
      layout.has_parents(level - 1)
      are_in_parents(low, high, level, first, last)
      layout.places_lane(level, last / fan_out)
      flags_in_front(layout, front)
    }

    spec (below_first, below_last) = (first, last)
    first /= fan_out
    last /= fan_out
    flag = layout.stale_bit(level, first)

    // The nodes above a stale one are stale already.
    if first == last and get_bit(front, flag) {
      proof met_stale(
        layout,
        layout.stale(old front),
        layout.stale(front),
        low,
        high,
        level,
        below_first,
        below_last,
      )
      return
    }

    set_bits(edit front, flag, flag + last - first + 1)
    proof {
      wrote_flags(layout, was, front, level, first, last)
      set_flags(layout, was, front, level, first, last)
      marked_level(
        layout,
        layout.stale(old front),
        layout.stale(was),
        layout.stale(front),
        low,
        high,
        level,
        below_first,
        below_last,
      )
    }
  }
}

// Clears the flags of the family that begins with `first`, and returns them. The caller has to work
// out those nodes' summaries again.
pub inline fn take_family(edit front: [u8], layout: Layout, level: Level, first: Count) -> u64 {
  spec before = layout.stale(old front)
  proved require front.size == layout.front_size, level >= 1, layout.has_family(level, first)
  proved require has_sound_flags_below(layout, before, level, first, 0)
  claim layout.wrote_only([:stale_flags], old front, front)
  claim has_sound_flags_below(layout, layout.stale(front), level, first, result)
  claim has_taken(layout, before, layout.stale(front), level, first, result)

  proof layout.places_lane(level, first)
  at = layout.stale_bit(level, first) / 8
  flags = front.load_le64(at)
  front.store_le64(at, 0)
  proof took_flags(layout, old front, front, level, first, flags)
  flags
}

// The flags are numbered among all the bits of the front, which these read as words of 64.

pub inline fn get_bit(bytes: [u8], bit: Size) -> Bool {
  claim result == is_set(bytes, bit)

  ((bytes.load_le64(bit / 64 * 8) >> (bit % 64)) & 1) == 1
}

// Sets the bits `start..end`.
inline fn set_bits(edit bytes: [u8], start: Size, end: Size) {
  require start < end
  claim every bit: Size {
    is_set(bytes, bit) == (start <= bit < end or is_set(old bytes, bit))
  }

  claim every at in 0..bytes.size {
    start / 64 <= at / 8 <= (end - 1) / 64 or bytes[at] == (old bytes)[at]
  }

  first = start / 64
  last = (end - 1) / 64
  head = bits_from(start % 64)
  tail = bits_through((end - 1) % 64)
  proof words.bitwise(head, tail)
  if first == last {
    set_in_word(edit bytes, first, head & tail)
  } else {
    set_in_word(edit bytes, first, head)
    set_words(edit bytes, first + 1, last)
    set_in_word(edit bytes, last, tail)
  }
}

inline fn set_words(edit bytes: [u8], first: Size, end: Size) {
  claim every bit: Size {
    is_set(bytes, bit) == (first <= bit / 64 < end or is_set(old bytes, bit))
  }

  claim every at in 0..bytes.size { first <= at / 8 < end or bytes[at] == (old bytes)[at] }

  bytes[first * 8..end * 8].fill(0xff)
  proof words.uniform()
}

inline fn set_in_word(edit bytes: [u8], index: Size, mask: u64) {
  claim every bit: Size {
    is_set(bytes, bit) == ((bit / 64 == index and has(mask, bit % 64)) or is_set(old bytes, bit))
  }

  claim every at in 0..bytes.size { at / 8 == index or bytes[at] == (old bytes)[at] }

  before = bytes.load_le64(index * 8)
  bytes.store_le64(index * 8, before | mask)
  proof words.bitwise(before, mask)
}

// The claims on the flags are written in terms of these definitions, which are never compiled.

spec fn is_set(bytes: [u8], bit: Int) -> Bool { has(word_at(bytes, bit / 64), bit % 64) }

pub spec fn is_stale(layout: Layout, flags: [u8], level: Int, node: Int) -> Bool {
  opaque
  level >= 1 and layout.has_lane(level, node) and is_set(flags, layout.flag_number(level, node))
}

// Whether the node above each stale one is stale too, and no padding is.
pub spec fn has_sound_flags(layout: Layout, flags: [u8]) -> Bool {
  has_sound_flags_below(layout, flags, layout.top_level, 0, 0)
}

// Whether the nodes that have any of the granules `low..high` are stale, up to a level, and none
// has stopped being stale.
pub spec fn has_marked(
  layout: Layout,
  before: [u8],
  after: [u8],
  low: Int,
  high: Int,
  top: Int,
) -> Bool {
  (every level: Level, node: Count {
    if is_stale(layout, before, level, node) { is_stale(layout, after, level, node) }
  })
    and (every level: Level, granule: Size {
      if 1 <= level <= top and low <= granule < high {
        is_stale(layout, after, level, node_at(level, granule))
      }
    })
}

// Whether a node is among those that `pending` picks from the family that begins with `first`.
pub spec fn is_pending(first: Int, pending: u64, node: Int) -> Bool {
  first <= node < first + fan_out and has(pending, node - first)
}

// Whether the flags are sound up to the level `top`, if its pending nodes are counted as stale.
pub spec fn has_sound_flags_below(
  layout: Layout,
  flags: [u8],
  top: Int,
  first: Int,
  pending: u64,
) -> Bool {
  opaque
  (every node: Count {
    if is_pending(first, pending, node) { layout.has_node(top, node) }
  })
    and (every level: Level, node: Count {
      if is_stale(layout, flags, level, node) {
        layout.has_node(level, node)
          and (level >= top
            or is_stale(layout, flags, level + 1, node / fan_out)
            or (level + 1 == top and is_pending(first, pending, node / fan_out)))
      }
    })
}

// Whether one family's flags have been cleared, and no others changed at its level or above.
pub spec fn has_cleared(layout: Layout, before: [u8], after: [u8], at: Int, first: Int) -> Bool {
  every level: Level, node: Count {
    if level >= at {
      is_stale(layout, after, level, node)
        == (is_stale(layout, before, level, node)
          and not (level == at and first <= node < first + fan_out))
    }
  }
}

// Whether they've been cleared, `pending` has those that were set, and no other level's changed.
pub spec fn has_taken(
  layout: Layout,
  before: [u8],
  after: [u8],
  at: Int,
  first: Int,
  pending: u64,
) -> Bool {
  has_cleared(layout, before, after, at, first)
    and (every node: Count {
      is_pending(first, pending, node)
        == (first <= node < first + fan_out and is_stale(layout, before, at, node))
    })
    and (every level: Level, node: Count {
      level == at or is_stale(layout, after, level, node) == is_stale(layout, before, level, node)
    })
}
