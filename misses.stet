// Remembers where aligned searches have failed. The tree can't show that a node's runs are all
// too short once they're aligned, and aligned blocks leave just such gaps between them. Without
// this, each aligned request would read all of those gaps again.
//
// For each upper node and each order of alignment, the front has a number: the fewest granules that
// are known not to fit there, or 0 if nothing is known. It only counts while its bit is set in the
// node's `missed` byte, so a free has just that byte to clear.

part proofs/misses

import ./layout { Count, Layout, Level, Order, are_within, edge, miss_size, node_at }
import ./runs { has_new_room_in, has_no_fit, has_no_new_room }

// This order and all of the higher ones, which are rare, share the byte's last bit.
const first_shared = 8

// Order 0 has no bit, since the tree is exact for it.
inline fn bit_for(order: Order) -> u8 { u8((1 << min(order, first_shared)) >> 1) }

// Whether an earlier search shows that `count` granules, so aligned, don't fit in a node.
pub inline fn rules_out(
  front: [u8],
  layout: Layout,
  level: Level,
  node: Count,
  order: Order,
  count: Count,
) -> Bool {
  claim if front.size == layout.front_size
      and layout.has_upper_node(level, node)
      and order <= layout.max_order {
    result
      == (0
        < in_force(layout, layout.missed(front), layout.misses(front), level, node, order)
        <= count)
  }

  proof if layout.has_upper_node(level, node) and order <= layout.max_order {
    has_place(layout, level, node)
  }

  if (front[layout.missed_offset_of(level, node)] & bit_for(order)) == 0 { return false }
  at = layout.misses_offset_of(level, node) + miss_size(level) * (order - 1)
  missed = if level == 1 { u64(front.load_le16(at)) } else { front.load_le64(at) }
  missed != 0 and missed <= u64(count)
}

// Remembers that `count` granules, so aligned, don't fit in a node.
pub inline fn record(
  edit front: [u8],
  layout: Layout,
  level: Level,
  node: Count,
  order: Order,
  count: Count,
) {
  proved require front.size == layout.front_size,
    layout.has_upper_node(level, node),
    order <= layout.max_order
  proved require hide_no_fit(layout, front),
    is_miss(layout.bitmaps(front), level, node, order, count)
  claim layout.wrote_only([:misses], old front, front) and hide_no_fit(layout, front)

  // Every miss is kept, or the next request would repeat the search.
  claim order == 0
    or in_force(layout, layout.missed(front), layout.misses(front), level, node, order) == count

  if order == 0 { return }

  size = miss_size(level)
  row = layout.misses_offset_of(level, node)
  flags = layout.missed_offset_of(level, node)
  proof has_place(layout, level, node)
  if order >= first_shared and (front[flags] & bit_for(order)) == 0 {
    front[row + size * (first_shared - 1)..row + size * layout.max_order].fill(0)
  }

  front[flags] |= bit_for(order)
  at = row + size * (order - 1)
  if level == 1 { front.store_le16(at, u16(count)) } else { front.store_le64(at, u64(count)) }
  proof recorded(layout, old front, front, level, node, order, count)
}

// Granules under an upper node have been freed, so what didn't fit there may now.
pub inline fn forget(edit front: [u8], layout: Layout, level: Level, node: Count) {
  proved require front.size == layout.front_size, layout.has_upper_node(level, node)
  claim layout.wrote_only([:misses], old front, front)
    and has_only_forgotten(layout, old front, front)
  claim flags_of(layout, layout.missed(front), level, node) == 0

  proof layout.places_node(level, node)
  front[layout.missed_offset_of(level, node)] = 0
}

// The claims on the misses are written in terms of these definitions, which are never compiled.

pub spec fn flags_of(layout: Layout, missed: [u8], level: Int, node: Int) -> u8 {
  opaque
  if layout.has_upper_node(level, node) {
    missed.get(layout.upper_number(level, node)) else 0
  } else {
    0
  }
}

// The miss that's in force for a node and an order, or 0 if there's none.
pub spec fn in_force(
  layout: Layout,
  missed: [u8],
  counts: [u8],
  level: Int,
  node: Int,
  order: Order,
) -> Int {
  opaque
  if layout.has_upper_node(level, node)
      and 1 <= order <= layout.max_order
      and (flags_of(layout, missed, level, node) & bit_for(order)) != 0 {
    miss_at(counts, level, row_of(layout, level, node) + miss_size(level) * (order - 1))
  } else {
    0
  }
}

spec fn miss_at(bytes: [u8], level: Level, at: Int) -> Int {
  if level == 1 { Int(bytes.le16(at) else 0) } else { Int(bytes.le64(at) else 0) }
}

spec fn row_of(layout: Layout, level: Level, node: Count) -> Int {
  opaque
  layout.max_order * layout.miss_bytes_before(level, node)
}

// Whether a node has no fit. A short one belongs to the node where it begins, and a long one to a
// node that has all of it.
pub spec fn is_miss(maps: [u8], level: Int, node: Int, order: Order, count: Int) -> Bool {
  opaque
  end = edge(level, node + 1)
  has_no_fit(maps, count, order, edge(level, node), if count > 64 { end - count + 1 } else { end })
}

// Whether each miss that's in force is still one.
pub spec fn hide_no_fit(layout: Layout, front: [u8]) -> Bool {
  hide_no_fit_in(layout, layout.bitmaps(front), layout.missed(front), layout.misses(front))
}

spec fn hide_no_fit_in(layout: Layout, maps: [u8], missed: [u8], counts: [u8]) -> Bool {
  opaque
  every level: Level, node: Count, order: Order {
    count = in_force(layout, missed, counts, level, node, order)
    count == 0 or is_miss(maps, level, node, order, count)
  }
}

pub spec fn has_only_forgotten(layout: Layout, before: [u8], after: [u8]) -> Bool {
  layout.misses(after) == layout.misses(before)
    and (every level: Level, node: Count {
      flags = flags_of(layout, layout.missed(after), level, node)
      flags == 0 or flags == flags_of(layout, layout.missed(before), level, node)
    })
}

// Whether no miss is in force for a node that has any of the granules `start..end`, up to a level.
pub spec fn are_forgotten(layout: Layout, front: [u8], start: Int, end: Int, top: Int) -> Bool {
  every level: Level, granule: Size {
    if level <= top and start <= granule < end {
      flags_of(layout, layout.missed(front), level, node_at(level, granule)) == 0
    }
  }
}
