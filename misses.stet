// Remembers where aligned searches have failed. The tree can't show that a node's runs are all
// too short once they're aligned, and aligned blocks leave just such gaps between them. Without
// this, each aligned request would read all of those gaps again.
//
// For each upper node and each order of alignment, the front has a u16: the fewest granules that
// are known not to fit there, or 0 if nothing is known. It only counts while its bit is set in the
// node's `missed` byte, so a free has just that byte to clear.

import ./layout { Count, Layout, Level, Order }

// This order and all of the higher ones, which are rare, share the byte's last bit.
const first_shared = 8

// Order 0 has no bit, since the tree is exact for it.
inline fn bit_for(order: Order) -> u8 { u8((1 << min(order, first_shared)) >> 1) }

// Whether an earlier search shows that `count` granules, so aligned, don't fit in a node.
pub inline fn rules_out(
  front: [u8],
  layout: Layout,
  level: Level,
  node: Count,
  order: Order,
  count: Count,
) -> Bool {
  if (front[layout.missed_offset_of(level, node)] & bit_for(order)) == 0 { return false }
  missed = front.load_le16(layout.misses_offset_of(level, node) + 2 * (order - 1))
  missed != 0 and missed <= count
}

// A longer request than a u16 can hold isn't recorded. Few runs can be long enough to mislead it.
pub inline fn record(
  edit front: [u8],
  layout: Layout,
  level: Level,
  node: Count,
  order: Order,
  count: Count,
) {
  claim layout.wrote_only([:misses], old front, front)

  if order == 0 { return }
  missed = u16.of(count) else return

  at = layout.misses_offset_of(level, node)
  flags = layout.missed_offset_of(level, node)
  if flags >= layout.bitmaps_offset { panic("the tree leads past the last node") }
  if order >= first_shared and (front[flags] & bit_for(order)) == 0 {
    front[at + 2 * (first_shared - 1)..at + 2 * layout.max_order].fill(0)
  }

  front[flags] |= bit_for(order)
  front.store_le16(at + 2 * (order - 1), missed)
}

// Granules under an upper node have been freed, so what didn't fit there may now.
pub inline fn forget(edit front: [u8], layout: Layout, level: Level, node: Count) {
  proved require level >= 1, layout.has_node(level, node)
  claim layout.wrote_only([:misses], old front, front)

  proof layout.places_node(level, node)
  front[layout.missed_offset_of(level, node)] = 0
}
