// Remembers where aligned searches have failed. A summary can't show that a node's runs are all
// too short once they're aligned, and aligned blocks leave just such gaps between them. Without
// this, each aligned request would read all of those gaps again.
//
// For each order of alignment and each node above level 0, the front has a u16: the fewest granules
// that are known not to fit inside the node, or 0 if nothing is known.

import ./layout { Count, Layout, Level, Order, node_over }

// Whether an earlier search shows that `count` granules, so aligned, can't fit inside a node.
pub inline fn rules_out(
  front: [u8],
  layout: Layout,
  level: Level,
  node: Count,
  order: Order,
  count: Count,
) -> Bool {
  if order == 0 { return false }
  missed = front.load_le16(layout.miss_offset(order, level, node))
  missed != 0 and missed <= count
}

// A longer request than a u16 can hold isn't recorded. Few runs can be long enough to mislead it.
pub inline fn record(
  edit front: [u8],
  layout: Layout,
  level: Level,
  node: Count,
  order: Order,
  count: Count,
) {
  if order > 0 and u16.of(count) is some(missed) {
    front.store_le16(layout.miss_offset(order, level, node), missed)
  }
}

// The orders that searches have used. A heap that's never asked to align has nothing to forget.
pub type OrdersUsed { bits: u64 }

pub fn OrdersUsed.new() -> OrdersUsed { OrdersUsed { bits: 0 } }

pub inline fn OrdersUsed.add(edit self, order: Order) {
  if order > 0 { @bits |= u64(1) << order }
}

// Forgets the misses of the nodes over the granules `start..end`, which have been freed.
pub inline fn OrdersUsed.forget(self, edit front: [u8], layout: Layout, start: Count, end: Count) {
  var orders = @bits
  while orders != 0 {
    order = orders.trailing_zeros()
    orders &= orders - 1
    for level in 1..=layout.top_level {
      for node in node_over(start, level)..=node_over(end - 1, level) {
        front.store_le16(layout.miss_offset(order, level, node), 0)
      }
    }
  }
}
