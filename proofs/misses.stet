// Why a miss that's in force never hides a fit.

part of misses

// An upper node's misses are inside their table, and no other node's are among them.
proof fn has_place(layout: Layout, level: Level, node: Count) {
  spec row = row_of(layout, level, node)

  require layout.has_upper_node(level, node)

  claim row >= 0
    and layout.misses_start() + row + miss_size(level) * layout.max_order <= layout.front_size
  claim layout.misses_start() + row == layout.misses_offset_of(level, node)
  claim layout.missed_start() + layout.upper_number(level, node)
    == layout.missed_offset_of(level, node)
  claim layout.missed_offset_of(level, node) < layout.bitmaps_offset
}

proof fn are_apart(layout: Layout, level: Level, node: Count, other_level: Level, other: Count) {
  spec row = row_of(layout, level, node)
  spec other_row = row_of(layout, other_level, other)

  require layout.has_upper_node(level, node), layout.has_upper_node(other_level, other)
  require level != other_level or node != other

  claim layout.upper_number(level, node) != layout.upper_number(other_level, other)
  claim row + miss_size(level) * layout.max_order <= other_row
    or other_row + miss_size(other_level) * layout.max_order <= row
}

proof fn added_flag(flags: u8, order: Order, other: Order) {
  require order >= 1, other >= 1
  claim (((flags | bit_for(order)) & bit_for(other)) != 0)
    == ((flags & bit_for(other)) != 0
      or min(order, first_shared) == min(other, first_shared)) by bits
  claim min(order, first_shared) != min(other, first_shared) or bit_for(order) == bit_for(other)
}

proof fn recorded(
  layout: Layout,
  before: [u8],
  after: [u8],
  level: Level,
  node: Count,
  order: Order,
  count: Count,
) {
  spec flags = layout.missed_start() + layout.upper_number(level, node)
  spec row = layout.misses_start() + row_of(layout, level, node)
  spec size = miss_size(level)
  spec own = row + size * (order - 1)

  require before.size == after.size == layout.front_size, layout.has_upper_node(level, node)
  require 1 <= order <= layout.max_order, layout.wrote_only([:misses], before, after)
  require hide_no_fit(layout, before), is_miss(layout.bitmaps(before), level, node, order, count)
  require 0 <= flags < after.size,
    after[flags] == before[flags] | bit_for(order),
    miss_at(after, level, own) == count
  require every at in 0..after.size {
    if order >= first_shared
        and (before[flags] & bit_for(order)) == 0
        and row + size * (first_shared - 1) <= at < row + size * layout.max_order {
      own <= at < own + size or after[at] == 0
    } else {
      at == flags or own <= at < own + size or after[at] == before[at]
    }
  }

  claim hide_no_fit(layout, after)
  claim in_force(layout, layout.missed(after), layout.misses(after), level, node, order) == count

  has_place(layout, level, node)

  // This keeps the proof quick in a program that imports the package, where none is saved.
  prove in_force(layout, layout.missed(after), layout.misses(after), level, node, order)
      == count by {
    unfold in_force(layout, layout.missed(after), layout.misses(after), level, node, order)
    unfold flags_of(layout, layout.missed(after), level, node)
    added_flag(before[flags], order, order)
  }

  prove every at: Level, other: Count, any_order: Order {
    now = in_force(layout, layout.missed(after), layout.misses(after), at, other, any_order)
    now == 0
      or now == in_force(layout, layout.missed(before), layout.misses(before), at, other, any_order)
      or (at == level and other == node and any_order == order and now == count)
  } by {
    unfold in_force(layout, layout.missed(after), layout.misses(after), at, other, any_order)
    unfold in_force(layout, layout.missed(before), layout.misses(before), at, other, any_order)
    if layout.has_upper_node(at, other) and 1 <= any_order <= layout.max_order {
      unfold flags_of(layout, layout.missed(after), at, other)
      unfold flags_of(layout, layout.missed(before), at, other)
      has_place(layout, at, other)
      if at == level and other == node {
        added_flag(before[flags], order, any_order)
      } else {
        are_apart(layout, level, node, at, other)
      }
    }
  }
}

// What doesn't fit in a node won't if it's longer.
pub proof fn ruled_out(
  layout: Layout,
  front: [u8],
  level: Level,
  node: Count,
  order: Order,
  count: Count,
) {
  spec missed = in_force(layout, layout.missed(front), layout.misses(front), level, node, order)

  require hide_no_fit(layout, front)

  claim if 0 < missed <= count { is_miss(layout.bitmaps(front), level, node, order, count) }

  prove missed == 0 or is_miss(layout.bitmaps(front), level, node, order, missed)
}

// Each node in which a change can make a fit has forgotten its misses.
pub proof fn after_change(layout: Layout, before: [u8], after: [u8], low: Size, end: Size) {
  spec (was, now) = (layout.bitmaps(before), layout.bitmaps(after))

  require hide_no_fit(layout, before), has_only_forgotten(layout, before, after)
  require has_new_room_in(was, now, low, end),
    are_forgotten(layout, after, low, end, layout.top_level)

  require low < end or end == 0

  claim hide_no_fit(layout, after)

  prove every level: Level, node: Count, order: Order {
    count = in_force(layout, layout.missed(after), layout.misses(after), level, node, order)
    count == 0 or is_miss(now, level, node, order, count)
  } by {
    missed = in_force(layout, layout.missed(after), layout.misses(after), level, node, order)
    unfold in_force(layout, layout.missed(before), layout.misses(before), level, node, order)
    prove flags_of(layout, layout.missed(after), level, node) != 0
    first = max(low, edge(level, node))
    prove first >= min(end, edge(level, node + 1)) or node_at(level, first) == node
    stays_a_miss(was, now, level, node, order, missed, low, end)
  }
}

proof fn stays_a_miss(
  before: [u8],
  after: [u8],
  level: Level,
  node: Count,
  order: Order,
  count: Int,
  low: Size,
  end: Size,
) {
  require is_miss(before, level, node, order, count), has_new_room_in(before, after, low, end)
  require max(low, edge(level, node)) >= min(end, edge(level, node + 1))
  require low < end or end == 0
  claim is_miss(after, level, node, order, count)
}

pub proof fn after_occupying(layout: Layout, before: [u8], after: [u8]) {
  require hide_no_fit(layout, before), has_only_forgotten(layout, before, after)
  require has_no_new_room(layout.bitmaps(before), layout.bitmaps(after))
  claim hide_no_fit(layout, after)

  after_change(layout, before, after, 0, 0)
}

pub proof fn cleared(layout: Layout, front: [u8]) {
  require every byte in layout.missed(front) { byte == 0 }
  claim hide_no_fit(layout, front)
}

// Forgetting the misses of a level's nodes covers each granule in them.
pub proof fn forgot_level(
  layout: Layout,
  before: [u8],
  after: [u8],
  start: Size,
  end: Size,
  level: Level,
  first: Count,
  last: Count,
) {
  require has_only_forgotten(layout, before, after),
    are_forgotten(layout, before, start, end, level - 1)
  require are_within(start, end, level, first, last)
  require every node in first..=last { flags_of(layout, layout.missed(after), level, node) == 0 }
  claim are_forgotten(layout, after, start, end, level)

  unfold are_within(start, end, level, first, last)
}

// Words have no misses.
pub proof fn forgot_words(layout: Layout, front: [u8], start: Size, end: Size) {
  claim are_forgotten(layout, front, start, end, 0)
}
