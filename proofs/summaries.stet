// Why each summary is either right or marked as stale, after a refresh and after a change.

part of summaries

// Whether that's so up to the level `top`, if its pending nodes are counted as stale.
pub spec fn are_right_below(
  layout: Layout,
  maps: [u8],
  flags: [u8],
  table: [u8],
  top: Int,
  first: Int,
  pending: u64,
) -> Bool {
  opaque
  every level: Level, node: Count {
    if level <= top and layout.has_upper_node(level, node) {
      is_stale(layout, flags, level, node)
        or (level == top and is_pending(first, pending, node))
        or is_right(layout, maps, table, level, node)
    }
  }
}

spec fn are_same_above(layout: Layout, before: [u8], after: [u8], top: Int) -> Bool {
  every length: Length, level: Level, node: Count {
    level <= top
      or run_length_at(layout, after, length, level, node)
        == run_length_at(layout, before, length, level, node)
  }
}

spec fn Summary.length(self, length: Length) -> Int {
  match length {
    :leading => @leading
    :longest => @longest
    :trailing => @trailing
  }
}

spec fn has_stored(
  layout: Layout,
  before: [u8],
  after: [u8],
  at: Int,
  own: Int,
  summary: Summary,
) -> Bool {
  every length: Length, level: Level, node: Count {
    run_length_at(layout, after, length, level, node)
      == if level == at and node == own {
        summary.length(length)
      } else {
        run_length_at(layout, before, length, level, node)
      }
  }
}

proof fn stored(
  layout: Layout,
  before: [u8],
  after: [u8],
  at: Level,
  own: Count,
  summary: Summary,
) {
  spec leading = layout.lengths_start() + layout.length_place(:leading, at, own)
  spec longest = layout.lengths_start() + layout.length_place(:longest, at, own)
  spec trailing = layout.lengths_start() + layout.length_place(:trailing, at, own)

  require before.size == after.size == layout.front_size, layout.has_upper_node(at, own)
  require word_at(after, leading / 8) == summary.leading
  require word_at(after, longest / 8) == summary.longest
  require word_at(after, trailing / 8) == summary.trailing
  require every index: Size {
    8 * index == leading
      or 8 * index == longest
      or 8 * index == trailing
      or word_at(after, index) == word_at(before, index)
  }

  claim has_stored(layout, layout.lengths(before), layout.lengths(after), at, own, summary)

  layout.places_node(at, own)
  prove every length: Length, level: Level, node: Count {
    run_length_at(layout, layout.lengths(after), length, level, node)
      == if level == at and node == own {
        summary.length(length)
      } else {
        run_length_at(layout, layout.lengths(before), length, level, node)
      }
  } by {
    if layout.has_upper_node(level, node) {
      layout.places_node(level, node)
      is_in_front(layout, before, length, level, node)
      is_in_front(layout, after, length, level, node)
    }
  }
}

proof fn is_in_front(layout: Layout, front: [u8], length: Length, level: Level, node: Count) {
  spec at = layout.lengths_start() + layout.length_place(length, level, node)

  require front.size == layout.front_size, layout.has_upper_node(level, node)

  claim at % 8 == 0
    and run_length_at(layout, layout.lengths(front), length, level, node) == word_at(front, at / 8)

  unfold run_length_at(layout, layout.lengths(front), length, level, node)
  unfold word_at(front, at / 8)
}

proof fn took_summaries(
  layout: Layout,
  maps: [u8],
  before: [u8],
  after: [u8],
  table: [u8],
  level: Level,
  first: Count,
  pending: u64,
) {
  require are_right_below(layout, maps, before, table, level, first, 0)
  require has_taken(layout, before, after, level, first, pending)
  claim are_right_below(layout, maps, after, table, level, first, pending)

  words.uniform()
}

proof fn took_summary(
  layout: Layout,
  maps: [u8],
  flags: [u8],
  table: [u8],
  level: Level,
  first: Count,
  pending: u64,
) {
  require are_right_below(layout, maps, flags, table, level, first, pending)
  claim are_right_below(
    layout,
    maps,
    flags,
    table,
    level - 1,
    (first + pending.trailing_zeros()) * fan_out,
    0,
  )
}

proof fn has_right_children(layout: Layout, front: [u8], level: Level, node: Count) {
  spec (maps, flags, table) = (layout.bitmaps(front), layout.stale(front), layout.lengths(front))

  require layout.has_upper_node(level, node),
    are_right_below(layout, maps, flags, table, level - 1, node * fan_out, 0)
  require every child: Count {
    level == 1 or child / fan_out != node or not is_stale(layout, flags, level - 1, child)
  }

  claim is_right_family(layout, maps, table, level - 1, node * fan_out)

  words.uniform()
}

// The front was `start` before a node's children were refreshed, and `before` once they had been.
proof fn refreshed_node(
  layout: Layout,
  start: [u8],
  before: [u8],
  after: [u8],
  level: Level,
  first: Count,
  pending: u64,
  summary: Summary,
) {
  spec node = first + pending.trailing_zeros()
  spec maps = layout.bitmaps(start)
  spec flags = layout.stale(before)

  require level >= 1, pending != 0
  require are_right_below(
    layout,
    maps,
    layout.stale(start),
    layout.lengths(start),
    level,
    first,
    pending,
  )
  require are_right_below(layout, maps, flags, layout.lengths(before), level - 1, node * fan_out, 0)
  require are_same_above(layout, layout.lengths(start), layout.lengths(before), level - 1)
  require every other: Count {
    is_stale(layout, flags, level, other) == is_stale(layout, layout.stale(start), level, other)
  }

  require has_stored(layout, layout.lengths(before), layout.lengths(after), level, node, summary)
  require summary.bounds(
    maps,
    edge(level - 1, node * fan_out),
    edge(level - 1, node * fan_out + fan_out),
  )

  claim are_right_below(
    layout,
    maps,
    flags,
    layout.lengths(after),
    level,
    first,
    pending & (pending - 1),
  )

  words.uniform()
  words.next_bit(pending)
  spanned(level, node)
  unfold are_right_below(
    layout,
    maps,
    layout.stale(start),
    layout.lengths(start),
    level,
    first,
    pending,
  )
  unfold are_right_below(layout, maps, flags, layout.lengths(before), level - 1, node * fan_out, 0)
}

// Once the top family isn't stale, nothing is.
proof fn caught_up(layout: Layout, front: [u8]) {
  spec (maps, flags, table) = (layout.bitmaps(front), layout.stale(front), layout.lengths(front))

  require hide_no_long_run(layout, front)
  require layout.top_level == 0
    or (every node in 0..fan_out { not is_stale(layout, flags, layout.top_level, node) })

  claim are_all_right(layout, maps, table)

  words.uniform()
  prove every level: Level, node: Count { not is_stale(layout, flags, level, node) } by {
    is_fresh(layout, flags, level, node)
  }
}

proof fn is_fresh(layout: Layout, flags: [u8], level: Level, node: Count) {
  require has_sound_flags(layout, flags)
  require layout.top_level == 0
    or (every top in 0..fan_out { not is_stale(layout, flags, layout.top_level, top) })
  decreases 7 - level
  claim not is_stale(layout, flags, level, node)

  words.uniform()
  if level < layout.top_level { is_fresh(layout, flags, level + 1, node / fan_out) }
}

pub spec fn has_no_new_long_run(before: [u8], after: [u8]) -> Bool {
  every granule: Size {
    room(after, granule) <= max(room(before, granule), reach.long - 1)
  }
}

// A change that makes no long run longer leaves each summary right.
pub proof fn after_short_change(layout: Layout, before: [u8], after: [u8]) {
  spec (was, now, table) = (layout.bitmaps(before), layout.bitmaps(after), layout.lengths(before))

  require hide_no_long_run(layout, before), has_no_new_long_run(was, now)
  require layout.stale(after) == layout.stale(before), layout.lengths(after) == table

  claim hide_no_long_run(layout, after)

  prove every level: Level, node: Count {
    if is_right(layout, was, table, level, node) { is_right(layout, now, table, level, node) }
  } by {
    still_bound(
      was,
      now,
      edge(level, node),
      edge(level, node + 1),
      run_length_at(layout, table, :leading, level, node),
      run_length_at(layout, table, :longest, level, node),
      run_length_at(layout, table, :trailing, level, node),
    )
  }
}

proof fn still_bound(
  before: [u8],
  after: [u8],
  low: Int,
  high: Int,
  leading: Int,
  longest: Int,
  trailing: Int,
) {
  require are_bounds(before, low, high, leading, longest, trailing),
    has_no_new_long_run(before, after)
  claim are_bounds(after, low, high, leading, longest, trailing)
}

// A node that's a long way from the freed granules has the long runs that it had.
pub proof fn after_long_change(
  layout: Layout,
  before: [u8],
  after: [u8],
  start: Count,
  end: Count,
) {
  spec (was, now, table) = (layout.bitmaps(before), layout.bitmaps(after), layout.lengths(before))
  spec flags = layout.stale(after)
  spec low = max(start - reach.long, 0)
  spec high = min(end + reach.long, layout.granules)

  require hide_no_long_run(layout, before),
    has_sound_flags(layout, flags),
    layout.lengths(after) == table
  require start < end <= layout.granules, meaning.marked(was, now, start, end, occupied: false)
  require has_marked(layout, layout.stale(before), flags, low, high, layout.top_level)

  claim hide_no_long_run(layout, after)

  words.uniform()
  prove every level: Level, node: Count {
    if layout.has_upper_node(level, node) {
      is_stale(layout, flags, level, node) or is_right(layout, now, table, level, node)
    }
  } by {
    are_in_order(level, node, nodes_in(layout.granules, level) - 1)
    spanned(level, node)
    divides_at(level, node + 1)
    shared = max(low, edge(level, node))
    prove shared >= min(high, edge(level, node + 1)) or node_at(level, shared) == node
    far_from(
      was,
      now,
      start,
      end,
      edge(level, node),
      edge(level, node + 1),
      run_length_at(layout, table, :leading, level, node),
      run_length_at(layout, table, :longest, level, node),
      run_length_at(layout, table, :trailing, level, node),
    )
  }
}

proof fn far_from(
  before: [u8],
  after: [u8],
  start: Count,
  end: Count,
  low: Int,
  high: Int,
  leading: Int,
  longest: Int,
  trailing: Int,
) {
  require are_bounds(before, low, high, leading, longest, trailing),
    meaning.marked(before, after, start, end, occupied: false)
  require high <= start - reach.long or low >= end + reach.long
  claim are_bounds(after, low, high, leading, longest, trailing)

  unfold are_bounds(before, low, high, leading, longest, trailing)
  free_runs.after_freeing(before, after, start, end)
  prove every granule: Size {
    bound_run(after, granule, low, high, leading, longest, trailing)
  } by {
    if granule < end <= granule + room(after, granule) {
      free_runs.measure_inside(after, granule, end)
      prove bound_run(before, end, low, high, leading, longest, trailing)
    }
  }
}

// Setting more stale flags makes no summary wrong.
pub proof fn after_marking(layout: Layout, before: [u8], after: [u8]) {
  spec (was, now) = (layout.stale(before), layout.stale(after))

  require hide_no_long_run(layout, before), layout.wrote_only([:stale_flags], before, after)
  require has_sound_flags(layout, now)
  require every level: Level, node: Count {
    if is_stale(layout, was, level, node) { is_stale(layout, now, level, node) }
  }

  claim hide_no_long_run(layout, after)
}

// Summaries of zeros are right for bitmaps that have nothing free.
pub proof fn cleared(layout: Layout, front: [u8]) {
  spec (maps, table) = (layout.bitmaps(front), layout.lengths(front))

  require every byte in layout.stale(front) { byte == 0 }, every byte in table { byte == 0 }
  require every granule: Size { is_occupied(maps, granule) }

  claim hide_no_long_run(layout, front)

  stale_flags.cleared(layout, layout.stale(front))
  prove every granule: Size { room(maps, granule) == 0 }
  prove every length: Length, level: Level, node: Count {
    run_length_at(layout, table, length, level, node) == 0
  }
}
