// Why joining a family's summaries understates none of its long runs.

part of summaries

// The upper nodes from `first` up to the end of their family, or of their level.
pub spec data Family { layout: Layout, maps: List<u8>, table: List<u8>, level: Level, first: Count }

pub spec fn family_of(layout: Layout, front: [u8], level: Level, first: Count) -> Family {
  Family { layout, maps: layout.bitmaps(front), table: layout.lengths(front), level, first }
}

pub spec fn Family.end(self) -> Int { min(nodes_in(@layout.granules, @level), @first + fan_out) }
pub spec fn Family.low(self) -> Int { edge(@level, @first) }
pub spec fn Family.high(self) -> Int { edge(@level, @first + fan_out) }

pub spec fn Family.leading(self, node: Int) -> Int {
  run_length_at(@layout, @table, :leading, @level, node)
}

pub spec fn Family.longest(self, node: Int) -> Int {
  run_length_at(@layout, @table, :longest, @level, node)
}

pub spec fn Family.trailing(self, node: Int) -> Int {
  run_length_at(@layout, @table, :trailing, @level, node)
}

pub spec fn is_right_family(
  layout: Layout,
  maps: [u8],
  table: [u8],
  level: Int,
  first: Int,
) -> Bool {
  every node in first..first + fan_out {
    if layout.has_upper_node(level, node) { is_right(layout, maps, table, level, node) }
  }
}

// Whether its summaries are right, and no run goes past its level's last node.
pub spec fn Family.is_ready(self) -> Bool {
  opaque
  @level >= 1
    and @layout.has_family(@level, @first)
    and is_right_family(@layout, @maps, @table, @level, @first)
    and (every granule: Size {
      room(@maps, granule) == 0
        or granule + room(@maps, granule) <= edge(@level, nodes_in(@layout.granules, @level))
    })
}

pub proof fn opened(layout: Layout, front: [u8], level: Level, first: Count) {
  spec maps = layout.bitmaps(front)

  require reach.hides_no_run(layout, front), level >= 1, layout.has_family(level, first)
  require is_right_family(layout, maps, layout.lengths(front), level, first)

  claim family_of(layout, front, level, first).is_ready()

  prove every granule: Size {
    room(maps, granule) == 0 or granule + room(maps, granule) <= 64 * layout.words
  } by {
    reach.is_inside(layout, front, granule)
  }
}

pub proof fn Family.is_bounded(self, node: Int) {
  require @is_ready(), @first <= node < @end()
  claim @leading(node) <= span(@level) and @trailing(node) <= span(@level)
}

// What a node's summary says of a long run that has some of its granules.
pub proof fn Family.meets(self, node: Int, start: Size) {
  spec end = start + room(@maps, start)
  spec low = edge(@level, node)
  spec high = edge(@level, node + 1)
  spec inside = min(end, high) - max(start, low)

  require @is_ready(), @first <= node < @first + fan_out
  require end - start >= reach.long, start < high, low < end

  claim node < @end() and high == low + span(@level)
  claim inside <= @longest(node)
    and (start > low or inside <= @leading(node))
    and (end < high or inside <= @trailing(node))
  claim @leading(node) <= span(@level) and @trailing(node) <= span(@level)

  if node >= @end() { are_in_order(@level, @end(), node) }
  prove is_right(@layout, @maps, @table, @level, node)
}

// Whether `best` allows for each run that's in one or two of the nodes below `end`.
spec fn Family.has_best(self, end: Int, best: Int) -> Bool {
  every node in @first..end {
    @longest(node) <= best and (node == @first or @trailing(node - 1) + @leading(node) <= best)
  }
}

spec fn Family.marks_free(self, all_free: u64, count: Int) -> Bool {
  every bit in 0..64 {
    has(all_free, bit) == (bit < count and @leading(@first + bit) == span(@level))
  }
}

// The family's first node that begins at or after a granule.
spec fn Family.node_from(self, granule: Int) -> Int {
  opaque
  if granule <= @low() { @first } else { node_at(@level, granule - 1) + 1 }
}

proof fn Family.found_node(self, granule: Size) {
  spec node = @node_from(granule)

  require granule < @high()

  claim @first <= node <= @first + fan_out and granule <= edge(@level, node)
  claim if node == @first { granule <= @low() } else { @low() <= edge(@level, node - 1) < granule }
}

spec fn Family.allows_for(self, summary: Summary, granule: Int) -> Bool {
  bound_run(@maps, granule, @low(), @high(), summary.leading, summary.longest, summary.trailing)
}

// Whether the run from a granule on covers a whole node.
spec fn Family.covers_a_node(self, granule: Int) -> Bool {
  @node_from(granule) < @end()
    and edge(@level, @node_from(granule) + 1) <= granule + room(@maps, granule)
}

spec fn Family.lacks_only_whole(self, summary: Summary) -> Bool {
  opaque
  0 <= summary.leading <= span(@level)
    and 0 <= summary.trailing <= span(@level)
    and (every granule: Size {
      @allows_for(summary, granule)
        or (@covers_a_node(granule)
          and @node_from(granule) >= @first
          and @leading(@node_from(granule)) == span(@level)
          and summary.longest >= span(@level))
    })
}

// A run that covers no whole node is in one or two of them.
proof fn Family.joined_pairs(self, summary: Summary) {
  require @is_ready(),
    @first < @end(),
    @has_best(@end(), summary.longest),
    summary.leading == @leading(@first)
  require summary.trailing == if @end() == @first + fan_out { @trailing(@end() - 1) } else { 0 }
  claim @lacks_only_whole(summary)
  claim if summary.longest < span(@level) { summary.bounds(@maps, @low(), @high()) }

  @is_bounded(@first)
  @is_bounded(@end() - 1)
  prove every granule: Size {
    @allows_for(summary, granule)
      or (@covers_a_node(granule)
        and @node_from(granule) >= @first
        and @leading(@node_from(granule)) == span(@level)
        and summary.longest >= span(@level))
  } by {
    @joined_pair(summary, granule)
  }
}

proof fn Family.joined_pair(self, summary: Summary, start: Size) {
  spec node = @node_from(start)
  spec end = start + room(@maps, start)

  require @is_ready(), @has_best(@end(), summary.longest), summary.leading == @leading(@first)
  require summary.trailing == if @end() == @first + fan_out { @trailing(@end() - 1) } else { 0 }

  claim @allows_for(summary, start)
    or (@covers_a_node(start)
      and node >= @first
      and @leading(node) == span(@level)
      and summary.longest >= span(@level))

  if end - start >= reach.long and start < @high() and end > @low() {
    @found_node(start)
    if node > @first and start < edge(@level, node) { @meets(node - 1, start) }
    if node < @first + fan_out and end > edge(@level, node) { @meets(node, start) }
  }
}

// Whether a summary allows for every long run but those that cover a node in `all_free`. That has
// the rest of each of its runs of free nodes.
spec fn Family.lacks_only(self, summary: Summary, all_free: u64) -> Bool {
  opaque
  0 <= summary.leading <= (if has(all_free, 0) { span(@level) } else { @high() - @low() })
    and 0 <= summary.trailing <= (if has(all_free, 63) { span(@level) } else { @high() - @low() })
    and (every bit in 0..64 {
      if has(all_free, bit) { @first + bit < @end() }
    })
    and (every bit in 1..64 {
      if has(all_free, bit - 1)
          and @first + bit < @end()
          and @leading(@first + bit) == span(@level) {
        has(all_free, bit)
      }
    })
    and (every granule: Size {
      @allows_for(summary, granule)
        or (@covers_a_node(granule) and has(all_free, @node_from(granule) - @first))
    })
}

proof fn Family.has_free_run(self, summary: Summary, all_free: u64) {
  spec low = all_free.trailing_zeros()
  spec high = low + words.lowest_run(all_free)

  require @lacks_only(summary, all_free), all_free != 0

  claim low < high <= @end() - @first
  claim @first + high == @end() or @leading(@first + high) != span(@level)

  words.removed_run(all_free)
  prove has(all_free, high - 1)
}

// The lowest run of free nodes, with what's free on each side of it.
spec fn Family.run_around(self, low: Int, high: Int) -> Int {
  (if low > @first { @trailing(low - 1) } else { 0 })
    + (edge(@level, high) - edge(@level, low))
    + (if high < @end() { @leading(high) } else { 0 })
}

proof fn Family.joined_run(self, was: Summary, now: Summary, all_free: u64, run: Int) {
  spec low = @first + all_free.trailing_zeros()
  spec high = low + words.lowest_run(all_free)
  spec rest = words.past_lowest_run(all_free)

  require @is_ready(), @lacks_only(was, all_free), all_free != 0
  require run
    == (if low > @first { @trailing(low - 1) } else { 0 })
      + (high - low) * span(@level)
      + (if high < @end() { @leading(high) } else { 0 })
  require now.longest == max(was.longest, run)
  require now.leading == if low == @first { run } else { was.leading }
  require now.trailing == if high == @first + fan_out { run } else { was.trailing }

  claim @lacks_only(now, rest)

  @has_free_run(was, all_free)
  words.removed_run(all_free)
  unfold @lacks_only(was, all_free)
  are_in_order(@level, low, high)
  if low > @first {
    @is_bounded(low - 1)
    are_in_order(@level, @first, low - 1)
  }

  if high < @end() { @is_bounded(high) }

  are_in_order(@level, high, @first + fan_out)
  prove has(all_free, high - 1 - @first) and has(all_free, low - @first)
  prove every granule: Size {
    @allows_for(now, granule)
      or (@covers_a_node(granule) and has(rest, @node_from(granule) - @first))
  } by {
    prove not @allows_for(was, granule)
    prove has(all_free, @node_from(granule) - @first)
    @is_in_run(low, high, granule)
  }
}

proof fn Family.is_in_run(self, low: Int, high: Int, start: Size) {
  spec end = start + room(@maps, start)

  require @is_ready(), @first <= low <= @node_from(start) < high <= @end(), start < @high()
  require end - start >= reach.long, @covers_a_node(start)
  require high == @end() or @leading(high) != span(@level)

  claim min(end, @high()) - max(start, @low()) <= @run_around(low, high)
  claim (start > @low() or low == @first) and (end < @high() or high == @first + fan_out)

  node = @node_from(start)
  @found_node(start)
  spanned(@level, node)
  spanned(@level, high)
  are_in_order(@level, node + 1, high)
  if node > low {
    are_in_order(@level, low, node - 1)
  } else if low > @first and start < edge(@level, low) {
    @meets(low - 1, start)
  }

  if high < @first + fan_out {
    if end > edge(@level, high) { @meets(high, start) }
  }
}

proof fn Family.joined_all(self, summary: Summary) {
  require @lacks_only(summary, 0)
  claim summary.bounds(@maps, @low(), @high())
}
