// Keeps a summary of the longest, leading and trailing free runs under each upper node, so that a
// long request can pass over a crowded stretch without reading its bits.
//
// Only long runs count, though one may have just a few of its granules in the node. So most calls
// leave the summaries as they are. The others only set their stale flags, and they're brought up to
// date before they're read.

part proofs/groups, proofs/families, proofs/summaries

import ./granules { occupied_word }
import ./layout {
  Count, Layout, Length, Level, are_in_order, divides_at, edge, fan_out, group_granules, node_at,
  nodes_in, span, spanned,
}
import ./long_runs { LongRuns }
import ./meaning { is_occupied, occupied_bits }
import ./reach
import ./runs as free_runs { room }
import ./stale_flags {
  has_cleared, has_marked, has_sound_flags, has_sound_flags_below, has_taken, is_pending, is_stale,
}
import ./words { has, remove_lowest_run, word_at }

// Lengths of free runs, in granules. A node that's all free has its span for all three.
data Summary { leading: Int = 0, longest: Int = 0, trailing: Int = 0 }

pub inline fn length_of(
  front: [u8],
  layout: Layout,
  length: Length,
  level: Level,
  node: Count,
) -> Count {
  claim if front.size == layout.front_size and layout.has_upper_node(level, node) {
    result == run_length_at(layout, layout.lengths(front), length, level, node)
  }

  Count(front.load_le64(layout.length_offset(length, level, node)))
}

// One of the lengths, as a u64 for each of the nodes `first..end`.
pub inline fn lengths(
  front: [u8],
  layout: Layout,
  length: Length,
  level: Level,
  first: Count,
  end: Count,
) -> [u8] {
  claim if front.size == layout.front_size and layout.has_upper_node(level, end - 1) {
    every node in first..end {
      run_length_at(layout, layout.lengths(front), length, level, node)
        == result.load_le64(8 * (node - first))
    }
  }

  proof if layout.has_upper_node(level, end - 1) { layout.places_node(level, end - 1) }
  at = layout.length_offset(length, level, first)
  front[at..at + 8 * (end - first)]
}

pub inline fn catch_up(edit front: [u8], layout: Layout) {
  proved require reach.hides_no_run(layout, front), hide_no_long_run(layout, front)
  claim layout.wrote_only([:stale_flags, :summaries], old front, front)
    and hide_no_long_run(layout, front)
  claim are_all_right(layout, layout.bitmaps(front), layout.lengths(front))

  if layout.top_level > 0 { refresh_family(edit front, layout, layout.top_level, 0) }
  proof caught_up(layout, front)
}

// The longest free run in the whole heap.
pub simd fn longest_free(edit front: [u8], layout: Layout) -> Int {
  proved require reach.hides_no_run(layout, front), hide_no_long_run(layout, front)
  claim layout.wrote_only([:stale_flags, :summaries], old front, front)
    and hide_no_long_run(layout, front)

  short = Int(reach.of_heap(front, layout))
  if short < reach.long { return short }
  catch_up(edit front, layout)
  summarize(front, layout, layout.top_level, 0).longest
}

// Works out the stale summaries again, in and under the family that begins with `first`.
simd fn refresh_family(edit front: [u8], layout: Layout, level: Level, first: Count) {
  require level >= 1
  proved require reach.hides_no_run(layout, front), layout.has_family(level, first)
  proved require has_sound_flags_below(layout, layout.stale(front), level, first, 0)
  proved require are_right_below(
    layout,
    layout.bitmaps(front),
    layout.stale(front),
    layout.lengths(front),
    level,
    first,
    0,
  )
  decreases level
  claim layout.wrote_only([:stale_flags, :summaries], old front, front)
  claim has_sound_flags_below(layout, layout.stale(front), level, first, 0)
  claim has_cleared(layout, layout.stale(old front), layout.stale(front), level, first)
  claim are_right_below(
    layout,
    layout.bitmaps(front),
    layout.stale(front),
    layout.lengths(front),
    level,
    first,
    0,
  )
  claim are_same_above(layout, layout.lengths(old front), layout.lengths(front), level)

  var stale = stale_flags.take_family(edit front, layout, level, first)
  proof took_summaries(
    layout,
    layout.bitmaps(front),
    layout.stale(old front),
    layout.stale(front),
    layout.lengths(front),
    level,
    first,
    stale,
  )
  while stale != 0 {
    invariant layout.wrote_only([:stale_flags, :summaries], old front, front)

    // The nodes that are left in `stale` still count as stale, though their flags are clear.
    invariant has_sound_flags_below(layout, layout.stale(front), level, first, stale)

    // The summaries of all the others are right. The prover is slow to guess this.
    invariant are_right_below(
      layout,
      layout.bitmaps(front),
      layout.stale(front),
      layout.lengths(front),
      level,
      first,
      stale,
    )
    invariant has_cleared(layout, layout.stale(old front), layout.stale(front), level, first)
    invariant are_same_above(layout, layout.lengths(old front), layout.lengths(front), level)

    spec (was, pending) = (front, stale)
    node = first + stale.trailing_zeros()
    proof {
      stale_flags.took_node(layout, layout.stale(front), level, first, stale)
      took_summary(
        layout,
        layout.bitmaps(front),
        layout.stale(front),
        layout.lengths(front),
        level,
        first,
        stale,
      )
      layout.has_parents(level - 1)
    }

    stale &= stale - 1
    if level > 1 {
      refresh_family(edit front, layout, level - 1, node * fan_out)
    }

    proof stale_flags.refreshed_children(
      layout,
      layout.stale(old front),
      layout.stale(was),
      layout.stale(front),
      level,
      first,
      pending,
    )
    spec refreshed = front
    proof has_right_children(layout, front, level, node)
    summary = summarize(front, layout, level - 1, node * fan_out)
    store(edit front, layout, level, node, summary)
    proof refreshed_node(layout, was, refreshed, front, level, first, pending, summary)
  }
}

inline fn store(edit front: [u8], layout: Layout, level: Level, node: Count, summary: Summary) {
  proved require front.size == layout.front_size, layout.has_upper_node(level, node)
  claim layout.wrote_only([:summaries], old front, front)
  claim has_stored(layout, layout.lengths(old front), layout.lengths(front), level, node, summary)

  proof layout.places_node(level, node)
  front.store_le64(layout.length_offset(:leading, level, node), u64(summary.leading))
  front.store_le64(layout.length_offset(:longest, level, node), u64(summary.longest))
  front.store_le64(layout.length_offset(:trailing, level, node), u64(summary.trailing))
  proof stored(layout, old front, front, level, node, summary)
}

// The summary of the whole family that begins with `first`.
inline fn summarize(front: [u8], layout: Layout, level: Level, first: Count) -> Summary {
  proved require reach.hides_no_run(layout, front), layout.has_family(level, first)
  proved require is_right_family(layout, layout.bitmaps(front), layout.lengths(front), level, first)
  claim result.bounds(layout.bitmaps(front), edge(level, first), edge(level, first + fan_out))

  if level == 0 {
    summarize_words(front, layout, first)
  } else {
    summarize_nodes(front, layout, level, first)
  }
}

inline fn summarize_words(front: [u8], layout: Layout, first: Count) -> Summary {
  spec maps = layout.bitmaps(front)
  proved require reach.hides_no_run(layout, front), layout.has_family(0, first)
  claim result.bounds(maps, first * 64, first * 64 + group_granules)

  var summary = Summary {}, runs = LongRuns(front, layout, first / fan_out)

  // This is the end of a long run that has most of its granules in the group before.
  if first > 0 and reach.of_node(front, layout, 0, first - 1) >= reach.long {
    summary.leading = occupied_word(front, layout, first).trailing_zeros()
    summary.longest = summary.leading
  }

  proof began_group(layout, front, runs, summary)
  spec var seen = runs
  while runs.next(front, layout) is some((start, end)) {
    invariant seen == runs and runs.base == first and runs.are_of(layout, maps, first / fan_out)

    // The summary allows for each run that has been passed.
    invariant bounds_passed(summary, maps, runs)

    summary.longest = max(summary.longest, end - start)
    if start == first * 64 { summary.leading = end - start }
    if end == first * 64 + group_granules { summary.trailing = end - start }
    spec seen = runs
  }

  proof ended_group(maps, seen, summary)
  summary
}

inline fn summarize_nodes(front: [u8], layout: Layout, level: Level, first: Count) -> Summary {
  proved require reach.hides_no_run(layout, front), layout.has_family(level, first), level >= 1
  proved require is_right_family(layout, layout.bitmaps(front), layout.lengths(front), level, first)
  claim result.bounds(layout.bitmaps(front), edge(level, first), edge(level, first + fan_out))

  spec family = family_of(layout, front, level, first)
  proof opened(layout, front, level, first)
  size = layout.family_size(level, first)
  leading = lengths(front, layout, :leading, level, first, first + size)
  longest = lengths(front, layout, :longest, level, first, first + size)
  trailing = lengths(front, layout, :trailing, level, first, first + size)

  // A sum that overflowed would be caught once, where `best` becomes an Int.
  var best = longest.load_le64(0)
  for i in 1..size {
    invariant family.has_best(first + i, best)

    proof family.is_bounded(first + i)
    joined = trailing.load_le64(8 * i - 8).saturating_add(leading.load_le64(8 * i))
    best = max(best, max(longest.load_le64(8 * i), joined))
  }

  var summary = Summary {
    leading: Int(leading.load_le64(0)),
    longest: Int(best),
    trailing: if size == fan_out { Int(trailing.load_le64(8 * (size - 1))) } else { 0 },
  }

  proof family.joined_pairs(summary)
  if summary.longest < span(level) { return summary }

  // A run can cross more than one boundary, through nodes that are all free.
  var all_free: u64 = 0
  for i in 0..size {
    invariant family.marks_free(all_free, i)

    proof words.shifted_in(all_free, i, leading.load_le64(8 * i) == u64(span(level)))
    all_free |= u64(leading.load_le64(8 * i) == u64(span(level))) << i
  }

  while all_free != 0 {
    invariant family.lacks_only(summary, all_free)

    spec (was, pending) = (summary, all_free)
    proof family.has_free_run(summary, all_free)
    low = all_free.trailing_zeros()
    high = low + remove_lowest_run(edit all_free)
    before = if low > 0 { Int(trailing.load_le64(8 * (low - 1))) } else { 0 }
    after = if high < size { Int(leading.load_le64(8 * high)) } else { 0 }
    run = before + (high - low) * span(level) + after
    summary.longest = max(summary.longest, run)
    if low == 0 { summary.leading = run }
    if high == fan_out { summary.trailing = run }
    proof family.joined_run(was, summary, pending, run)
  }

  proof family.joined_all(summary)
  summary
}

// The claims on the summaries are written in terms of these definitions, which are never compiled.

// The length of one of a node's free runs, as its summary has it.
pub spec fn run_length_at(
  layout: Layout,
  table: [u8],
  length: Length,
  level: Int,
  node: Int,
) -> Int {
  opaque

  claim result >= 0

  if layout.has_upper_node(level, node) {
    table.le64(layout.length_place(length, level, node)) else 0
  } else {
    0
  }
}

// Whether each summary that isn't stale is right, and the flags lead to those that are.
pub spec fn hide_no_long_run(layout: Layout, front: [u8]) -> Bool {
  has_sound_flags(layout, layout.stale(front))
    and are_right_below(
      layout,
      layout.bitmaps(front),
      layout.stale(front),
      layout.lengths(front),
      layout.top_level,
      0,
      0,
    )
}

pub spec fn are_all_right(layout: Layout, maps: [u8], table: [u8]) -> Bool {
  opaque
  every level: Level, node: Count {
    if layout.has_upper_node(level, node) { is_right(layout, maps, table, level, node) }
  }
}

// Whether a node's summary understates none of its long runs.
pub spec fn is_right(layout: Layout, maps: [u8], table: [u8], level: Int, node: Int) -> Bool {
  are_bounds(
    maps,
    edge(level, node),
    edge(level, node + 1),
    run_length_at(layout, table, :leading, level, node),
    run_length_at(layout, table, :longest, level, node),
    run_length_at(layout, table, :trailing, level, node),
  )
}

// The same, for a summary of the granules `low..high`.
spec fn Summary.bounds(self, maps: [u8], low: Int, high: Int) -> Bool {
  are_bounds(maps, low, high, @leading, @longest, @trailing)
}

pub spec fn are_bounds(
  maps: [u8],
  low: Int,
  high: Int,
  leading: Int,
  longest: Int,
  trailing: Int,
) -> Bool {
  opaque
  0 <= leading <= high - low
    and 0 <= trailing <= high - low
    and (every granule: Size {
      bound_run(maps, granule, low, high, leading, longest, trailing)
    })
}

// Whether they allow for the run from one granule on, if it's long and any of it is in `low..high`.
pub spec fn bound_run(
  maps: [u8],
  start: Int,
  low: Int,
  high: Int,
  leading: Int,
  longest: Int,
  trailing: Int,
) -> Bool {
  end = start + room(maps, start)
  inside = min(end, high) - max(start, low)
  end - start < reach.long
    or inside <= 0
    or (inside <= longest
      and (start > low or inside <= leading)
      and (end < high or inside <= trailing))
}
