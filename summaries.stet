// Keeps a summary of the longest, leading and trailing free runs under each upper node, so that a
// long request can pass over a crowded stretch without reading its bits.
//
// Only long runs count, though one may have just a few of its granules in the node. So most calls
// leave the summaries as they are. The others only mark them stale, and they're brought up to date
// before they're read.

import ./bitmap
import ./granules { occupied_word }
import ./layout { Count, Layout, Length, Level, fan_out, group_granules, span }
import ./reach
import ./words { bits_above, bits_from, remove_lowest_run }

// Lengths of free runs, in granules. A node that's all free has its span for all three.
data Summary { leading: Int = 0, longest: Int = 0, trailing: Int = 0 }

pub inline fn length_of(
  front: [u8],
  layout: Layout,
  length: Length,
  level: Level,
  node: Count,
) -> Count {
  Count(front.load_le64(layout.length_offset(length, level, node)))
}

// One of the lengths, as a u64 for each of the nodes `first..end`.
pub inline fn lengths(
  front: [u8],
  layout: Layout,
  length: Length,
  level: Level,
  first: Count,
  end: Count,
) -> [u8] {
  at = layout.length_offset(length, level, first)
  front[at..at + 8 * (end - first)]
}

// Records that the granules `start..end` have joined or left a long run. That can make the short
// run on either side of them long, or leave one short.
pub inline fn mark_stale(edit front: [u8], layout: Layout, start: Count, end: Count) {
  claim layout.wrote_only([:summaries, :misses], old front, front)

  var first: Count = max(start - reach.long, 0) / 64
  var last: Count = (min(end + reach.long, layout.granules) - 1) / 64
  for level in 1..=layout.top_level {
    invariant layout.wrote_only([:summaries, :misses], old front, front)

    first /= fan_out
    last /= fan_out
    flag = layout.stale_bit(level, first)
    proof layout.follows_bitmaps(level, first)

    // The nodes above a stale one are stale already.
    if first == last and bitmap.get(front, flag) { return }
    bitmap.fill(edit front, flag, flag + last - first + 1, true)
  }
}

pub inline fn catch_up(edit front: [u8], layout: Layout) {
  claim layout.wrote_only([:summaries, :misses], old front, front)

  if layout.top_level > 0 { refresh_family(edit front, layout, layout.top_level, 0) }
}

// The longest free run in the whole heap.
pub simd fn longest_free(edit front: [u8], layout: Layout) -> Int {
  claim layout.wrote_only([:summaries, :misses], old front, front)

  short = Int(reach.of_heap(front, layout))
  if short < reach.long { return short }
  catch_up(edit front, layout)
  summarize(front, layout, layout.top_level, 0).longest
}

// The long runs of one group, from the lowest up.
pub type LongRuns { base: Count, rest: u64, all_free: u64 }

pub inline fn LongRuns.new(front: [u8], layout: Layout, group: Count) -> LongRuns {
  base = group * fan_out
  LongRuns {
    base,
    rest: reach.at_least(front, layout, 0, base, reach.long),
    all_free: reach.at_least(front, layout, 0, base, reach.all_free),
  }
}

// Returns the start and the end of the next run that has a long stretch beginning in the group.
// It's cut off at the group's edges.
pub inline fn LongRuns.next(edit self, front: [u8], layout: Layout) -> (Size, Size)? {
  if @rest == 0 { return none }
  first = @rest.trailing_zeros()
  start = (@base + first + 1) * 64 - occupied_word(front, layout, @base + first).leading_zeros()

  stops = ~@all_free & bits_above(first)
  if stops == 0 {
    @rest = 0
    return (start, (@base + fan_out) * 64)
  }

  last = stops.trailing_zeros()
  @rest &= bits_from(last)
  (start, (@base + last) * 64 + occupied_word(front, layout, @base + last).trailing_zeros())
}

// Works out the stale summaries again, in and under the family that begins with `first`.
simd fn refresh_family(edit front: [u8], layout: Layout, level: Level, first: Count) {
  require level >= 1
  proved require level <= layout.top_level
  decreases level
  claim layout.wrote_only([:summaries, :misses], old front, front)

  proof layout.follows_bitmaps(level, first)
  flags_at = layout.stale_bit(level, first) / 8
  var stale = front.load_le64(flags_at)
  front.store_le64(flags_at, 0)
  while stale != 0 {
    invariant layout.wrote_only([:summaries, :misses], old front, front)

    node = first + stale.trailing_zeros()
    stale &= stale - 1
    if level > 1 {
      refresh_family(edit front, layout, level - 1, node * fan_out)
    }

    summary = summarize(front, layout, level - 1, node * fan_out)
    front.store_le64(layout.length_offset(:leading, level, node), u64(summary.leading))
    front.store_le64(layout.length_offset(:longest, level, node), u64(summary.longest))
    front.store_le64(layout.length_offset(:trailing, level, node), u64(summary.trailing))
  }
}

// The summary of the whole family that begins with `first`.
inline fn summarize(front: [u8], layout: Layout, level: Level, first: Count) -> Summary {
  if level == 0 {
    summarize_words(front, layout, first)
  } else {
    summarize_nodes(front, layout, level, first)
  }
}

inline fn summarize_words(front: [u8], layout: Layout, first: Count) -> Summary {
  var summary = Summary {}, runs = LongRuns(front, layout, first / fan_out)

  // This is the end of a long run that has most of its granules in the group before.
  if first > 0 and reach.of_node(front, layout, 0, first - 1) >= reach.long {
    summary.leading = occupied_word(front, layout, first).trailing_zeros()
    summary.longest = summary.leading
  }

  while runs.next(front, layout) is some((start, end)) {
    summary.longest = max(summary.longest, end - start)
    if start == first * 64 { summary.leading = end - start }
    if end == first * 64 + group_granules { summary.trailing = end - start }
  }

  summary
}

inline fn summarize_nodes(front: [u8], layout: Layout, level: Level, first: Count) -> Summary {
  size = layout.family_size(level, first)
  leading = lengths(front, layout, :leading, level, first, first + size)
  longest = lengths(front, layout, :longest, level, first, first + size)
  trailing = lengths(front, layout, :trailing, level, first, first + size)

  // A sum that overflowed would be caught once, where `best` becomes an Int.
  var best = longest.load_le64(0)
  for i in 1..size {
    joined = trailing.load_le64(8 * i - 8).saturating_add(leading.load_le64(8 * i))
    best = max(best, max(longest.load_le64(8 * i), joined))
  }

  var summary = Summary {
    leading: Int(leading.load_le64(0)),
    longest: Int(best),
    trailing: if size == fan_out { Int(trailing.load_le64(8 * (size - 1))) } else { 0 },
  }

  if summary.longest < span(level) { return summary }

  // A run can cross more than one boundary, through nodes that are all free.
  var all_free: u64 = 0
  for i in 0..size {
    all_free |= u64(leading.load_le64(8 * i) == u64(span(level))) << i
  }

  while all_free != 0 {
    low = all_free.trailing_zeros()
    high = low + remove_lowest_run(edit all_free)
    before = if low > 0 { Int(trailing.load_le64(8 * (low - 1))) } else { 0 }
    after = if high < size { Int(leading.load_le64(8 * high)) } else { 0 }
    run = before + (high - low) * span(level) + after
    summary.longest = max(summary.longest, run)
    if low == 0 { summary.leading = run }
    if high == fan_out { summary.trailing = run }
  }

  summary
}
