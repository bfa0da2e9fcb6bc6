// Keeps a summary of the free runs under each node of the tree, so that a search can pass over a
// crowded stretch without reading its bits. Granules past the region's end count as occupied.

import ./bitmap
import ./layout { Count, Layout, Length, Level, fan_out, group_granules, group_words, span }
import ./words { longest_run }

const keep: u32 = 0xffff_ffff

// A mask for each node of a family, which is 0 for the last.
const has_next_sibling: [u32; fan_out] = [keep, keep, keep, keep, keep, keep, keep, 0]

// Lengths of free runs, in granules. A node that's all free has its span for all three.
data Summary { leading: Int = 0, longest: Int = 0, trailing: Int = 0 }

pub inline fn length_of(
  front: [u8],
  layout: Layout,
  length: Length,
  level: Level,
  node: Count,
) -> Int {
  front.load_le32(layout.length_offset(length, level, node))
}

// One of the lengths, for each node of the family that begins with `first`.
pub inline fn family_lengths(
  front: [u8],
  layout: Layout,
  length: Length,
  level: Level,
  first: Count,
) -> [u32; fan_out] {
  at = layout.length_offset(length, level, first)
  bytes = front[at..at + 4 * fan_out]
  var lengths = [u32(0); fan_out]
  for i in 0..fan_out { lengths[i] = bytes.load_le32(4 * i) }
  lengths
}

// For each node of a family, its trailing length plus the next node's leading one. What comes after
// a level's last node is some other length, so that one may be too large.
pub inline fn joined_lengths(
  front: [u8],
  layout: Layout,
  level: Level,
  first: Count,
) -> [u32; fan_out] {
  var joined = family_lengths(front, layout, :trailing, level, first)
  next_leading = family_lengths(front, layout, :leading, level, first + 1)

  // No length is over 2^30, so this never wraps. A guard would keep it from being one instruction.
  for i in 0..fan_out { joined[i] = joined[i] +% next_leading[i] }
  joined
}

// Calls often come one after another in the same group, so the tree may lag behind the bits of
// one group. It has to catch up before it's read.
pub type Lag { group: Count? }

pub fn Lag.new() -> Lag { Lag { group: none } }

// Records that the occupied bits `start..end` have changed.
pub inline fn Lag.note_change(
  edit self,
  edit front: [u8],
  layout: Layout,
  start: Count,
  end: Count,
) {
  first = start / group_granules
  last = (end - 1) / group_granules
  if first < last {
    refresh(edit front, layout, first, last)
  } else if @group != first {
    @catch_up(edit front, layout)
    @group = first
  }
}

pub inline fn Lag.catch_up(edit self, edit front: [u8], layout: Layout) {
  if @group.take() is some(group) { refresh_group(edit front, layout, group) }
}

// The longest free run in the whole heap.
pub fn longest_free(front: [u8], layout: Layout) -> Int {
  level = layout.top_level
  summarize_nodes(front, layout, level, 0, layout.granules.ceil_div(span(level))).longest
}

// Works out the summaries of the groups `first_group..=last_group` again, and those above them.
simd fn refresh(edit front: [u8], layout: Layout, first_group: Count, last_group: Count) {
  var first = first_group, last = last_group
  var has_changed = false
  for group in first..=last {
    summary = summarize_group(front, group)
    has_changed |= update(edit front, layout, 0, group, summary)
  }

  for level in 1..=layout.top_level {
    if not has_changed { return }
    has_changed = false
    first /= fan_out
    last /= fan_out
    for node in first..=last {
      summary = summarize_family(front, layout, level - 1, node * fan_out)
      has_changed |= update(edit front, layout, level, node, summary)
    }
  }
}

// The same for one group. While only a node's longest run has changed, its parent's new summary
// usually follows without reading its siblings.
simd fn refresh_group(edit front: [u8], layout: Layout, group: Count) {
  var node = group, summary = summarize_group(front, group)
  for level in 0..=layout.top_level {
    before = load(front, layout, level, node)
    if not update(edit front, layout, level, node, summary) or level == layout.top_level { return }
    node /= fan_out
    parent = load(front, layout, level + 1, node)
    has_same_edges = summary.leading == before.leading and summary.trailing == before.trailing
    if has_same_edges and summary.longest >= parent.longest {
      summary = Summary { ..parent, longest: summary.longest }
    } else if has_same_edges and before.longest < parent.longest {
      return
    } else {
      summary = summarize_family(front, layout, level, node * fan_out)
    }
  }
}

inline fn load(front: [u8], layout: Layout, level: Level, node: Count) -> Summary {
  Summary {
    leading: length_of(front, layout, :leading, level, node),
    longest: length_of(front, layout, :longest, level, node),
    trailing: length_of(front, layout, :trailing, level, node),
  }
}

// Stores a node's summary, and returns whether that changed it.
inline fn update(
  edit front: [u8],
  layout: Layout,
  level: Level,
  node: Count,
  summary: Summary,
) -> Bool {
  if summary == load(front, layout, level, node) { return false }
  front.store_le32(layout.length_offset(:leading, level, node), u32(summary.leading))
  front.store_le32(layout.length_offset(:longest, level, node), u32(summary.longest))
  front.store_le32(layout.length_offset(:trailing, level, node), u32(summary.trailing))
  true
}

inline fn summarize_group(front: [u8], group: Count) -> Summary {
  var free = bitmap.load_words<group_words>(front, group * group_words)
  for i in 0..group_words { free[i] = ~free[i] }

  var summary = Summary {}
  for i in 0..group_words {
    word = bitmap.word(front, group * group_words + i)
    summary.append(
      i * 64,
      Summary { leading: word.trailing_zeros(), trailing: word.leading_zeros() },
      64,
    )
  }

  // A run that touches neither end of its word has at most 62 granules.
  summary.longest = max(summary.longest, summary.trailing)
  if summary.longest < 62 { summary.longest = max(summary.longest, longest_run(free)) }
  summary
}

inline fn summarize_family(front: [u8], layout: Layout, level: Level, first: Count) -> Summary {
  var runs = family_lengths(front, layout, :longest, level, first)
  joined = joined_lengths(front, layout, level, first)
  for i in 0..fan_out { runs[i] = max(runs[i], joined[i] & has_next_sibling[i]) }
  var longest: u32 = 0
  for i in 0..fan_out { longest = max(longest, runs[i]) }

  // That's the answer unless a node is all free, when a run can cross more than one boundary.
  if longest >= span(level) {
    return summarize_nodes(front, layout, level, first, first + fan_out)
  }

  Summary {
    leading: length_of(front, layout, :leading, level, first),
    longest,
    trailing: length_of(front, layout, :trailing, level, first + fan_out - 1),
  }
}

inline fn summarize_nodes(
  front: [u8],
  layout: Layout,
  level: Level,
  first: Count,
  end: Count,
) -> Summary {
  var summary = Summary {}
  for node in first..end {
    summary.append((node - first) * span(level), load(front, layout, level, node), span(level))
  }

  summary
}

// Extends the summary of `covered` granules by that of the `next_span` which follow them.
inline fn Summary.append(edit self, covered: Int, next: Summary, next_span: Int) {
  joined = @trailing + next.leading
  @longest = max(@longest, max(next.longest, joined))
  @leading = if @leading == covered { joined } else { @leading }
  @trailing = if next.leading == next_span { joined } else { next.trailing }
}
