// Keeps a summary of the free runs under each node of the tree, so that a search can pass over a
// crowded stretch without reading its bits. Granules past the region's end count as occupied.

import ./bitmap
import ./layout { Layout, Level, fan_out, group_granules, group_words, span }
import ./words { all_ones, longest_run }

// Lengths of free runs, in granules. A node that's all free has its span for all three.
pub data Summary { leading: Size = 0, longest: Size = 0, trailing: Size = 0 }

pub inline fn load(front: [u8], layout: Layout, level: Level, node: Size) -> Summary {
  at = layout.node_offset(level, node)
  if level == 0 {
    cell = front[at..at + 6]
    Summary { leading: cell.load_le16(0), longest: cell.load_le16(2), trailing: cell.load_le16(4) }
  } else {
    cell = front[at..at + 24]
    Summary {
      leading: Size(cell.load_le64(0)),
      longest: Size(cell.load_le64(8)),
      trailing: Size(cell.load_le64(16)),
    }
  }
}

inline fn store(edit front: [u8], layout: Layout, level: Level, node: Size, summary: Summary) {
  at = layout.node_offset(level, node)
  if level == 0 {
    front.store_le16(at, u16(summary.leading))
    front.store_le16(at + 2, u16(summary.longest))
    front.store_le16(at + 4, u16(summary.trailing))
  } else {
    front.store_le64(at, u64(summary.leading))
    front.store_le64(at + 8, u64(summary.longest))
    front.store_le64(at + 16, u64(summary.trailing))
  }
}

// Brings the tree up to date after the occupied bits `start..end` have changed.
pub fn refresh(edit front: [u8], layout: Layout, start: Size, end: Size) {
  var first = start / group_granules, last = (end - 1) / group_granules
  for level in 0..=layout.root_level {
    var has_changed = false
    for node in first..=last {
      summary = if level == 0 {
        summarize_group(front[..layout.bitmap_size], node)
      } else {
        summarize_children(front, layout, level, node)
      }

      if summary != load(front, layout, level, node) {
        store(edit front, layout, level, node, summary)
        has_changed = true
      }
    }

    if not has_changed { return }
    first /= fan_out
    last /= fan_out
  }
}

inline fn summarize_group(occupied: [u8], group: Size) -> Summary {
  var summary = Summary {}, free = [u64(0); group_words]
  for i in 0..group_words {
    index = group * group_words + i
    word = if index * 8 < occupied.size { bitmap.word(occupied, index) } else { all_ones }
    edges = Summary { leading: word.trailing_zeros(), trailing: word.leading_zeros() }
    summary.append(i * 64, edges, 64)
    free[i] = ~word
  }

  summary.longest = max(summary.longest, longest_run(free))
  summary
}

inline fn summarize_children(front: [u8], layout: Layout, level: Level, node: Size) -> Summary {
  child_span = span(level - 1)
  first = node * fan_out
  end = layout.children_end(level, node)
  var summary = Summary {}
  for child in first..end {
    summary.append((child - first) * child_span, load(front, layout, level - 1, child), child_span)
  }

  if end - first < fan_out { summary.trailing = 0 }
  summary
}

// Extends the summary of `covered` granules by that of the `next_span` which follow them.
inline fn Summary.append(edit self, covered: Int, next: Summary, next_span: Int) {
  joined = @trailing + next.leading
  @longest = max(@longest, max(next.longest, joined))
  @leading = if @leading == covered { joined } else { @leading }
  @trailing = if next.leading == next_span { joined } else { next.trailing }
}
