// Keeps a byte for each node of the tree, which leads a request for up to 64 granules straight to
// its word. A word's reach is the longest free run that begins at one of its granules, even if it
// ends in the next word, up to `long`. An upper node's reach is the greatest in its family.
//
// A family's 64 bytes are a row, which is read and written whole, as one or two vectors.

import ./bitmap
import ./layout { Count, Layout, Level, fan_out }
import ./words { longest_run }

// Runs of this many granules or more are long, and only the summaries tell them apart.
pub const long = 64

// The reach of a word that's all free.
pub const all_free = long + 1

pub type Reach = Int where 0 <= it <= all_free

type Row = [u8; fan_out]

pub inline fn of_node(front: [u8], layout: Layout, level: Level, node: Count) -> u8 {
  front[layout.reach_offset(level, node)]
}

// The greatest reach in the whole heap.
pub inline fn of_heap(front: [u8], layout: Layout) -> u8 {
  greatest(load(front, layout, layout.top_level, 0))
}

// Returns a bit for each node of the family that begins with `first`, if its reach is enough.
pub inline fn at_least(
  front: [u8],
  layout: Layout,
  level: Level,
  first: Count,
  needed: Reach,
) -> u64 {
  row = load(front, layout, level, first)
  var bits: u64 = 0
  for i in 0..fan_out {
    bits |= if row[i] >= u8(needed) { u64(1) << i } else { 0 }
  }

  bits
}

// The lowest word in which a free run of `count` granules begins.
pub inline fn first_word(front: [u8], layout: Layout, count: Reach) -> Count? {
  top = at_least(front, layout, layout.top_level, 0, count)
  if top == 0 { return none }

  var node: Count = top.trailing_zeros()
  for level in reverse 0..layout.top_level {
    first = node * fan_out
    node = first + at_least(front, layout, level, first, count).trailing_zeros()
  }

  node
}

// The reach of an occupied word, given the one after it.
pub inline fn of_word(word: u64, next: u64) -> Reach {
  at_end = word.leading_zeros()
  crossing = if at_end == 0 { 0 } else { min(at_end + next.trailing_zeros(), long) }
  max(longest_run(~word), crossing) + Int(word == 0)
}

// Works out a word's reach again, and those above it.
pub inline fn refresh_word(edit front: [u8], layout: Layout, index: Count) {
  var node = index, value = u8(count_word(front, layout, index))
  for level in 0..layout.top_level {
    value = greatest(change(edit front, layout, level, node, _ => value))
    node /= fan_out
  }

  _ = change(edit front, layout, layout.top_level, node, _ => value)
}

// Records that a word has a run of this reach. That may make a fit where a search has missed.
pub inline fn raise(edit front: [u8], layout: Layout, index: Count, value: Reach) {
  var node = index
  _ = change(edit front, layout, 0, node, before => max(before, u8(value)))
  for level in 1..=layout.top_level {
    node /= fan_out
    _ = change(edit front, layout, level, node, before => max(before, u8(value)))
    bitmap.put(edit front, layout.flag_bit(:missed, level, node), false)
  }
}

// Brings the tree up to date after all of the granules `start..end` have been freed or occupied.
pub inline fn refresh(edit front: [u8], layout: Layout, start: Count, end: Count, is_free: Bool) {
  var first: Count = max(start / 64 - 1, 0), last: Count = (end - 1) / 64
  front[start / 64..last].fill(if is_free { all_free } else { 0 })
  for index in [first, start / 64, last] { front[index] = u8(count_word(front, layout, index)) }

  for level in 1..=layout.top_level {
    first /= fan_out
    last /= fan_out
    for node in first..=last {
      value = greatest(load(front, layout, level - 1, node * fan_out))
      front[layout.reach_offset(level, node)] = value
      if is_free {
        bitmap.put(edit front, layout.flag_bit(:missed, level, node), false)
      }
    }
  }
}

inline fn count_word(front: [u8], layout: Layout, index: Count) -> Reach {
  of_word(layout.occupied_word(front, index), layout.occupied_word(front, index + 1))
}

inline fn load(front: [u8], layout: Layout, level: Level, first: Count) -> Row {
  at = layout.reach_offset(level, first)
  bytes = front[at..at + fan_out]
  var row = [u8(0); fan_out]
  for i in 0..fan_out { row[i] = bytes[i] }
  row
}

// Changes one node's reach, and returns its family's row. Storing just that byte would stall the
// next read of the row.
inline fn change(
  edit front: [u8],
  layout: Layout,
  level: Level,
  node: Count,
  changed: fn(u8) -> u8,
) -> Row {
  first = node & ~(fan_out - 1)
  var row = load(front, layout, level, first)
  lane = u8(node % fan_out)
  for i in 0..fan_out {
    row[i] = if u8(i) == lane { changed(row[i]) } else { row[i] }
  }

  at = layout.reach_offset(level, first)
  edit bytes = front[at..at + fan_out]
  for i in 0..fan_out { bytes[i] = row[i] }
  row
}

inline fn greatest(row: Row) -> u8 {
  var value: u8 = 0
  for i in 0..fan_out { value = max(value, row[i]) }
  value
}
