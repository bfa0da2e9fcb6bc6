// Keeps a byte for each node of the tree, which leads a request for up to 64 granules straight to
// its word. A word's reach is the longest free run that begins at one of its granules, even if it
// ends in the next word, up to `long`. An upper node's reach is the greatest in its family.
//
// A family's 64 bytes are a row, which is read and written whole, as one or two vectors.

import ./layout { Count, Layout, Level, fan_out, locate }
import ./misses
import ./words { longest_run }

// Runs of this many granules or more are long, and only the summaries tell them apart.
pub const long = 64

// The reach of a word that's all free.
pub const all_free = long + 1

pub type Reach = Int where 0 <= it <= all_free

type Row = [u8; fan_out]

pub inline fn of_node(front: [u8], layout: Layout, level: Level, node: Count) -> u8 {
  front[layout.reach_offset(level, node)]
}

// The greatest reach in the whole heap.
pub inline fn of_heap(front: [u8], layout: Layout) -> u8 {
  greatest(load(front, layout, layout.top_level, 0))
}

// Returns a bit for each node of the family that begins with `first`, if its reach is enough.
pub inline fn at_least(
  front: [u8],
  layout: Layout,
  level: Level,
  first: Count,
  needed: Reach,
) -> u64 {
  lanes_at_least(load(front, layout, level, first), needed)
}

inline fn lanes_at_least(row: Row, needed: Reach) -> u64 {
  var bits: u64 = 0
  for i in 0..fan_out {
    bits |= if row[i] >= u8(needed) { u64(1) << i } else { 0 }
  }

  bits
}

// The way down a tree of this many levels to one word, with the rows that it goes through.
pub type TreePath<levels> { pub readonly word: Count, rows: [Row; levels] }

// Leads to the lowest word in which a free run of `count` granules begins.
pub inline fn first_path<levels>(front: [u8], layout: Layout, count: Reach) -> TreePath<levels>? {
  var rows = [[u8(0); fan_out]; levels], node: Count = 0
  for level in reverse 0..levels {
    if node * fan_out >= layout.words { panic("the tree leads past the last word") }
    rows[level] = load(front, layout, level, node * fan_out)
    enough = lanes_at_least(rows[level], count)
    if level == levels - 1 and enough == 0 { return none }
    node = node * fan_out + enough.trailing_zeros()
  }

  TreePath { word: node, rows }
}

// Gives the word after the path's a new reach, which `set` then stores. It's in the same family.
pub inline fn TreePath.set_next(edit self, value: Reach) {
  @rows[0] = with_lane(@rows[0], @word + 1, _ => u8(value))
}

// Does what `set` does, for the path's word, with no row read again.
pub inline fn TreePath.set(self, edit front: [u8], layout: Layout, value: Reach) {
  require @word < layout.words, front.size == layout.front_size
  proved require levels == layout.top_level + 1
  claim layout.wrote_only([:reaches], old front, front)

  var reach = u8(value)
  for level in 0..levels {
    invariant layout.wrote_only([:reaches], old front, front)

    node = @word >> (6 * level)
    proof {
      layout.has_ancestor(level, 64 * @word)
      locate(level, 64 * @word)
    }

    store_family(edit front, layout, level, node, with_lane(@rows[level], node, _ => reach))
    reach = max(reach, greatest(with_lane(@rows[level], node, _ => 0)))
  }
}

// The reach of an occupied word, given the one after it.
pub inline fn of_word(word: u64, next: u64) -> Reach {
  at_end = word.leading_zeros()
  crossing = if at_end == 0 { 0 } else { min(at_end + next.trailing_zeros(), long) }
  max(longest_run(~word), crossing) + Int(word == 0)
}

// Gives a word a new reach, and works out those above it.
pub inline fn set(edit front: [u8], layout: Layout, index: Count, value: Reach) {
  proved require index < layout.words
  claim layout.wrote_only([:reaches], old front, front)

  var node = index, reach = u8(value)
  for level in 0..layout.top_level {
    invariant layout.has_node(level, node)
    invariant layout.wrote_only([:reaches], old front, front)

    proof layout.has_parents(level)

    // This doesn't wait for the new reach, so every level's can be found at once.
    others = greatest(with_lane(load_family(front, layout, level, node), node, _ => 0))
    change(edit front, layout, level, node, _ => reach)
    reach = max(reach, others)
    node /= fan_out
  }

  change(edit front, layout, layout.top_level, node, _ => reach)
}

// Records that a word has a run of this reach. That may make a fit where a search has missed.
pub inline fn raise(edit front: [u8], layout: Layout, top: Level, index: Count, value: Reach) {
  proved require index < layout.words, top == layout.top_level
  claim layout.wrote_only([:reaches, :misses], old front, front)

  raise_word(edit front, layout, index, value)
  var node = index
  for level in 1..=top {
    invariant layout.has_node(level - 1, node)
    invariant layout.wrote_only([:reaches, :misses], old front, front)

    proof layout.has_parents(level - 1)
    node /= fan_out
    change(edit front, layout, level, node, before => max(before, u8(value)))
    misses.forget(edit front, layout, level, node)
  }
}

// The same, but it leaves the upper nodes to a `raise` of a sibling by at least as much.
pub inline fn raise_word(edit front: [u8], layout: Layout, index: Count, value: Reach) {
  proved require index < layout.words
  claim layout.wrote_only([:reaches], old front, front)

  change(edit front, layout, 0, index, before => max(before, u8(value)))
}

// Gives the words `first..end` one reach, and works out those above them.
pub inline fn fill(edit front: [u8], layout: Layout, first: Count, end: Count, value: Reach) {
  require first < end
  proved require end <= layout.words
  claim layout.wrote_only([:reaches, :misses], old front, front)

  proof layout.places_lane(0, end - 1)
  front[first..end].fill(u8(value))
  var low = first, high: Count = end - 1
  for level in 1..=layout.top_level {
    invariant layout.has_node(level - 1, high)
    invariant layout.wrote_only([:reaches, :misses], old front, front)

    proof layout.has_parents(level - 1)
    low /= fan_out
    high /= fan_out
    for node in low..=high {
      invariant layout.wrote_only([:reaches, :misses], old front, front)

      proof layout.places_lane(level, node)
      reach = greatest(load(front, layout, level - 1, node * fan_out))
      front[layout.reach_offset(level, node)] = reach
      if value > 0 { misses.forget(edit front, layout, level, node) }
    }
  }
}

inline fn load_family(front: [u8], layout: Layout, level: Level, node: Count) -> Row {
  load(front, layout, level, node & ~(fan_out - 1))
}

inline fn load(front: [u8], layout: Layout, level: Level, first: Count) -> Row {
  at = layout.reach_offset(level, first)
  bytes = front[at..at + fan_out]
  var row = [u8(0); fan_out]
  for i in 0..fan_out { row[i] = bytes[i] }
  row
}

// Changes one node's reach. Storing just that byte would stall the next read of its row.
inline fn change(
  edit front: [u8],
  layout: Layout,
  level: Level,
  node: Count,
  changed: fn(u8) -> u8,
) {
  row = with_lane(load_family(front, layout, level, node), node, changed)
  store_family(edit front, layout, level, node, row)
}

inline fn store_family(edit front: [u8], layout: Layout, level: Level, node: Count, row: Row) {
  proved require layout.has_node(level, node)
  claim layout.wrote_only([:reaches], old front, front)

  proof layout.places_lane(level, node)
  at = layout.reach_offset(level, node & ~(fan_out - 1))
  edit bytes = front[at..at + fan_out]
  for i in 0..fan_out { bytes[i] = row[i] }
}

inline fn with_lane(row: Row, node: Count, changed: fn(u8) -> u8) -> Row {
  lane = u8(node % fan_out)
  var result = [u8(0); fan_out]
  for i in 0..fan_out {
    result[i] = if u8(i) == lane { changed(row[i]) } else { row[i] }
  }

  result
}

inline fn greatest(row: Row) -> u8 {
  var value: u8 = 0
  for i in 0..fan_out { value = max(value, row[i]) }
  value
}
