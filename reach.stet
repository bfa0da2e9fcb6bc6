// Keeps a byte for each node of the tree, which leads a request for up to 64 granules straight to
// its word. A word's reach is the longest free run that begins at one of its granules, even if it
// ends in the next word, up to `long`. An upper node's reach is the greatest in its family.
//
// A family's 64 bytes are a row, which is read and written whole, as one or two vectors.

part proofs/reach, proofs/covers

import ./layout {
  Count, Layout, Level, are_in_parents, are_in_words, are_within, fan_out, group_granules, locate,
  node_at,
}
import ./meaning { is_occupied, occupied_bits }
import ./misses
import ./runs { has_new_room_in, has_no_new_room, room }
import ./words { has, longest_run }

// Runs of this many granules or more are long, and only the summaries tell them apart.
pub const long = 64

// The reach of a word that's all free.
pub const all_free = long + 1

pub type Reach = Int where 0 <= it <= all_free

pub type Row = [u8; fan_out]

pub inline fn of_node(front: [u8], layout: Layout, level: Level, node: Count) -> u8 {
  claim if front.size == layout.front_size and layout.has_lane(level, node) {
    result == reach_at(layout, layout.reaches(front), level, node)
  }

  front[layout.reach_offset(level, node)]
}

// The greatest reach in the whole heap.
pub inline fn of_heap(front: [u8], layout: Layout) -> u8 {
  greatest(load(front, layout, layout.top_level, 0))
}

// Returns a bit for each node of the family that begins with `first`, if its reach is enough.
pub inline fn at_least(
  front: [u8],
  layout: Layout,
  level: Level,
  first: Count,
  needed: Reach,
) -> u64 {
  claim if front.size == layout.front_size and layout.has_family(level, first) {
    every node in first..first + fan_out {
      has(result, node - first) == (reach_at(layout, layout.reaches(front), level, node) >= needed)
    }
  }

  lanes_at_least(load(front, layout, level, first), needed)
}

inline fn lanes_at_least(row: Row, needed: Reach) -> u64 {
  claim every i in 0..fan_out { has(result, i) == (row[i] >= needed) }

  var bits: u64 = 0
  for i in 0..fan_out {
    bits |= if row[i] >= u8(needed) { u64(1) << i } else { 0 }
  }

  bits
}

// The way down a tree of this many levels to one word, with the rows that it goes through.
pub type TreePath<levels> { pub readonly word: Count, rows: [Row; levels] }

// Leads to the lowest word in which a free run of `count` granules begins.
pub inline fn first_path<levels>(front: [u8], layout: Layout, count: Reach) -> TreePath<levels>? {
  spec reaches = layout.reaches(front)
  proved require front.size == layout.front_size, levels == layout.top_level + 1
  proved require count >= 1, is_ordered(layout, reaches)
  claim if result is some(path) {
    path.word < layout.words
      and path.is_from(layout, reaches)
      and is_row(layout, reaches, 0, path.word, path.word_row())
      and has_clear_padding(layout, 0, path.word, path.word_row())
      and (every word in 0..path.word { reach_at(layout, reaches, 0, word) < count })
  } else {
    every word: Count { reach_at(layout, reaches, 0, word) < count }
  }

  var rows = [[u8(0); fan_out]; levels], node: Count = 0
  for level in reverse 0..levels {
    invariant if level == levels { node == 0 } else { layout.has_node(level, node) }

    // No node to the left of the path has enough reach.
    invariant every lower in 0..node { reach_at(layout, reaches, level, lower) < count }
    invariant are_rows_above(rows, layout, reaches, level, node)

    if node * fan_out >= layout.words { panic("the tree leads past the last word") }
    proof if level < layout.top_level { layout.has_parents(level) }

    rows[level] = load(front, layout, level, node * fan_out)
    enough = lanes_at_least(rows[level], count)
    proof went_down(layout, reaches, level, node, rows[level], enough, count)
    if enough == 0 {
      if level == levels - 1 { return none }
      panic("a node has more reach than its family")
    }

    node = node * fan_out + enough.trailing_zeros()
  }

  proof is_padded(layout, reaches, node, rows[0])
  TreePath { word: node, rows }
}

// Gives the word after the path's a new reach, which `set` then stores. It's in the same family.
pub inline fn TreePath.set_next(edit self, value: Reach) {
  proved require (@word + 1) % fan_out != 0
  claim @word == old @word and (every level in 1..levels { @rows[level] == (old @rows)[level] })
  claim every lane in 0..fan_out {
    @word_row()[lane]
      == if lane == @word % fan_out + 1 { value } else { (old self).word_row()[lane] }
  }

  @rows[0] = with_lane(@rows[0], @word + 1, _ => u8(value))
}

// Does what `set` does, for the path's word, with no row read again.
pub inline fn TreePath.set(self, edit front: [u8], layout: Layout, value: Reach) {
  require @word < layout.words, front.size == layout.front_size
  spec before = layout.reaches(old front)
  proved require levels == layout.top_level + 1,
    is_ordered(layout, before),
    @is_from(layout, before)
  proved require has_clear_padding(layout, 0, @word, @word_row())
  claim layout.wrote_only([:reaches], old front, front)
    and is_ordered(layout, layout.reaches(front))
  claim has_word_row(layout, before, layout.reaches(front), @word, @word_row(), value)

  var reach = u8(value)
  for level in 0..levels {
    invariant awaits(layout, layout.reaches(front), level, @word >> (6 * level), reach)
    invariant are_same_from(layout, before, layout.reaches(front), level)
    invariant if level == 0 {
      reach == value
    } else {
      has_word_row(layout, before, layout.reaches(front), @word, @word_row(), value)
    }

    node = @word >> (6 * level)
    spec (was, pending) = (layout.reaches(front), reach)
    proof {
      layout.has_ancestor(level, 64 * @word)
      locate(level, 64 * @word)
      prove level == 0 or is_row(layout, before, level, node, @rows[level])
    }

    store_family(edit front, layout, level, node, with_lane(@rows[level], node, _ => reach))
    reach = max(reach, greatest(with_lane(@rows[level], node, _ => 0)))
    proof went_up(layout, was, layout.reaches(front), level, node, @rows[level], pending, reach)
  }

  proof is_all_ordered(
    layout,
    layout.reaches(front),
    @word >> (6 * levels),
    @word >> (6 * levels),
    reach,
  )
}

// The reach of an occupied word, given the one after it.
pub inline fn of_word(word: u64, next: u64) -> Reach {
  claim is_enough(word, next, result)

  at_end = word.leading_zeros()
  crossing = if at_end == 0 { 0 } else { min(at_end + next.trailing_zeros(), long) }
  max(longest_run(~word), crossing) + Int(word == 0)
}

// Gives a word a new reach, and works out those above it.
pub inline fn set(edit front: [u8], layout: Layout, index: Count, value: Reach) {
  spec before = layout.reaches(old front)
  proved require front.size == layout.front_size, index < layout.words, is_ordered(layout, before)
  claim layout.wrote_only([:reaches], old front, front)
    and is_ordered(layout, layout.reaches(front))
  claim has_words(layout, before, layout.reaches(front), index, index + 1, value)

  var node = index, reach = u8(value)
  for level in 0..layout.top_level {
    invariant layout.wrote_only([:reaches], old front, front)
    invariant awaits(layout, layout.reaches(front), level, node, reach)
    invariant if level == 0 {
      node == index and reach == value and layout.reaches(front) == before
    } else {
      has_words(layout, before, layout.reaches(front), index, index + 1, value)
    }

    spec was = layout.reaches(front)
    proof layout.has_parents(level)

    // This doesn't wait for the new reach, so every level's can be found at once.
    row = load_family(front, layout, level, node)
    others = greatest(with_lane(row, node, _ => 0))
    change(edit front, layout, level, node, _ => reach)
    proof went_up(layout, was, layout.reaches(front), level, node, row, reach, max(reach, others))
    reach = max(reach, others)
    node /= fan_out
  }

  spec was = layout.reaches(front)
  change(edit front, layout, layout.top_level, node, _ => reach)
  proof changed_top(layout, was, layout.reaches(front), node, reach)
}

// Records that a word has a run of this reach. That may make a fit where a search has missed.
pub inline fn raise(edit front: [u8], layout: Layout, top: Level, index: Count, value: Reach) {
  spec before = layout.reaches(old front)
  spec raised = max(reach_at(layout, before, 0, index), value)
  spec start = index / fan_out * group_granules
  spec end = start + group_granules
  proved require front.size == layout.front_size, index < layout.words, top == layout.top_level
  proved require lacks(layout, before, 1, index / fan_out, value)
  claim layout.wrote_only([:reaches, :misses], old front, front)
    and is_ordered(layout, layout.reaches(front))
  claim has_words(layout, before, layout.reaches(front), index, index + 1, raised)
  claim misses.has_only_forgotten(layout, old front, front)
  claim misses.are_forgotten(layout, front, start, end, top)

  raise_word(edit front, layout, index, value)

  var node = index
  for level in 1..=top {
    invariant lacks(layout, layout.reaches(front), level, node / fan_out, value)
    invariant has_words(layout, before, layout.reaches(front), index, index + 1, raised)
    invariant misses.are_forgotten(layout, front, start, end, level - 1)
    invariant are_within(start, end, level, node / fan_out, node / fan_out)

    spec was = front
    proof layout.has_parents(level - 1)
    node /= fan_out
    change(edit front, layout, level, node, held => max(held, u8(value)))
    proof raised_node(layout, layout.reaches(was), layout.reaches(front), level, node, value)
    misses.forget(edit front, layout, level, node)
    proof {
      misses.forgot_level(layout, was, front, start, end, level, node, node)
      if level < top { are_in_parents(start, end, level + 1, node, node) }
    }
  }

  proof is_all_ordered(layout, layout.reaches(front), node / fan_out, node / fan_out, value)
}

// The same, but it leaves the upper nodes to a `raise` of a sibling by at least as much.
pub inline fn raise_word(edit front: [u8], layout: Layout, index: Count, value: Reach) {
  spec before = layout.reaches(old front)
  spec raised = max(reach_at(layout, before, 0, index), value)
  proved require front.size == layout.front_size, index < layout.words
  proved require lacks(layout, before, 1, index / fan_out, value)
  claim layout.wrote_only([:reaches], old front, front)
  claim lacks(layout, layout.reaches(front), 1, index / fan_out, value)
  claim has_words(layout, before, layout.reaches(front), index, index + 1, raised)

  change(edit front, layout, 0, index, held => max(held, u8(value)))
}

// Gives the words `first..end` one reach, and works out those above them.
pub inline fn fill(edit front: [u8], layout: Layout, first: Count, end: Count, value: Reach) {
  require first < end
  spec before = layout.reaches(old front)
  proved require front.size == layout.front_size, end <= layout.words, is_ordered(layout, before)
  claim layout.wrote_only([:reaches, :misses], old front, front)
    and is_ordered(layout, layout.reaches(front))
  claim has_words(layout, before, layout.reaches(front), first, end, value)
  claim misses.has_only_forgotten(layout, old front, front)
  claim if value > 0 {
    misses.are_forgotten(layout, front, 64 * first, 64 * end, layout.top_level)
  }

  proof layout.places_lane(0, end - 1)
  front[first..end].fill(u8(value))
  proof filled_words(layout, before, layout.reaches(front), first, end, value)
  proof {
    are_in_words(64 * first, 64 * end, first, end - 1)
    misses.forgot_words(layout, front, 64 * first, 64 * end)
  }

  var low = first, high: Count = end - 1
  for level in 1..=layout.top_level {
    invariant layout.has_node(level - 1, high) and low <= high
    invariant layout.wrote_only([:reaches, :misses], old front, front)
    invariant is_ordered_but(
      layout,
      layout.reaches(front),
      level,
      low / fan_out,
      high / fan_out,
      255,
    )
    invariant has_words(layout, before, layout.reaches(front), first, end, value)
    invariant misses.has_only_forgotten(layout, old front, front)
    invariant are_within(64 * first, 64 * end, level - 1, low, high)
    invariant if value > 0 {
      misses.are_forgotten(layout, front, 64 * first, 64 * end, level - 1)
    }

    spec below = front
    spec was = layout.reaches(front)
    proof {
      layout.has_parents(level - 1)
      are_in_parents(64 * first, 64 * end, level, low, high)
    }

    low /= fan_out
    high /= fan_out
    for node in low..=high {
      invariant layout.wrote_only([:reaches, :misses], old front, front)
      invariant has_rebuilt(layout, was, layout.reaches(front), level, low, node)
      invariant misses.has_only_forgotten(layout, below, front)
      invariant if value > 0 {
        every done in low..node {
          misses.flags_of(layout, layout.missed(front), level, done) == 0
        }
      }

      spec partly = layout.reaches(front)
      proof layout.places_lane(level, node)
      row = load(front, layout, level - 1, node * fan_out)
      front[layout.reach_offset(level, node)] = greatest(row)
      proof rebuilt_node(
        layout,
        was,
        partly,
        layout.reaches(front),
        level,
        low,
        node,
        row,
        greatest(row),
      )
      if value > 0 { misses.forget(edit front, layout, level, node) }
    }

    proof rebuilt_level(layout, was, layout.reaches(front), level, low, high)
    proof if value > 0 {
      misses.forgot_level(layout, below, front, 64 * first, 64 * end, level, low, high)
    }
  }

  proof is_all_ordered(layout, layout.reaches(front), low / fan_out, high / fan_out, 255)
}

inline fn load_family(front: [u8], layout: Layout, level: Level, node: Count) -> Row {
  proved require front.size == layout.front_size, layout.has_node(level, node)
  claim is_row(layout, layout.reaches(front), level, node, result)

  load(front, layout, level, node & ~(fan_out - 1))
}

inline fn load(front: [u8], layout: Layout, level: Level, first: Count) -> Row {
  claim if front.size == layout.front_size and layout.has_family(level, first) {
    is_row(layout, layout.reaches(front), level, first, result)
  }

  proof if layout.has_family(level, first) { layout.places_lane(level, first) }
  at = layout.reach_offset(level, first)
  bytes = front[at..at + fan_out]
  var row = [u8(0); fan_out]
  for i in 0..fan_out { row[i] = bytes[i] }
  row
}

// Changes one node's reach. Storing just that byte would stall the next read of its row.
inline fn change(
  edit front: [u8],
  layout: Layout,
  level: Level,
  node: Count,
  changed: fn(u8) -> u8,
) {
  spec held = reach_at(layout, layout.reaches(old front), level, node)
  proved require front.size == layout.front_size, layout.has_node(level, node)
  claim layout.wrote_only([:reaches], old front, front)
  claim has_changed(
    layout,
    layout.reaches(old front),
    layout.reaches(front),
    level,
    node,
    changed(u8(held)),
  )

  row = with_lane(load_family(front, layout, level, node), node, changed)
  store_family(edit front, layout, level, node, row)
}

inline fn store_family(edit front: [u8], layout: Layout, level: Level, node: Count, row: Row) {
  proved require front.size == layout.front_size, layout.has_node(level, node)
  claim layout.wrote_only([:reaches], old front, front)
  claim has_stored(layout, layout.reaches(old front), layout.reaches(front), level, node, row)

  proof layout.places_lane(level, node)
  at = layout.reach_offset(level, node & ~(fan_out - 1))
  edit bytes = front[at..at + fan_out]
  for i in 0..fan_out { bytes[i] = row[i] }
  proof stored(layout, layout.reaches(old front), layout.reaches(front), level, node, row)
}

inline fn with_lane(row: Row, node: Count, changed: fn(u8) -> u8) -> Row {
  claim every i in 0..fan_out {
    result[i] == if i == node % fan_out { changed(row[i]) } else { row[i] }
  }

  lane = u8(node % fan_out)
  var lanes = [u8(0); fan_out]
  for i in 0..fan_out {
    lanes[i] = if u8(i) == lane { changed(row[i]) } else { row[i] }
  }

  lanes
}

inline fn greatest(row: Row) -> u8 {
  claim every i in 0..fan_out { row[i] <= result }

  var value: u8 = 0
  for i in 0..fan_out { value = max(value, row[i]) }
  value
}

// The claims on the reaches are written in terms of these definitions, which are never compiled.

pub spec fn reach_at(layout: Layout, reaches: [u8], level: Int, node: Int) -> Int {
  opaque

  claim 0 <= result <= 255

  if layout.has_lane(level, node) { reaches.get(layout.lane_number(level, node)) else 0 } else { 0 }
}

// The reach that a granule's word has to have, for the run that begins at that granule.
pub spec fn needed_at(maps: [u8], granule: Int) -> Int {
  if granule % 64 == 0 and room(maps, granule) >= long {
    all_free
  } else {
    min(room(maps, granule), long)
  }
}

// Whether no word's reach understates its runs.
pub spec fn covers(layout: Layout, maps: [u8], reaches: [u8]) -> Bool {
  opaque
  every granule: Size {
    needed_at(maps, granule) <= reach_at(layout, reaches, 0, granule / 64)
  }
}

// Whether no node's reach understates its runs.
pub spec fn hides_no_run(layout: Layout, front: [u8]) -> Bool {
  front.size == layout.front_size
    and is_ordered(layout, layout.reaches(front))
    and covers(layout, layout.bitmaps(front), layout.reaches(front))
}

// Whether no node has more reach than the one above it, and the padding has none.
pub spec fn is_ordered(layout: Layout, reaches: [u8]) -> Bool {
  is_ordered_but(layout, reaches, 0, 0, 0, 0)
}

// The same, but the children of the nodes `low..=high` of one level may have up to `slack`.
pub spec fn is_ordered_but(
  layout: Layout,
  reaches: [u8],
  level: Int,
  low: Int,
  high: Int,
  slack: Int,
) -> Bool {
  opaque
  every below: Level, node: Count {
    reach = reach_at(layout, reaches, below, node)
    reach == 0
      or (layout.has_node(below, node)
        and (below == layout.top_level
          or reach <= reach_at(layout, reaches, below + 1, node / fan_out)
          or (below + 1 == level and low <= node / fan_out <= high and reach <= slack)))
  }
}

// Whether the tree is in order, once one node and those above it are raised to `value`.
pub spec fn lacks(layout: Layout, reaches: [u8], level: Int, node: Int, value: Int) -> Bool {
  is_ordered_but(layout, reaches, level, node, node, value)
}

// Whether the words `first..end` have been given one reach, and the other words have kept theirs.
pub spec fn has_words(
  layout: Layout,
  before: [u8],
  after: [u8],
  first: Int,
  end: Int,
  value: Int,
) -> Bool {
  every word: Count {
    reach_at(layout, after, 0, word)
      == if first <= word < end { value } else { reach_at(layout, before, 0, word) }
  }
}
