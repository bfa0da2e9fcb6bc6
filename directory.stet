// Leads from any granule to the next block's start, without reading the bits between them.
//
// Each node of the tree has an entry of 64 bits. A word's entry is its start bits, and an upper
// node's has a bit for each child whose entry isn't 0. The summaries couldn't do this job, since
// they may be stale, and a heap that's only being read can't bring them up to date.

part proofs/directory

import ./granules { start_word }
import ./layout { Count, Layout, Level, fan_out, locate, node_at }
import ./meaning { blocks_end_by, has_no_start, has_start, start_bits }
import ./words { bits_above, bits_from, has }

// The first granule from `from` on that starts a block, or `layout.granules` if none does. It goes
// up the levels, along the top family and down again, and never turns back.
pub inline fn next_start(front: [u8], layout: Layout, from: Count) -> Count {
  spec maps = layout.bitmaps(front)
  spec entries = layout.directory(front)
  proved require front.size == layout.front_size, from < layout.granules
  proved require blocks_end_by(maps, layout.granules), marks_starts(layout, maps, entries)
  claim from <= result <= layout.granules
  claim has_start(maps, result) and has_no_start(maps, from, result)
  claim never panics
  claim terminates

  // `ahead` has those bits of the node's entry that the search hasn't passed.
  var level: Level = 0, node: Count = from / 64
  var ahead = entry(front, layout, level, node) & bits_from(from % 64)
  proof began(layout, maps, entries, from)
  while ahead == 0 and level < layout.top_level {
    invariant layout.has_node(level, node)
      and is_on_way(layout, maps, entries, from, level, node, ahead)
    decreases layout.top_level - level

    proof went_up(layout, maps, entries, from, level, node)
    level += 1
    ahead = entry(front, layout, level, node / fan_out) & bits_above(node % fan_out)
    node /= fan_out
  }

  // The top family has no entry above it.
  while ahead == 0 {
    invariant layout.has_node(level, node)
      and is_on_way(layout, maps, entries, from, level, node, ahead)
    invariant ahead != 0 or level == layout.top_level
    decreases fan_out - node

    proof went_on(layout, maps, entries, from, level, node)
    node += 1
    if node == layout.family_size(level, 0) { return layout.granules }
    ahead = entry(front, layout, level, node)
  }

  while level > 0 {
    invariant ahead != 0
      and layout.has_node(level, node)
      and is_on_way(layout, maps, entries, from, level, node, ahead)
    decreases level

    proof went_down(layout, maps, entries, from, level, node, ahead)
    level -= 1
    node = node * fan_out + ahead.trailing_zeros()
    ahead = entry(front, layout, level, node)
  }

  proof arrived(layout, maps, entries, from, node, ahead)
  node * 64 + ahead.trailing_zeros()
}

// Records that a word's start bits have gone from `was` to `now`. An entry only changes when the
// word gets its first start or loses its last, so most calls read and write nothing.
pub inline fn note_starts(edit front: [u8], layout: Layout, index: Count, was: u64, now: u64) {
  spec maps = layout.bitmaps(old front)
  spec entries = layout.directory(old front)
  proved require front.size == layout.front_size, index < layout.words
  proved require marks_starts_but(layout, maps, entries, 0, index)
  proved require was == 0 or now == 0 or marks_starts(layout, maps, entries)
  claim layout.wrote_only([:directory], old front, front)
  claim marks_starts(layout, maps, layout.directory(front))

  if was == 0 or now == 0 { note_word(edit front, layout, index) }
}

// Brings the entries above one word into line with its start bits.
pub fn note_word(edit front: [u8], layout: Layout, index: Count) {
  spec maps = layout.bitmaps(old front)
  proved require front.size == layout.front_size, index < layout.words
  proved require marks_starts_but(layout, maps, layout.directory(front), 0, index)
  claim layout.wrote_only([:directory], old front, front)
  claim marks_starts(layout, maps, layout.directory(front))

  has_starts = start_word(front, layout, index) != 0
  var node = index
  for below in 0..layout.top_level {
    invariant layout.wrote_only([:directory], old front, front) and layout.has_node(below, node)
    invariant has_starts == (entry_at(layout, maps, layout.directory(front), below, node) != 0)
    invariant marks_starts_but(layout, maps, layout.directory(front), below, node)

    spec (was, child) = (layout.directory(front), node)
    proof layout.has_parents(below)
    bit = u64(1) << (node % fan_out)
    node /= fan_out
    others = entry(front, layout, below + 1, node) & ~bit
    store(edit front, layout, below + 1, node, if has_starts { others | bit } else { others })
    proof noted_child(layout, maps, was, layout.directory(front), below, child)

    // The entry wasn't 0 and still isn't, so those above it are right.
    if others != 0 { return }
  }
}

pub inline fn entry(front: [u8], layout: Layout, level: Level, node: Count) -> u64 {
  proved require front.size == layout.front_size, layout.has_node(level, node)
  claim result == entry_at(layout, layout.bitmaps(front), layout.directory(front), level, node)

  if level == 0 { return start_word(front, layout, node) }
  front.load_le64(layout.entry_offset(level, node))
}

inline fn store(edit front: [u8], layout: Layout, level: Level, node: Count, bits: u64) {
  proved require front.size == layout.front_size, layout.has_upper_node(level, node)
  claim layout.wrote_only([:directory], old front, front)
  claim has_stored(
    layout,
    layout.bitmaps(front),
    layout.directory(old front),
    layout.directory(front),
    level,
    node,
    bits,
  )

  proof layout.places_node(level, node)
  front.store_le64(layout.entry_offset(level, node), bits)
}

// The claims on the directory are written in terms of these definitions, which are never compiled.

// A node's entry, or 0 if there's no such node.
pub spec fn entry_at(layout: Layout, maps: [u8], entries: [u8], level: Int, node: Int) -> u64 {
  opaque
  if not layout.has_node(level, node) {
    0
  } else if level == 0 {
    start_bits(maps, node)
  } else {
    entries.le64(8 * layout.upper_number(level, node)) else 0
  }
}

// Whether each upper node's entry marks just those of its children whose entries aren't 0.
pub spec fn marks_starts(layout: Layout, maps: [u8], entries: [u8]) -> Bool {
  marks_starts_but(layout, maps, entries, layout.top_level, 0)
}

// The same, but the bit that stands for one node may be wrong. A top node has no such bit.
pub spec fn marks_starts_but(
  layout: Layout,
  maps: [u8],
  entries: [u8],
  level: Int,
  node: Int,
) -> Bool {
  opaque
  every below: Level, child: Count {
    below >= layout.top_level
      or (below == level and child == node)
      or has(entry_at(layout, maps, entries, below + 1, child / fan_out), child % fan_out)
        == (entry_at(layout, maps, entries, below, child) != 0)
  }
}
