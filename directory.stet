// Leads from any granule to the next block's start, without reading the bits between them.
//
// Each node has an entry of 64 bits. A word's entry is its start bits, and an upper node's has a
// bit for each child whose entry isn't 0. The summaries couldn't do this job, since they may be
// stale, and a heap that's only being read can't bring them up to date.

import ./granules { start_word }
import ./layout { Count, Layout, Level, fan_out }
import ./words { bits_above, bits_from }

// The first granule from `from` on that starts a block, or `layout.granules` if none does.
pub inline fn next_start(front: [u8], layout: Layout, from: Count) -> Count {
  // `ahead` has those bits of the node's entry that the search hasn't passed.
  var level: Level = 0, node: Count = from / 64
  var ahead = entry(front, layout, level, node) & bits_from(from % 64)
  while ahead == 0 and level < layout.top_level {
    level += 1
    ahead = entry(front, layout, level, node / fan_out) & bits_above(node % fan_out)
    node /= fan_out
  }

  // The top family has no entry above it.
  while ahead == 0 {
    node += 1
    if node == layout.family_size(level, 0) { return layout.granules }
    ahead = entry(front, layout, level, node)
  }

  while level > 0 {
    level -= 1
    node = node * fan_out + ahead.trailing_zeros()
    ahead = entry(front, layout, level, node)
  }

  node * 64 + ahead.trailing_zeros()
}

// It has to be called whenever a granule has become a block's start, or has stopped being one.
pub inline fn note_flip(edit front: [u8], layout: Layout, granule: Count) {
  others = start_word(front, layout, granule / 64) & ~(u64(1) << (granule % 64))
  if others == 0 { note_word(edit front, layout, granule / 64) }
}

// Brings the entries above one word into line with its start bits.
pub fn note_word(edit front: [u8], layout: Layout, index: Count) {
  var node = index, has_starts = start_word(front, layout, index) != 0
  for level in 1..=layout.top_level {
    bit = u64(1) << (node % fan_out)
    node /= fan_out
    others = entry(front, layout, level, node) & ~bit
    front.store_le64(
      layout.entry_offset(level, node),
      if has_starts { others | bit } else { others },
    )
    if others != 0 { return }
  }
}

pub inline fn entry(front: [u8], layout: Layout, level: Level, node: Count) -> u64 {
  if level == 0 {
    start_word(front, layout, node)
  } else {
    front.load_le64(layout.entry_offset(level, node))
  }
}
