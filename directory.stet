// Keeps a record of which nodes of the tree have a block's start under them.
//
// Each node has an entry of 64 bits. A word's entry is its start bits, and an upper node's has a
// bit for each child whose entry isn't 0. The summaries couldn't do this job, since they may be
// stale, and a heap that's only being read can't bring them up to date.

import ./granules { start_word }
import ./layout { Count, Layout, Level, fan_out }

// It has to be called whenever a granule has become a block's start, or has stopped being one.
pub inline fn note_flip(edit front: [u8], layout: Layout, granule: Count) {
  others = start_word(front, layout, granule / 64) & ~(u64(1) << (granule % 64))
  if others == 0 { note_word(edit front, layout, granule / 64) }
}

// Brings the entries above one word into line with its start bits.
pub fn note_word(edit front: [u8], layout: Layout, index: Count) {
  var node = index, has_starts = start_word(front, layout, index) != 0
  for level in 1..=layout.top_level {
    bit = u64(1) << (node % fan_out)
    node /= fan_out
    others = entry(front, layout, level, node) & ~bit
    front.store_le64(
      layout.entry_offset(level, node),
      if has_starts { others | bit } else { others },
    )
    if others != 0 { return }
  }
}

pub inline fn entry(front: [u8], layout: Layout, level: Level, node: Count) -> u64 {
  if level == 0 {
    start_word(front, layout, node)
  } else {
    front.load_le64(layout.entry_offset(level, node))
  }
}
