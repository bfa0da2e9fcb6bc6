// The two bitmaps, which say whether each granule is occupied and whether a block starts there.
// Their words alternate, so that a call finds both of a block's words in one cache line.

import ./layout { Count, Layout }
import ./words { all_ones, bits_above, bits_from, bits_through }

const pair_size = 16

// A word of each bitmap, and the occupied word after them.
pub data Words { occupied: u64, starts: u64, next_occupied: u64 }

pub inline fn load(front: [u8], layout: Layout, index: Count) -> Words {
  require index < layout.words, front.size == layout.front_size

  bytes = pairs(front, layout, index, 2)
  Words {
    occupied: bytes.load_le64(0),
    starts: bytes.load_le64(8),
    next_occupied: bytes.load_le64(pair_size),
  }
}

pub inline fn store(edit front: [u8], layout: Layout, index: Count, occupied: u64, starts: u64) {
  require index < layout.words, front.size == layout.front_size

  edit pair = pairs(edit front, layout, index, 1)
  pair.store_le64(0, occupied)
  pair.store_le64(8, starts)
}

pub inline fn occupied_word(front: [u8], layout: Layout, index: Count) -> u64 {
  pairs(front, layout, index, 1).load_le64(0)
}

pub inline fn set_occupied_word(edit front: [u8], layout: Layout, index: Count, word: u64) {
  pairs(edit front, layout, index, 1).store_le64(0, word)
}

pub inline fn is_start(front: [u8], layout: Layout, granule: Count) -> Bool {
  ((pairs(front, layout, granule / 64, 1).load_le64(8) >> (granule % 64)) & 1) == 1
}

// Makes a granule a block's start if it isn't one, and the other way around.
pub inline fn flip_start(edit front: [u8], layout: Layout, granule: Count) {
  edit pair = pairs(edit front, layout, granule / 64, 1)
  pair.store_le64(8, pair.load_le64(8) ^ (u64(1) << (granule % 64)))
}

// Occupies every granule, in a front that's all zeros. The start bit just past the last granule
// ends a block that reaches that far.
pub fn occupy_all(edit front: [u8], layout: Layout) {
  fill_words(edit front, layout, 0, layout.granules.ceil_div(64) + 1, all_ones)
  flip_start(edit front, layout, layout.granules)
}

// Gives one value to the occupied words `first..end`, in which no block starts.
pub inline fn fill_words(edit front: [u8], layout: Layout, first: Count, end: Count, word: u64) {
  edit bytes = pairs(edit front, layout, first, end - first)
  for i in 0..end - first {
    bytes.store_le64(pair_size * i, word)
    bytes.store_le64(pair_size * i + 8, 0)
  }
}

// The granule after the last one of the block that begins at granule `start`.
pub inline fn block_end(front: [u8], layout: Layout, start: Count) -> Count {
  var index = start / 64
  var ends = block_ends(front, layout, index) & bits_above(start % 64)
  while ends == 0 {
    index += 1
    ends = block_ends(front, layout, index)
  }

  index * 64 + ends.trailing_zeros()
}

// The same, if that granule is in the block's first word.
pub inline fn end_in_word(front: [u8], layout: Layout, start: Count) -> Count? {
  ends = block_ends(front, layout, start / 64) & bits_above(start % 64)
  if ends == 0 { none } else { start / 64 * 64 + ends.trailing_zeros() }
}

// Whether all of the granules `start..end` are free.
pub inline fn are_free(front: [u8], layout: Layout, start: Count, end: Count) -> Bool {
  require start < end

  last = (end - 1) / 64
  var wanted = bits_from(start % 64)
  for index in start / 64..last {
    if (occupied_word(front, layout, index) & wanted) != 0 { return false }
    wanted = all_ones
  }

  (occupied_word(front, layout, last) & wanted & bits_through((end - 1) % 64)) == 0
}

// Marks the granules of a word that can't be the rest of an earlier block.
inline fn block_ends(front: [u8], layout: Layout, index: Count) -> u64 {
  pair = pairs(front, layout, index, 1)
  ~pair.load_le64(0) | pair.load_le64(8)
}

inline fn pairs(front: [u8], layout: Layout, first: Count, count: Count) -> edit [u8] {
  at = layout.bitmaps_offset + pair_size * first
  front[at..at + pair_size * count]
}
