// The two bitmaps, which say whether each granule is occupied and whether a block starts there.
// Their words alternate, so that a call finds both of a block's words in one cache line.

import ./layout { Count, Layout }
import ./meaning {
  continues, flipped_start, has_start, is_free_run, is_occupied, occupied_bits, runs_to, start_bits,
  wrote_words,
}
import ./words { Bit, all_ones, bits_above, bits_from, bits_through, has }

const pair_size = 16

// A word of each bitmap, and the occupied word after them.
pub data Words { occupied: u64, starts: u64, next_occupied: u64 }

pub inline fn load(front: [u8], layout: Layout, index: Count) -> Words {
  require index < layout.words, front.size == layout.front_size
  spec maps = layout.bitmaps(front)
  claim result.occupied == occupied_bits(maps, index)
  claim result.starts == start_bits(maps, index)
  claim result.next_occupied == occupied_bits(maps, index + 1)

  bytes = pairs(front, layout, index, 2)
  Words {
    occupied: bytes.load_le64(0),
    starts: bytes.load_le64(8),
    next_occupied: bytes.load_le64(pair_size),
  }
}

pub inline fn store(edit front: [u8], layout: Layout, index: Count, occupied: u64, starts: u64) {
  require index < layout.words, front.size == layout.front_size
  claim layout.wrote_only([:bitmaps], old front, front)
  claim wrote_words(
    layout.bitmaps(old front),
    layout.bitmaps(front),
    index,
    index + 1,
    occupied,
    starts,
  )

  edit pair = pairs(edit front, layout, index, 1)
  pair.store_le64(0, occupied)
  pair.store_le64(8, starts)
}

pub inline fn occupied_word(front: [u8], layout: Layout, index: Count) -> u64 {
  claim if index <= layout.words and front.size == layout.front_size {
    result == occupied_bits(layout.bitmaps(front), index)
  }

  pairs(front, layout, index, 1).load_le64(0)
}

pub inline fn start_word(front: [u8], layout: Layout, index: Count) -> u64 {
  proved require front.size == layout.front_size, index <= layout.words
  claim result == start_bits(layout.bitmaps(front), index)

  pairs(front, layout, index, 1).load_le64(8)
}

pub inline fn set_occupied_word(edit front: [u8], layout: Layout, index: Count, word: u64) {
  spec before = layout.bitmaps(old front)
  proved require front.size == layout.front_size, index <= layout.words
  claim layout.wrote_only([:bitmaps], old front, front)
  claim wrote_words(
    before,
    layout.bitmaps(front),
    index,
    index + 1,
    word,
    start_bits(before, index),
  )

  pairs(edit front, layout, index, 1).store_le64(0, word)
}

pub inline fn is_start(front: [u8], layout: Layout, granule: Count) -> Bool {
  proved require front.size == layout.front_size, granule <= layout.granules
  claim result == has_start(layout.bitmaps(front), granule)

  ((pairs(front, layout, granule / 64, 1).load_le64(8) >> (granule % 64)) & 1) == 1
}

// Makes a granule a block's start if it isn't one, and the other way around. Returns its word's
// start bits, before and after.
pub inline fn flip_start(edit front: [u8], layout: Layout, granule: Count) -> (u64, u64) {
  spec before = layout.bitmaps(old front)

  proved require front.size == layout.front_size, granule <= layout.granules
  claim layout.wrote_only([:bitmaps], old front, front)
  claim flipped_start(before, layout.bitmaps(front), granule)
  claim result.0 == start_bits(before, granule / 64)
  claim result.1 == start_bits(layout.bitmaps(front), granule / 64)
  claim every other: Size {
    is_occupied(layout.bitmaps(front), other) == is_occupied(before, other)
  }

  index = granule / 64
  edit pair = pairs(edit front, layout, index, 1)
  starts = pair.load_le64(8)
  prove starts == start_bits(before, index)
  flipped = starts ^ (u64(1) << (granule % 64))
  pair.store_le64(8, flipped)
  prove wrote_words(
    before,
    layout.bitmaps(front),
    index,
    index + 1,
    occupied_bits(before, index),
    flipped,
  )
  proof words.flipped(starts, granule % 64)
  (starts, flipped)
}

// Occupies every granule, in a front that's all zeros. The start bit just past the last granule
// ends a block that reaches that far.
pub fn occupy_all(edit front: [u8], layout: Layout) {
  proved require front.size == layout.front_size
  claim layout.wrote_only([:bitmaps], old front, front)
  claim every granule: Size { is_occupied(layout.bitmaps(front), granule) }
  claim every granule: Size {
    has_start(layout.bitmaps(front), granule) == (granule == layout.granules)
  }

  fill_words(edit front, layout, 0, layout.words + 1, all_ones)

  proof words.uniform()
  _ = flip_start(edit front, layout, layout.granules)
}

// Gives one value to the occupied words `first..end`, in which no block starts.
pub inline fn fill_words(edit front: [u8], layout: Layout, first: Count, end: Count, word: u64) {
  proved require front.size == layout.front_size, first <= end <= layout.words + 1
  claim layout.wrote_only([:bitmaps], old front, front)
  claim wrote_words(layout.bitmaps(old front), layout.bitmaps(front), first, end, word, 0)

  edit bytes = pairs(edit front, layout, first, end - first)
  for i in 0..end - first {
    bytes.store_le64(pair_size * i, word)
    bytes.store_le64(pair_size * i + 8, 0)
  }
}

// The granule after the last one of the block that begins at granule `start`.
pub inline fn block_end(front: [u8], layout: Layout, start: Count) -> Count {
  proved require front.size == layout.front_size, start < layout.granules
  proved require has_start(layout.bitmaps(front), layout.granules)
  claim runs_to(layout.bitmaps(front), start, result)

  var index = start / 64
  var ends = block_ends(front, layout, index) & bits_above(start % 64)
  spec maps = layout.bitmaps(front)
  proof words.bitwise(block_ends(front, layout, index), bits_above(start % 64))
  while ends == 0 {
    invariant every granule in start + 1..64 * index { continues(maps, granule) }

    proof first_end(maps, index, ends, start)
    index += 1
    ends = block_ends(front, layout, index)
  }

  proof first_end(maps, index, ends, start)
  index * 64 + ends.trailing_zeros()
}

// The same, if that granule is in the block's first word.
pub inline fn end_in_word(front: [u8], layout: Layout, start: Count) -> Count? {
  proved require front.size == layout.front_size, start < layout.granules
  claim if result is some(end) { runs_to(layout.bitmaps(front), start, end) }

  ends = block_ends(front, layout, start / 64) & bits_above(start % 64)
  proof words.bitwise(block_ends(front, layout, start / 64), bits_above(start % 64))
  proof first_end(layout.bitmaps(front), start / 64, ends, start)
  if ends == 0 { none } else { start / 64 * 64 + ends.trailing_zeros() }
}

// Whether all of the granules `start..end` are free.
pub inline fn are_free(front: [u8], layout: Layout, start: Count, end: Count) -> Bool {
  require start < end
  proved require front.size == layout.front_size, end <= layout.granules
  claim result == is_free_run(layout.bitmaps(front), start, end)

  last = (end - 1) / 64
  var wanted = bits_from(start % 64)
  for index in start / 64..last {
    invariant wanted == bits_from(max(start - 64 * index, 0))
    invariant is_free_run(layout.bitmaps(front), start, 64 * index)

    proof masked_run(layout.bitmaps(front), index, max(start - 64 * index, 0), 63)
    if (occupied_word(front, layout, index) & wanted) != 0 { return false }
    wanted = all_ones
  }

  proof masked_run(layout.bitmaps(front), last, max(start - 64 * last, 0), (end - 1) % 64)
  (occupied_word(front, layout, last) & wanted & bits_through((end - 1) % 64)) == 0
}

// Marks the granules of a word that can't be the rest of an earlier block.
inline fn block_ends(front: [u8], layout: Layout, index: Count) -> u64 {
  proved require front.size == layout.front_size, index <= layout.words
  claim marks_ends(layout.bitmaps(front), index, result, -1)

  pair = pairs(front, layout, index, 1)
  (occupied, starts) = (pair.load_le64(0), pair.load_le64(8))
  prove occupied == occupied_bits(layout.bitmaps(front), index)
  prove starts == start_bits(layout.bitmaps(front), index)
  proof {
    words.inverted(occupied)
    words.bitwise(~occupied, starts)
  }

  ~occupied | starts
}

inline fn pairs(front: [u8], layout: Layout, first: Count, count: Count) -> edit [u8] {
  at = layout.bitmaps_offset + pair_size * first
  front[at..at + pair_size * count]
}

// Whether `ends` marks just the granules of a word that are past `start`, and continue no block.
spec fn marks_ends(maps: [u8], index: Int, ends: u64, start: Int) -> Bool {
  every granule in 64 * index..64 * index + 64 {
    has(ends, granule % 64) == (granule > start and not continues(maps, granule))
  }
}

proof fn first_end(maps: [u8], index: Count, ends: u64, start: Count) {
  spec end = 64 * index + ends.trailing_zeros()

  require marks_ends(maps, index, ends, start)

  claim every granule in 64 * index..end { granule <= start or continues(maps, granule) }
  claim if ends == 0 { end == 64 * index + 64 } else { end > start and not continues(maps, end) }

  words.lowest_bit(ends)
}

proof fn masked_run(maps: [u8], index: Count, first: Bit, last: Bit) {
  spec word = occupied_bits(maps, index)
  spec masked = word & bits_from(first) & bits_through(last)

  claim (masked == 0) == is_free_run(maps, 64 * index + first, 64 * index + last + 1)

  prove masked == 0 or is_occupied(maps, 64 * index + masked.trailing_zeros())
}
