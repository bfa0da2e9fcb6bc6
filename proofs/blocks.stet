// Why the short ways' arithmetic on whole words changes just a block's bits.

part of blocks

// The granules of a word that can't be the rest of an earlier block.
spec fn ends_in(maps: [u8], index: Int) -> u64 {
  ~occupied_bits(maps, index) | start_bits(maps, index)
}

// Whether two neighboring words of each bitmap have these values, and no others have changed.
spec fn wrote_two(
  before: [u8],
  after: [u8],
  index: Int,
  first: u64,
  second: u64,
  starts: u64,
) -> Bool {
  occupied_bits(after, index) == first
    and occupied_bits(after, index + 1) == second
    and start_bits(after, index) == starts
    and (every other: Size {
      index <= other <= index + 1 or occupied_bits(after, other) == occupied_bits(before, other)
    })
    and (every other: Size {
      other == index or start_bits(after, other) == start_bits(before, other)
    })
}

proof fn cut_short(before: [u8], after: [u8], index: Count, bit: Bit, count: Reach) {
  spec word = occupied_bits(before, index)
  spec next = occupied_bits(before, index + 1)
  spec starts = start_bits(before, index)
  spec head = bits_through(count - 1) <<% bit
  spec spilled = if bit + count > 64 { bits_through(count - 1) >> (64 - bit) } else { u64(0) }

  require 1 <= count <= 64, words.has_gap(word, bit, count), (next & spilled) == 0
  require wrote_two(before, after, index, word | head, next | spilled, starts | (u64(1) << bit))

  claim made_block(before, after, 64 * index + bit, count)
}

proof fn ends_after(maps: [u8], start: Count) {
  spec ends = ends_in(maps, start / 64) & bits_above(start % 64)
  spec end = start / 64 * 64 + ends.trailing_zeros()

  claim start < end and (every granule in start + 1..end { continues(maps, granule) })
  claim if ends == 0 { end == start / 64 * 64 + 64 } else { not continues(maps, end) }

  words.inverted(occupied_bits(maps, start / 64))
  words.bitwise(~occupied_bits(maps, start / 64), start_bits(maps, start / 64))
  words.bitwise(ends_in(maps, start / 64), bits_above(start % 64))
  words.lowest_bit(ends)
}

proof fn freed_in_word(before: [u8], after: [u8], start: Count) {
  spec index = start / 64
  spec bit = start % 64
  spec word = occupied_bits(before, index)
  spec ends = ends_in(before, index) & bits_above(bit)
  spec kept = (word & ((u64(1) << bit) - 1)) | (word & (ends | (0 -% ends)))
  spec starts = start_bits(before, index) ^ (u64(1) << bit)

  require has_start(before, start), ends != 0
  require wrote_two(before, after, index, kept, occupied_bits(before, index + 1), starts)

  claim freed_block(before, after, start, ends.trailing_zeros() - bit)

  ends_after(before, start)
  words.kept_outside(word, bit, ends)
}

proof fn freed_across(before: [u8], after: [u8], start: Count) {
  spec index = start / 64
  spec bit = start % 64
  spec first = occupied_bits(before, index)
  spec second = occupied_bits(before, index + 1)
  spec ends = ends_in(before, index + 1)
  spec below = first & ~bits_from(bit)
  spec above = second & (ends | (0 -% ends))

  require has_start(before, start), above != 0
  require every granule in start + 1..64 * index + 64 { continues(before, granule) }
  require wrote_two(before, after, index, below, above, start_bits(before, index) ^ (u64(1) << bit))

  claim freed_block(before, after, start, 64 - bit + ends.trailing_zeros())

  words.inverted(second)
  words.bitwise(~second, start_bits(before, index + 1))
  words.lowest_bit(ends)
  words.flipped(start_bits(before, index), bit)
  prove ends != 0 by bits
  prove every at in 0..64 { has(below, at) == (has(first, at) and at < bit) } by bits
  prove every at in 0..64 {
    has(above, at) == (has(second, at) and at >= ends.trailing_zeros())
  } by bits
}

// The word that a block goes on into is one of the heap's own.
proof fn spilled_into(maps: [u8], granules: Count, index: Count, bit: Bit, count: Reach) {
  spec next = occupied_bits(maps, index + 1)

  require blocks_end_by(maps, granules), 64 < bit + count, count <= 64
  require (next & (bits_through(count - 1) >> (64 - bit))) == 0

  claim 64 * (index + 1) < granules

  prove not is_occupied(maps, 64 * (index + 1))
}

proof fn split_at(word: u64, bit: Bit, ends: u64) {
  spec below = word & ((u64(1) << bit) - 1)
  spec above = word & (ends | (0 -% ends))

  require ends == ends & bits_above(bit)

  claim (below | above) & ~bits_from(bit) == below by bits
  claim (below | above) & bits_from(bit) == above by bits
}

// The freed granules `start..end` are in a short run, which has `length` granules from `low`.
proof fn freed_short(
  layout: Layout,
  before: [u8],
  after: [u8],
  start: Count,
  end: Count,
  low: Count,
  length: Reach,
) {
  spec (was, now) = (layout.bitmaps(before), layout.bitmaps(after))
  spec reaches = layout.reaches(after)

  require tables_track_bitmaps(layout, before),
    rewrote(was, now, start, end - start, 0),
    length < reach.long
  require 0 < low <= start < end, start <= low + length
  require is_occupied(now, low - 1), is_occupied(now, low + length)
  require every word: Count {
    reach_at(layout, reaches, 0, word) >= reach_at(layout, layout.reaches(before), 0, word)
  }

  require reach_at(layout, reaches, 0, low / 64) >= length
  require (end - 1) / 64 == low / 64
    or reach_at(layout, reaches, 0, low / 64 + 1) >= (low + length) % 64

  require misses.has_only_forgotten(layout, before, after)
  require misses.are_forgotten(layout, after, low, end, layout.top_level)

  require layout.wrote_only([:bitmaps, :reaches, :misses], before, after)

  claim reach.covers(layout, now, reaches)
    and misses.hide_no_fit(layout, after)
    and summaries.hide_no_long_run(layout, after)

  runs.after_freeing_between(was, now, start, end, low, low + length)
  summaries.after_short_change(layout, before, after)
  misses.after_change(layout, before, after, low, end)
  reach.after_freeing(layout, was, now, layout.reaches(before), reaches, low, end)
}

// No run of `count` granules begins below a word's lowest gap.
proof fn lowest_gap(maps: [u8], index: Count, count: Reach) {
  spec gaps = gap_starts(occupied_bits(maps, index), count)

  require 1 <= count <= reach.long

  claim every granule in 64 * index..64 * index + gaps.trailing_zeros() {
    room(maps, granule) < count
  }

  search.fits_in_word(maps, count, index)
}
