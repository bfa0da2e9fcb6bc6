// What the two bitmaps mean, first a granule at a time and then as a heap's blocks. Claims are
// written in terms of these definitions, which are never compiled. Each `maps` is the bytes that
// `Layout.bitmaps` picks out.

part proofs/meaning

import ./layout { Count, Layout, whole }
import ./words { all_ones, has }

// All that's outside the bitmaps counts as occupied.
pub spec fn occupied_bits(maps: [u8], index: Int) -> u64 {
  opaque
  if 0 <= index and 16 * index + 16 <= maps.size { maps.load_le64(16 * index) } else { all_ones }
}

pub spec fn start_bits(maps: [u8], index: Int) -> u64 {
  opaque
  if 0 <= index and 16 * index + 16 <= maps.size { maps.load_le64(16 * index + 8) } else { 0 }
}

pub spec fn is_occupied(maps: [u8], granule: Int) -> Bool {
  has(occupied_bits(maps, granule / 64), granule % 64)
}

pub spec fn has_start(maps: [u8], granule: Int) -> Bool {
  has(start_bits(maps, granule / 64), granule % 64)
}

// Whether a granule is the rest of whatever the one before it is in.
pub spec fn continues(maps: [u8], granule: Int) -> Bool {
  is_occupied(maps, granule) and not has_start(maps, granule)
}

pub spec fn is_free_run(maps: [u8], start: Int, end: Int) -> Bool {
  every granule in start..end { not is_occupied(maps, granule) }
}

// Whether `end` is the first granule after `start` that's free or starts a block.
pub spec fn runs_to(maps: [u8], start: Int, end: Int) -> Bool {
  start < end
    and not continues(maps, end)
    and (every granule in start + 1..end { continues(maps, granule) })
}

// Whether the words `first..end` of each bitmap have been given these values, and no others
// changed.
pub spec fn wrote_words(
  before: [u8],
  after: [u8],
  first: Int,
  end: Int,
  occupied: u64,
  starts: u64,
) -> Bool {
  (every index: Size {
    occupied_bits(after, index)
      == if first <= index < end { occupied } else { occupied_bits(before, index) }
  })
    and (every index: Size {
      start_bits(after, index)
        == if first <= index < end { starts } else { start_bits(before, index) }
    })
}

// Whether the granules `start..end` have been marked as occupied or as free, and no others changed.
pub spec fn marked(before: [u8], after: [u8], start: Int, end: Int, occupied: Bool) -> Bool {
  every granule: Size {
    is_occupied(after, granule)
      == if start <= granule < end { occupied } else { is_occupied(before, granule) }
  }
}

pub spec fn kept_starts(before: [u8], after: [u8]) -> Bool {
  every granule: Size { has_start(after, granule) == has_start(before, granule) }
}

pub spec fn flipped_start(before: [u8], after: [u8], start: Int) -> Bool {
  every granule: Size {
    has_start(after, granule) == (has_start(before, granule) != (granule == start))
  }
}

pub spec fn has_no_start(maps: [u8], start: Int, end: Int) -> Bool {
  every granule in start..end { not has_start(maps, granule) }
}

// Whether the bitmaps describe blocks that end by `granules`, where one more start bit is set.
pub spec fn blocks_end_by(maps: [u8], granules: Int) -> Bool {
  has_start(maps, granules)
    and (every granule: Size {
      if has_start(maps, granule) { is_occupied(maps, granule) and granule <= granules }
    })
    and (every granule: Size {
      if granule >= granules { is_occupied(maps, granule) }
    })
}

// Whether the block at `start` has gone from `was` granules to `now`, and no other bit has changed.
// A length of 0 stands for no block.
pub spec fn rewrote(before: [u8], after: [u8], start: Int, was: Int, now: Int) -> Bool {
  (every granule: Size {
    is_occupied(after, granule)
      == if start <= granule < start + max(was, now) {
        granule < start + now
      } else {
        is_occupied(before, granule)
      }
  })
    and (every granule: Size {
      has_start(after, granule)
        == if granule == start { now > 0 } else { has_start(before, granule) }
    })
}

// Whether a block has been made of `count` granules that were free.
pub spec fn made_block(before: [u8], after: [u8], start: Int, count: Int) -> Bool {
  is_free_run(before, start, start + count) and rewrote(before, after, start, 0, count)
}

// Whether the block at `start` had `count` granules and has been freed, or else there was none.
pub spec fn freed_block(before: [u8], after: [u8], start: Int, count: Int) -> Bool {
  if has_start(before, start) {
    runs_to(before, start, start + count) and rewrote(before, after, start, count, 0)
  } else {
    count == 0 and after == before
  }
}

// The rest of this file says which blocks a heap has, going by its bitmaps alone.

// Whether these could be a heap's bitmaps. Most of the code needs only the first half of this.
pub spec fn bitmaps_describe_blocks(layout: Layout, maps: [u8]) -> Bool {
  blocks_end_by(maps, layout.granules) and occupied_granules_have_owners(layout, maps)
}

// The granules under the front are occupied and start no block. Past them, each occupied granule is
// in a block.
pub spec fn occupied_granules_have_owners(layout: Layout, maps: [u8]) -> Bool {
  opaque
  first = layout.first_usable()
  first < layout.granules
    and (every granule in 0..first { continues(maps, granule) })
    and (every granule in first..layout.granules {
      if continues(maps, granule) { granule > first and is_occupied(maps, granule - 1) }
    })
}

// How many granules the block that begins at granule `start` has, or 0 if none begins there.
pub spec fn block_length_at(layout: Layout, maps: [u8], start: Int) -> Int {
  opaque

  claim result >= 0

  if 0 <= start < layout.granules and has_start(maps, start) {
    next_end(maps, start + 1, layout.granules) - start
  } else {
    0
  }
}

spec fn next_end(maps: [u8], from: Int, limit: Int) -> Int {
  decreases limit - from
  claim result >= from and (from > limit or result <= limit)
  claim result >= limit or not continues(maps, result)
  claim every granule in from..result { continues(maps, granule) }

  if from < limit and continues(maps, from) { next_end(maps, from + 1, limit) } else { from }
}

// The same in bytes, for the block that starts at `offset`.
pub spec fn size_at(layout: Layout, maps: [u8], offset: Int) -> Int {
  opaque

  claim result >= 0

  if offset % layout.granule == 0 {
    block_length_at(layout, maps, offset / layout.granule) * layout.granule
  } else {
    0
  }
}

// Whether the `size` bytes at `offset` are whole granules, all of which are free.
pub spec fn has_room(layout: Layout, maps: [u8], offset: Int, size: Int) -> Bool {
  opaque
  0 <= offset <= layout.granules * layout.granule
    and offset % layout.granule == 0
    and size % layout.granule == 0
    and is_free_run(maps, offset / layout.granule, (offset + size) / layout.granule)
}

// Whether a granule is in a live block.
pub spec fn is_live(layout: Layout, maps: [u8], granule: Int) -> Bool {
  layout.first_usable() <= granule < layout.granules and is_occupied(maps, granule)
}

// How many of the granules below `end` are free.
pub spec fn free_below(maps: [u8], end: Int) -> Int {
  opaque

  decreases end
  claim 0 <= result <= max(end, 0)

  if end <= 0 {
    0
  } else {
    free_below(maps, end - 1) + if is_occupied(maps, end - 1) { 0 } else { 1 }
  }
}
