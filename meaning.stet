// What the two bitmaps mean. Claims are written in terms of these definitions, which are never
// compiled. Each `maps` is the bytes that `Layout.bitmaps` picks out.

import ./words { all_ones, has }

// All that's outside the bitmaps counts as occupied.
pub spec fn occupied_bits(maps: [u8], index: Int) -> u64 {
  opaque
  if 0 <= index and 16 * index + 16 <= maps.size { maps.load_le64(16 * index) } else { all_ones }
}

pub spec fn start_bits(maps: [u8], index: Int) -> u64 {
  opaque
  if 0 <= index and 16 * index + 16 <= maps.size { maps.load_le64(16 * index + 8) } else { 0 }
}

pub spec fn is_occupied(maps: [u8], granule: Int) -> Bool {
  has(occupied_bits(maps, granule / 64), granule % 64)
}

pub spec fn has_start(maps: [u8], granule: Int) -> Bool {
  has(start_bits(maps, granule / 64), granule % 64)
}

// Whether a granule is the rest of whatever the one before it is in.
pub spec fn continues(maps: [u8], granule: Int) -> Bool {
  is_occupied(maps, granule) and not has_start(maps, granule)
}

pub spec fn is_free_run(maps: [u8], start: Int, end: Int) -> Bool {
  every granule in start..end { not is_occupied(maps, granule) }
}

// Whether `end` is the first granule after `start` that's free or starts a block.
pub spec fn runs_to(maps: [u8], start: Int, end: Int) -> Bool {
  start < end
    and not continues(maps, end)
    and (every granule in start + 1..end { continues(maps, granule) })
}

// Whether the words `first..end` of each bitmap have been given these values, and no others
// changed.
pub spec fn wrote_words(
  before: [u8],
  after: [u8],
  first: Int,
  end: Int,
  occupied: u64,
  starts: u64,
) -> Bool {
  (every index: Size {
    occupied_bits(after, index)
      == if first <= index < end { occupied } else { occupied_bits(before, index) }
  })
    and (every index: Size {
      start_bits(after, index)
        == if first <= index < end { starts } else { start_bits(before, index) }
    })
}

// Whether the granules `start..end` have been marked as occupied or as free, and no others changed.
pub spec fn marked(before: [u8], after: [u8], start: Int, end: Int, occupied: Bool) -> Bool {
  every granule: Size {
    is_occupied(after, granule)
      == if start <= granule < end { occupied } else { is_occupied(before, granule) }
  }
}

pub spec fn kept_starts(before: [u8], after: [u8]) -> Bool {
  every granule: Size { has_start(after, granule) == has_start(before, granule) }
}

pub spec fn flipped_start(before: [u8], after: [u8], start: Int) -> Bool {
  every granule: Size {
    has_start(after, granule) == (has_start(before, granule) != (granule == start))
  }
}

pub spec fn has_no_start(maps: [u8], start: Int, end: Int) -> Bool {
  every granule in start..end { not has_start(maps, granule) }
}

// Whether the bitmaps describe blocks that end by `granules`, where one more start bit is set.
pub spec fn is_sound(maps: [u8], granules: Int) -> Bool {
  has_start(maps, granules)
    and (every granule: Size {
      if has_start(maps, granule) { is_occupied(maps, granule) and granule <= granules }
    })
    and (every granule: Size {
      if granule >= granules { is_occupied(maps, granule) }
    })
}

// Whether the block at `start` has gone from `was` granules to `now`, and no other bit has changed.
// A length of 0 stands for no block.
pub spec fn rewrote(before: [u8], after: [u8], start: Int, was: Int, now: Int) -> Bool {
  (every granule: Size {
    is_occupied(after, granule)
      == if start <= granule < start + max(was, now) {
        granule < start + now
      } else {
        is_occupied(before, granule)
      }
  })
    and (every granule: Size {
      has_start(after, granule)
        == if granule == start { now > 0 } else { has_start(before, granule) }
    })
}

// Whether a block has been made of `count` granules that were free.
pub spec fn made_block(before: [u8], after: [u8], start: Int, count: Int) -> Bool {
  is_free_run(before, start, start + count) and rewrote(before, after, start, 0, count)
}

// Whether the block at `start` had `count` granules and has been freed, or else there was none.
pub spec fn freed_block(before: [u8], after: [u8], start: Int, count: Int) -> Bool {
  if has_start(before, start) {
    runs_to(before, start, start + count) and rewrote(before, after, start, count, 0)
  } else {
    count == 0 and after == before
  }
}
