// What a heap holds, going by its bitmaps alone. The heap's claims are written in terms of these
// definitions, which are never compiled.

part proofs/contents

import ./layout { Count, Layout, whole }
import ./meaning {
  continues, has_start, is_free_run, is_occupied, is_sound, marked, rewrote, runs_to,
}
import ./runs

// The granules under the front are occupied and start no block. Past them, each occupied granule is
// in a block.
pub spec fn is_valid(layout: Layout, maps: [u8]) -> Bool {
  opaque
  first = layout.first_usable()
  is_sound(maps, layout.granules)
    and first < layout.granules
    and (every granule in 0..first { continues(maps, granule) })
    and (every granule in first..layout.granules {
      if continues(maps, granule) { granule > first and is_occupied(maps, granule - 1) }
    })
}

// How many granules the block that begins at granule `start` has, or 0 if none begins there.
pub spec fn length_at(layout: Layout, maps: [u8], start: Int) -> Int {
  opaque

  claim result >= 0

  if 0 <= start < layout.granules and has_start(maps, start) {
    next_end(maps, start + 1, layout.granules) - start
  } else {
    0
  }
}

spec fn next_end(maps: [u8], from: Int, limit: Int) -> Int {
  decreases limit - from
  claim result >= from and (from > limit or result <= limit)
  claim result >= limit or not continues(maps, result)
  claim every granule in from..result { continues(maps, granule) }

  if from < limit and continues(maps, from) { next_end(maps, from + 1, limit) } else { from }
}

// The same in bytes, for the block that starts at `offset`.
pub spec fn size_at(layout: Layout, maps: [u8], offset: Int) -> Int {
  opaque

  claim result >= 0

  if offset % layout.granule == 0 {
    length_at(layout, maps, offset / layout.granule) * layout.granule
  } else {
    0
  }
}

// Whether the `size` bytes at `offset` are whole granules, all of which are free.
pub spec fn has_room(layout: Layout, maps: [u8], offset: Int, size: Int) -> Bool {
  opaque
  0 <= offset <= layout.granules * layout.granule
    and offset % layout.granule == 0
    and size % layout.granule == 0
    and is_free_run(maps, offset / layout.granule, (offset + size) / layout.granule)
}

// Whether a granule is in a live block.
pub spec fn is_live(layout: Layout, maps: [u8], granule: Int) -> Bool {
  layout.first_usable() <= granule < layout.granules and is_occupied(maps, granule)
}

// How many of the granules below `end` are free.
pub spec fn free_below(maps: [u8], end: Int) -> Int {
  opaque

  decreases end
  claim 0 <= result <= max(end, 0)

  if end <= 0 {
    0
  } else {
    free_below(maps, end - 1) + if is_occupied(maps, end - 1) { 0 } else { 1 }
  }
}
