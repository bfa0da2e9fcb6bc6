// How much is free from each granule on. The claims on the tree and on the searches are written in
// terms of these definitions, which are never compiled.

part proofs/runs

import ./layout { Count, Layout, Order, whole }
import ./meaning { is_free_run, is_occupied, marked, occupied_bits }
import ./words { Bit, bits_from, has }

// This is well past any heap's last word.
const limit = 1 << 49

// How many granules are free, from this one up to the next that's occupied.
pub spec fn room(maps: [u8], granule: Int) -> Int {
  opaque

  decreases limit - granule
  claim 0 <= result <= max(limit - granule, 0)

  if 0 <= granule < limit and not is_occupied(maps, granule) {
    1 + room(maps, granule + 1)
  } else {
    0
  }
}

pub spec fn has_no_new_room(before: [u8], after: [u8]) -> Bool {
  every granule: Size { room(after, granule) <= room(before, granule) }
}

// Whether only the granules `low..end` have more room, apart from any that had a long run up to
// them.
pub spec fn has_new_room_in(before: [u8], after: [u8], low: Int, end: Int) -> Bool {
  every granule: Size {
    had = room(before, granule)
    room(after, granule) <= had
      or (granule < end and (granule >= low or (had >= 64 and granule + had >= low)))
  }
}

pub spec fn is_aligned(order: Order, granule: Int) -> Bool {
  opaque
  granule % (1 << order) == 0
}

// Whether `count` granules are free from this one on, and its number is a multiple of 2^`order`.
pub spec fn fits(maps: [u8], count: Int, order: Order, granule: Int) -> Bool {
  is_aligned(order, granule) and room(maps, granule) >= count
}

// Whether no fit begins at any of the granules `start..end`.
pub spec fn has_no_fit(maps: [u8], count: Int, order: Order, start: Int, end: Int) -> Bool {
  every granule: Size {
    if start <= granule < end { not fits(maps, count, order, granule) }
  }
}
