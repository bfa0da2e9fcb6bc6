// Marks granules as occupied or free, and keeps the tree in step with their bits.

import ./bitmap
import ./layout { Count, Layout }
import ./reach
import ./summaries
import ./words { bits_from, bits_through }

// Marks the free granules `start..end` as occupied.
pub inline fn occupy(edit front: [u8], layout: Layout, start: Count, end: Count) {
  if start / 64 != (end - 1) / 64 { return change_words(edit front, layout, start, end, false) }

  index = start / 64
  before = layout.occupied_word(front, index)
  if start % 64 != 0 and (before & bits_through(start % 64)) == 0 or start % 64 == 0 {
    if index > 0 and layout.occupied_word(front, index - 1).leading_zeros() > 0 {
      return change_words(edit front, layout, start, end, false)
    }
  }

  if reach.of_node(front, layout, 0, index) >= reach.long {
    summaries.mark_stale(edit front, layout, start, end)
  }

  front.store_le64(layout.occupied_offset + 8 * index, before | mask(start, end))
  reach.refresh_word(edit front, layout, index)
}

// Marks the occupied granules `start..end` as free.
pub inline fn release(edit front: [u8], layout: Layout, start: Count, end: Count) {
  if start / 64 != (end - 1) / 64 { return change_words(edit front, layout, start, end, true) }

  index = start / 64
  word = layout.occupied_word(front, index) & ~mask(start, end)
  below = word & bits_through(start % 64)
  if below == 0 { return change_words(edit front, layout, start, end, true) }

  above = word & bits_from(start % 64)
  beyond = layout.occupied_word(front, index + 1).trailing_zeros()
  length = above.trailing_zeros() + (if above == 0 { beyond } else { 0 }) - below.bit_width()
  front.store_le64(layout.occupied_offset + 8 * index, word)
  reach.raise(edit front, layout, index, min(length, reach.long))
  if length >= reach.long { summaries.mark_stale(edit front, layout, start, end) }
}

inline fn mask(start: Count, end: Count) -> u64 {
  bits_from(start % 64) & bits_through((end - 1) % 64)
}

// The general case, in which more than one word's reach may change.
simd fn change_words(edit front: [u8], layout: Layout, start: Count, end: Count, is_free: Bool) {
  was_long = touches_long_run(front, layout, start)
  bitmap.fill(edit front[layout.occupied_offset..], start, end, not is_free)
  reach.refresh(edit front, layout, start, end, is_free)
  if was_long or touches_long_run(front, layout, start) {
    summaries.mark_stale(edit front, layout, start, end)
  }
}

// This is true if the granule `start` is in a long run, and may be if it's only near one.
inline fn touches_long_run(front: [u8], layout: Layout, start: Count) -> Bool {
  max(
    reach.of_node(front, layout, 0, max(start / 64 - 1, 0)),
    reach.of_node(front, layout, 0, start / 64),
  ) >= reach.long
}
