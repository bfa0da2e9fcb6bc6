// Marks granules as occupied, free or a block's start, and keeps every table in step with their
// bits.
//
// A word's reach depends on the next word too. So the order in which the words of a range are
// changed matters, and a change at a word's start may reach back into the word before.

part proofs/occupancy

import ./directory
import ./granules { occupied_word, set_occupied_word }
import ./layout { Count, Layout }
import ./meaning {
  flipped_start, has_no_start, has_start, is_occupied, kept_starts, marked, occupied_bits,
}
import ./misses
import ./reach { needed_at, reach_at }
import ./runs { room }
import ./stale_flags
import ./summaries
import ./words { Bit, all_ones, bits_from, bits_through, has }

// Whether no table hides a free run or a block from a search.
pub spec fn tables_track_bitmaps(layout: Layout, front: [u8]) -> Bool {
  leads_to_runs(layout, front)
    and summaries.hide_no_long_run(layout, front)
    and directory.marks_starts(layout, layout.bitmaps(front), layout.directory(front))
}

// The part of that which also holds between the steps of a change.
pub spec fn leads_to_runs(layout: Layout, front: [u8]) -> Bool {
  reach.hides_no_run(layout, front) and misses.hide_no_fit(layout, front)
}

// Sets up a front, whatever it holds, with every granule occupied and in no block.
pub inline fn begin(edit front: [u8], layout: Layout) {
  proved require front.size == layout.front_size
  claim tables_track_bitmaps(layout, front)
  claim every granule: Size { is_occupied(layout.bitmaps(front), granule) }
  claim every granule: Size {
    has_start(layout.bitmaps(front), granule) == (granule == layout.granules)
  }

  front.fill(0)
  granules.occupy_all(edit front, layout)

  // The start bit that's just past the last granule may be in the last word.
  proof directory.cleared(layout, layout.bitmaps(front), layout.directory(front))
  directory.note_word(edit front, layout, layout.words - 1)
  proof began(layout, front)
}

// Makes a granule a block's start if it isn't one, and the other way around.
pub inline fn flip_start(edit front: [u8], layout: Layout, granule: Count) {
  spec before = layout.bitmaps(old front)
  proved require tables_track_bitmaps(layout, front), granule < layout.granules
  claim tables_track_bitmaps(layout, front)
  claim flipped_start(before, layout.bitmaps(front), granule)
  claim every other: Size {
    is_occupied(layout.bitmaps(front), other) == is_occupied(before, other)
  }

  (was, now) = granules.flip_start(edit front, layout, granule)
  proof directory.after_flipping(layout, old front, front, granule)
  directory.note_starts(edit front, layout, granule / 64, was, now)
  proof kept_occupied(layout, old front, front)
}

// Marks the free granules `start..end` as occupied. They're the first of a free run.
pub inline fn occupy(edit front: [u8], layout: Layout, start: Count, end: Count) {
  require start < end
  spec before = layout.bitmaps(old front)
  proved require tables_track_bitmaps(layout, front), end <= layout.granules
  proved require has_no_start(before, start + 1, end)
  claim tables_track_bitmaps(layout, front)
  claim marked(before, layout.bitmaps(front), start, end, occupied: true)
  claim kept_starts(before, layout.bitmaps(front))

  first = start / 64
  last = (end - 1) / 64
  was_long = reach.of_node(front, layout, 0, first) >= reach.long
  head = bits_from(start % 64)
  tail = bits_through((end - 1) % 64)
  proof words.bitwise(head, tail)
  occupy_bits(edit front, layout, first, if first == last { head & tail } else { head })
  if first < last { occupy_rest(edit front, layout, first + 1, last, tail) }
  proof occupied(layout, old front, front)
  if was_long { mark_stale(edit front, layout, start, end) }
}

// The same, for granules that may be anywhere in a free run.
pub inline fn occupy_within(edit front: [u8], layout: Layout, start: Count, end: Count) {
  require start < end
  spec before = layout.bitmaps(old front)
  proved require tables_track_bitmaps(layout, front), end <= layout.granules
  proved require has_no_start(before, start + 1, end)
  claim tables_track_bitmaps(layout, front)
  claim marked(before, layout.bitmaps(front), start, end, occupied: true)
  claim kept_starts(before, layout.bitmaps(front))

  index = start / 64
  is_open = (occupied_word(front, layout, index) & bits_through(start % 64)) == 0
  occupy(edit front, layout, start, end)
  if is_open and follows_free(front, layout, index) {
    was_long = reach.of_node(front, layout, 0, index - 1) >= reach.long
    if was_long { mark_stale(edit front, layout, start, end) }
    spec partly = front
    proof words.uniform()
    occupy_rest(edit front, layout, index - 1, index - 1, 0)
    proof occupied(layout, partly, front)
  }
}

// Marks the occupied granules `start..end` as free.
pub inline fn release(edit front: [u8], layout: Layout, start: Count, end: Count) {
  require start < end
  spec before = layout.bitmaps(old front)
  proved require tables_track_bitmaps(layout, front), end <= layout.granules
  proved require has_no_start(before, start + 1, end)
  proved require every granule in start..end { is_occupied(before, granule) }
  claim tables_track_bitmaps(layout, front)
  claim marked(before, layout.bitmaps(front), start, end, occupied: false)
  claim kept_starts(before, layout.bitmaps(front))

  first = start / 64
  last = (end - 1) / 64
  head = bits_from(start % 64)
  tail = bits_through((end - 1) % 64)
  proof {
    words.bitwise(head, tail)
    masks_are_runs(start % 64, (end - 1) % 64)
  }

  if first < last { release_rest(edit front, layout, first + 1, last, tail) }

  length = release_bits(
    edit front,
    layout,
    first,
    start % 64,
    if first == last { head & tail } else { head },
  )
  if length >= reach.long { stale_flags.mark(edit front, layout, start, end) }
  proof {
    summarized(layout, old front, front, start, end, is_long: length >= reach.long)
    directory.after_resizing(layout, old front, front)
  }
}

// Records that the granules `start..end` have left a long run.
pub inline fn mark_stale(edit front: [u8], layout: Layout, start: Count, end: Count) {
  proved require tables_track_bitmaps(layout, front), start < end <= layout.granules
  claim tables_track_bitmaps(layout, front) and layout.wrote_only([:stale_flags], old front, front)

  stale_flags.mark(edit front, layout, start, end)
  proof summaries.after_marking(layout, old front, front)
}

inline fn occupy_bits(edit front: [u8], layout: Layout, index: Count, bits: u64) {
  spec before = layout.bitmaps(old front)
  proved require leads_to_runs(layout, front), index < layout.words
  claim every granule: Size {
    is_occupied(layout.bitmaps(front), granule)
      == (is_occupied(before, granule) or (granule / 64 == index and has(bits, granule % 64)))
  }

  claim kept_starts(before, layout.bitmaps(front))
  claim leads_to_runs(layout, front)
    and layout.wrote_only([:bitmaps, :reaches, :misses], old front, front)

  word = occupied_word(front, layout, index) | bits
  proof words.bitwise(occupied_bits(before, index), bits)
  next = occupied_word(front, layout, index + 1)
  set_occupied_word(edit front, layout, index, word)
  reach.set(edit front, layout, index, reach.of_word(word, next))
  proof {
    runs.after_occupying(before, layout.bitmaps(front))
    misses.after_occupying(layout, old front, front)
    reach.measured_word(layout.bitmaps(front), index, reach.of_word(word, next))
    reach.after_occupying(
      layout,
      before,
      layout.bitmaps(front),
      layout.reaches(old front),
      layout.reaches(front),
    )
  }
}

// Occupies the words `first..last`, and the `tail` of the word after them.
simd fn occupy_rest(edit front: [u8], layout: Layout, first: Count, last: Count, tail: u64) {
  spec before = layout.bitmaps(old front)
  proved require leads_to_runs(layout, front), last < layout.words
  proved require has_no_start(before, 64 * first, 64 * last)
  claim every granule: Size {
    is_occupied(layout.bitmaps(front), granule)
      == (is_occupied(before, granule)
        or (first <= granule / 64 < last or (granule / 64 == last and has(tail, granule % 64))))
  }

  claim kept_starts(before, layout.bitmaps(front))
  claim leads_to_runs(layout, front)
    and layout.wrote_only([:bitmaps, :reaches, :misses], old front, front)

  if first < last {
    proof words.uniform()
    granules.fill_words(edit front, layout, first, last, all_ones)
    reach.fill(edit front, layout, first, last, 0)
    proof filled(layout, old front, front, first, last)
  }

  occupy_bits(edit front, layout, last, tail)
}

// Frees the `bits` of a word, which begin at `first`. Returns the length of the run that they're
// now in, or any length that's long if it is.
inline fn release_bits(
  edit front: [u8],
  layout: Layout,
  index: Count,
  first: Bit,
  bits: u64,
) -> Int {
  spec before = layout.bitmaps(old front)
  proved require leads_to_runs(layout, front), index < layout.words, is_run(bits, first)
  claim every granule: Size {
    is_occupied(layout.bitmaps(front), granule)
      == (is_occupied(before, granule) and not (granule / 64 == index and has(bits, granule % 64)))
  }

  claim result >= reach.long or is_in_short_run(layout.bitmaps(front), 64 * index + first)
  claim kept_starts(before, layout.bitmaps(front))
  claim leads_to_runs(layout, front)
    and layout.wrote_only([:bitmaps, :reaches, :misses], old front, front)

  word = occupied_word(front, layout, index) & ~bits
  proof {
    words.inverted(bits)
    words.bitwise(occupied_bits(before, index), ~bits)
  }

  beyond = occupied_word(front, layout, index + 1).trailing_zeros()
  set_occupied_word(edit front, layout, index, word)

  below = word & ~bits_from(first)
  above = word & bits_from(first)
  length = above.trailing_zeros() + (if above == 0 { beyond } else { 0 }) - below.bit_width()
  proof {
    runs.around_bit(layout.bitmaps(front), index, first)
    reach.slackened(
      layout,
      layout.reaches(front),
      index / 64,
      min(length, reach.long) + Int(word == 0),
    )
  }

  reach.raise(edit front, layout, layout.top_level, index, min(length, reach.long) + Int(word == 0))
  proof if index > 0 { runs.at_word_ends(layout.bitmaps(front), index - 1) }
  if below == 0 and follows_free(front, layout, index) {
    joined = join_previous(edit front, layout, index - 1, length)
    proof released(layout, old front, front, index, first, bits, is_joined: true)
    return joined
  }

  proof released(layout, old front, front, index, first, bits, is_joined: false)
  length
}

// The run at the end of a word now goes on for `more` granules. Returns its length, as above.
simd fn join_previous(edit front: [u8], layout: Layout, index: Count, more: Count) -> Int {
  spec bits = occupied_bits(layout.bitmaps(old front), index)
  spec raised = max(
    reach_at(layout, layout.reaches(old front), 0, index),
    reach_for(bits, bits.leading_zeros() + more),
  )
  proved require front.size == layout.front_size, index < layout.words
  proved require reach.is_ordered(layout, layout.reaches(front))
  claim result == bits.leading_zeros() + more and reach.is_ordered(layout, layout.reaches(front))
  claim misses.has_only_forgotten(layout, old front, front)
  claim misses.are_forgotten(layout, front, 64 * index, 64 * index + 64, layout.top_level)
  claim reach.has_words(
    layout,
    layout.reaches(old front),
    layout.reaches(front),
    index,
    index + 1,
    raised,
  )
  claim layout.wrote_only([:reaches, :misses], old front, front)

  word = occupied_word(front, layout, index)
  length = word.leading_zeros() + more
  reach.raise(edit front, layout, layout.top_level, index, min(length, reach.long) + Int(word == 0))
  length
}

// Frees the words `first..last`, and the `tail` of the word after them.
simd fn release_rest(edit front: [u8], layout: Layout, first: Count, last: Count, tail: u64) {
  spec before = layout.bitmaps(old front)
  proved require leads_to_runs(layout, front), last < layout.words
  proved require first > 0, is_run(tail, 0)
  proved require is_occupied(before, 64 * first - 1), first <= last
  proved require has_no_start(before, 64 * first, 64 * last)
  claim every granule: Size {
    is_occupied(layout.bitmaps(front), granule)
      == (is_occupied(before, granule)
        and not (first <= granule / 64 < last
          or (granule / 64 == last and has(tail, granule % 64))))
  }

  claim kept_starts(before, layout.bitmaps(front))
  claim leads_to_runs(layout, front)
    and layout.wrote_only([:bitmaps, :reaches, :misses], old front, front)

  _ = release_bits(edit front, layout, last, 0, tail)
  if first < last {
    spec partly = front
    proof words.uniform()
    granules.fill_words(edit front, layout, first, last, 0)
    reach.fill(edit front, layout, first, last, reach.all_free)
    proof emptied(layout, partly, front, first, last)
  }
}

// Whether the granule just before a word is free.
inline fn follows_free(front: [u8], layout: Layout, index: Count) -> Bool {
  index > 0 and (occupied_word(front, layout, index - 1) >> 63) == 0
}
