// Makes and frees blocks, counting in granules.
//
// Most blocks have at most 64 granules, and need no alignment. Those have a short way through,
// which is compiled for each common height of the tree, so that its loops over the levels are
// unrolled. It changes the bits and the tables itself, where the others go through occupancy.stet.

part proofs/blocks

import ./directory
import ./granules
import ./layout { Count, Layout, fan_out }
import ./meaning {
  blocks_end_by, continues, freed_block, has_start, is_occupied, made_block, occupied_bits, rewrote,
  start_bits,
}
import ./misses
import ./occupancy { tables_track_bitmaps }
import ./reach { Reach, reach_at }
import ./runs { room }
import ./search { LastFit, Request }
import ./summaries
import ./words { Bit, bits_above, bits_from, bits_through, gap_starts, has }

// Makes a block at the lowest place that fits, and returns its first granule.
pub inline fn allocate(
  edit front: [u8],
  layout: Layout,
  edit last: LastFit,
  request: Request,
) -> Count? {
  require front.size == layout.front_size
  spec before = layout.bitmaps(old front)
  proved require blocks_end_by(before, layout.granules), tables_track_bitmaps(layout, front)
  proved require request.order <= layout.max_order, last.hides_no_fit(layout, before)
  claim last.hides_no_fit(layout, before)
  claim request.finds(before, 0, layout.granules, result)
  claim tables_track_bitmaps(layout, front)
  claim if result is some(start) {
    request.allows(start) and made_block(before, layout.bitmaps(front), start, request.count)
  } else {
    layout.bitmaps(front) == before
  }

  if request.count > reach.long or request.order > 0 {
    return allocate_any(edit front, layout, edit last, request)
  }

  match layout.top_level {
    2 => allocate_short<3>(edit front, layout, request.count)
    1 => allocate_short<2>(edit front, layout, request.count)
    3 => allocate_short<4>(edit front, layout, request.count)
    0 => allocate_short<1>(edit front, layout, request.count)
    else => allocate_any(edit front, layout, edit last, request)
  }
}

// Frees the block that begins at `start`, and returns how many granules it had. That's 0 if no
// block begins there.
pub inline fn free(edit front: [u8], layout: Layout, start: Count) -> Count {
  require start < layout.granules, front.size == layout.front_size
  spec before = layout.bitmaps(old front)
  proved require blocks_end_by(before, layout.granules), tables_track_bitmaps(layout, front)
  claim tables_track_bitmaps(layout, front)
  claim freed_block(before, layout.bitmaps(front), start, result)

  match layout.top_level {
    2 => free_short<3>(edit front, layout, start)
    1 => free_short<2>(edit front, layout, start)
    3 => free_short<4>(edit front, layout, start)
    0 => free_short<1>(edit front, layout, start)
    else => free_any(edit front, layout, start)
  }
}

simd fn allocate_any(
  edit front: [u8],
  layout: Layout,
  edit last: LastFit,
  request: Request,
) -> Count? {
  spec before = layout.bitmaps(old front)
  proved require blocks_end_by(before, layout.granules), tables_track_bitmaps(layout, front)
  proved require request.order <= layout.max_order, last.hides_no_fit(layout, before)
  claim last.hides_no_fit(layout, before)
  claim request.finds(before, 0, layout.granules, result)
  claim tables_track_bitmaps(layout, front)
  claim if result is some(start) {
    request.allows(start) and made_block(before, layout.bitmaps(front), start, request.count)
  } else {
    layout.bitmaps(front) == before
  }

  start = try last.find(edit front, layout, request)
  make_block(edit front, layout, start, request.count)
}

simd fn allocate_short<levels>(edit front: [u8], layout: Layout, count: Reach) -> Count? {
  require 1 <= count <= reach.long, front.size == layout.front_size
  spec maps = layout.bitmaps(old front)
  proved require levels == layout.top_level + 1,
    blocks_end_by(maps, layout.granules),
    tables_track_bitmaps(layout, front)
  claim runs.has_no_fit(maps, count, 0, 0, result else layout.granules)
  claim tables_track_bitmaps(layout, front)
  claim if result is some(start) {
    made_block(maps, layout.bitmaps(front), start, count)
  } else {
    layout.bitmaps(front) == maps
  }

  proof unfold reach.covers(layout, maps, layout.reaches(front))
  var path = try reach.first_path<levels>(front, layout, count)

  // A fit begins in this word, so the lowest gap is one, even if it runs past the word's end.
  index = path.word
  before = granules.load(front, layout, index)
  bit: Bit = gap_starts(before.occupied, count).trailing_zeros()
  start = index * 64 + bit
  proof lowest_gap(maps, index, count)
  was_long = reach.of_node(front, layout, 0, index) >= reach.long
  bits = bits_through(count - 1)

  var next_occupied = before.next_occupied
  if bit + count > 64 {
    if (index + 1) % fan_out == 0 { return make_block(edit front, layout, start, count) }
    spilled = bits >> (64 - bit)
    if (next_occupied & spilled) != 0 { misled() }
    next_occupied |= spilled
    granules.set_occupied_word(edit front, layout, index + 1, next_occupied)
    proof spilled_into(maps, layout.granules, index, bit, count)
    path.set_next(reach.of_word(next_occupied, granules.occupied_word(front, layout, index + 2)))
  }

  occupied = before.occupied | (bits <<% bit)
  starts = before.starts | (u64(1) << bit)
  granules.store(edit front, layout, index, occupied, starts)
  proof cut_short(maps, layout.bitmaps(front), index, bit, count)

  // A heap that's filling up cuts block after block from one run, which stays long in this word.
  stays_long = next_occupied == 0 and before.occupied != 0 and (occupied >> 63) == 0
  if not stays_long {
    path.set(edit front, layout, reach.of_word(occupied, next_occupied))
  }

  proof {
    runs.after_occupying(maps, layout.bitmaps(front))
    summaries.after_short_change(layout, old front, front)
    misses.after_occupying(layout, old front, front)
    reach.measured_word(layout.bitmaps(front), index, reach.of_word(occupied, next_occupied))

    reach.after_occupying(
      layout,
      maps,
      layout.bitmaps(front),
      layout.reaches(old front),
      layout.reaches(front),
    )
  }

  proof directory.after_flipping(layout, old front, front, start)
  directory.note_starts(edit front, layout, index, before.starts, starts)
  if was_long { return cut_from_long(edit front, layout, start, count) }
  start
}

// Makes a block of granules that are free.
pub simd fn make_block(edit front: [u8], layout: Layout, start: Count, count: Count) -> Count {
  spec before = layout.bitmaps(old front)
  proved require blocks_end_by(before, layout.granules), tables_track_bitmaps(layout, front)
  claim tables_track_bitmaps(layout, front)
  claim result == start and made_block(before, layout.bitmaps(front), start, count)

  end = start + count
  if end > layout.granules or not granules.are_free(front, layout, start, end) { misled() }
  occupancy.flip_start(edit front, layout, start)
  occupancy.occupy_within(edit front, layout, start, end)
  start
}

// No proof says that the tree never overstates a run, so a block's bits are checked before it's
// made.
fn misled() -> never { panic("the tree leads to granules that aren't free") }

// This returns `start` so that its caller has nothing to keep across the call.
simd fn cut_from_long(edit front: [u8], layout: Layout, start: Count, count: Count) -> Count {
  proved require tables_track_bitmaps(layout, front), count >= 1, start + count <= layout.granules
  claim result == start
    and tables_track_bitmaps(layout, front)
    and layout.wrote_only([:stale_flags], old front, front)

  occupancy.mark_stale(edit front, layout, start, start + count)
  start
}

simd fn free_any(edit front: [u8], layout: Layout, start: Count) -> Count {
  spec before = layout.bitmaps(old front)
  proved require start < layout.granules
  proved require blocks_end_by(before, layout.granules), tables_track_bitmaps(layout, front)
  claim tables_track_bitmaps(layout, front)
  claim freed_block(before, layout.bitmaps(front), start, result)

  if not granules.is_start(front, layout, start) { return 0 }
  end = granules.block_end(front, layout, start)
  occupancy.flip_start(edit front, layout, start)
  occupancy.release(edit front, layout, start, end)
  end - start
}

simd fn free_short<levels>(edit front: [u8], layout: Layout, start: Count) -> Count {
  require start < layout.granules, front.size == layout.front_size
  spec maps = layout.bitmaps(old front)
  proved require levels == layout.top_level + 1,
    blocks_end_by(maps, layout.granules),
    tables_track_bitmaps(layout, front)
  claim tables_track_bitmaps(layout, front)
  claim freed_block(maps, layout.bitmaps(front), start, result)

  (index, bit) = (start / 64, start % 64)
  before = granules.load(front, layout, index)
  first_bit = u64(1) << bit
  if (before.starts & first_bit) == 0 { return 0 }

  // The short way is for a free run that begins after the word's first granule, and is short.
  ends = (~before.occupied | before.starts) & bits_above(bit)
  below = before.occupied & (first_bit - 1)
  above = before.occupied & (ends | (0 -% ends))
  beyond = if above == 0 { before.next_occupied.trailing_zeros() } else { 0 }
  length = above.trailing_zeros() + beyond - below.bit_width()
  proof ends_after(maps, start)
  if ends == 0 { return free_across<levels>(edit front, layout, start) }
  if below == 0 or length >= reach.long { return free_any(edit front, layout, start) }

  starts = before.starts ^ first_bit
  granules.store(edit front, layout, index, below | above, starts)
  proof freed_in_word(maps, layout.bitmaps(front), start)
  reach.raise(edit front, layout, levels - 1, index, length)
  proof {
    split_at(before.occupied, bit, ends)
    runs.around_bit(layout.bitmaps(front), index, bit)
    freed_short(
      layout,
      old front,
      front,
      start,
      start + ends.trailing_zeros() - bit,
      64 * index + below.bit_width(),
      length,
    )
  }

  proof directory.after_flipping(layout, old front, front, start)
  directory.note_starts(edit front, layout, index, before.starts, starts)
  ends.trailing_zeros() - bit
}

// Frees a block that reaches the end of its first word.
simd fn free_across<levels>(edit front: [u8], layout: Layout, start: Count) -> Count {
  require start < layout.granules, front.size == layout.front_size
  spec maps = layout.bitmaps(old front)
  proved require levels == layout.top_level + 1,
    blocks_end_by(maps, layout.granules),
    tables_track_bitmaps(layout, front)
  proved require has_start(maps, start)
  proved require every granule in start + 1..start / 64 * 64 + 64 { continues(maps, granule) }
  claim tables_track_bitmaps(layout, front)
  claim freed_block(maps, layout.bitmaps(front), start, result)

  (index, bit) = (start / 64, start % 64)
  if index + 1 == layout.words or (index + 1) % fan_out == 0 {
    return free_any(edit front, layout, start)
  }

  first = granules.load(front, layout, index)
  second = granules.load(front, layout, index + 1)

  ends = ~second.occupied | second.starts
  below = first.occupied & ~bits_from(bit)
  above = second.occupied & (ends | (0 -% ends))
  length = below.leading_zeros() + above.trailing_zeros()
  if length >= reach.long { return free_any(edit front, layout, start) }

  starts = first.starts ^ (u64(1) << bit)
  granules.store(edit front, layout, index, below, starts)
  granules.store(edit front, layout, index + 1, above, second.starts)
  proof freed_across(maps, layout.bitmaps(front), start)
  reach.raise_word(edit front, layout, index + 1, above.trailing_zeros())
  reach.raise(edit front, layout, levels - 1, index, length)
  proof {
    runs.at_word_ends(layout.bitmaps(front), index)
    runs.at_word_ends(layout.bitmaps(front), index + 1)
    freed_short(
      layout,
      old front,
      front,
      start,
      64 * index + 64 + ends.trailing_zeros(),
      64 * index + 64 - below.leading_zeros(),
      length,
    )
  }

  proof directory.after_flipping(layout, old front, front, start)
  directory.note_starts(edit front, layout, index, first.starts, starts)
  64 - bit + ends.trailing_zeros()
}
