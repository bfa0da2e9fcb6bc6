// How the room at each granule follows from the bits, and from a change to them.

part of runs

pub proof fn measure(maps: [u8], granule: Size) {
  spec end = granule + room(maps, granule)

  decreases limit - granule

  claim is_free_run(maps, granule, end) and (end >= limit or is_occupied(maps, end))

  if granule < limit and not is_occupied(maps, granule) { measure(maps, granule + 1) }
}

// No run goes through an occupied granule.
pub proof fn stop_at(maps: [u8], stop: Size) {
  require is_occupied(maps, stop)
  claim every granule in 0..=stop { granule + room(maps, granule) <= stop } by {
    measure(maps, granule)
  }
}

pub proof fn after_occupying(before: [u8], after: [u8]) {
  require every granule: Size {
    if is_occupied(before, granule) { is_occupied(after, granule) }
  }

  claim has_no_new_room(before, after)

  prove every granule: Size { room(after, granule) <= room(before, granule) }
}

// A run that has grown reached the freed granules, and now has some of them.
pub proof fn after_freeing(before: [u8], after: [u8], start: Count, end: Count) {
  require marked(before, after, start, end, occupied: false)
  claim every granule: Size {
    room(after, granule) <= room(before, granule)
      or (granule < end and start <= granule + room(before, granule))
  }
}

// The freed granules are now in a run that's within `low..high`.
pub proof fn after_freeing_between(
  before: [u8],
  after: [u8],
  start: Count,
  end: Count,
  low: Count,
  high: Size,
) {
  require marked(before, after, start, end, occupied: false), 0 < low <= start < end <= high
  require is_occupied(before, low - 1), is_occupied(after, high)
  claim every granule: Size {
    room(after, granule)
      <= if low <= granule < end { high - granule } else { room(before, granule) }
  }

  claim has_new_room_in(before, after, low, end)

  after_freeing(before, after, start, end)
  stop_at(before, low - 1)
  stop_at(after, high)
}

// The ends of the run that has bit `first` of a word, as the code finds them.
pub proof fn around_bit(maps: [u8], index: Count, first: Bit) {
  spec word = occupied_bits(maps, index)
  spec below = word & ~bits_from(first)
  spec above = word & bits_from(first)
  spec beyond = if above == 0 { occupied_bits(maps, index + 1).trailing_zeros() } else { 0 }
  spec high = above.trailing_zeros() + beyond

  claim below.bit_width() <= first <= high
  claim if below == 0 {
    below.bit_width() == 0
  } else {
    below.bit_width() > 0 and is_occupied(maps, 64 * index + below.bit_width() - 1)
  }

  claim high == 128 or is_occupied(maps, 64 * index + high)

  words.highest_bit(below)
}

// The runs at a word's two ends.
pub proof fn at_word_ends(maps: [u8], index: Size) {
  spec word = occupied_bits(maps, index)

  claim (word == 0) == (word.leading_zeros() == 64) and (word == 0) == (word.trailing_zeros() == 64)
  claim word == 0 or is_occupied(maps, 64 * index + word.trailing_zeros())
  claim word == 0 or is_occupied(maps, 64 * index + 63 - word.leading_zeros())
  claim ((word >> 63) != 0) == is_occupied(maps, 64 * index + 63)

  words.highest_bit(word)
  prove ((word >> 63) != 0) == has(word, 63) by bits
}

pub proof fn aligned_less(lower: Order, order: Order) {
  require lower <= order
  claim every granule: Size {
    if is_aligned(order, granule) { is_aligned(lower, granule) }
  }
}

// A run ends in the same place, from whichever of its granules it's measured.
pub proof fn measure_inside(maps: [u8], start: Size, inside: Size) {
  require start <= inside <= start + room(maps, start)
  claim inside + room(maps, inside) == start + room(maps, start)
}

pub proof fn rounded_up(order: Order, start: Size) {
  spec step = 1 << order
  spec end = (start + step - 1) & ~(step - 1)

  claim end >= start and (every granule in start..end { not is_aligned(order, granule) })

  prove start <= end < start + step and end % step == 0
}

// Wherever there's room for a request in bytes, it fits in granules, and isn't refused out of hand.
pub proof fn room_is_a_fit(layout: Layout, maps: [u8], alignment: Int, count: Int) {
  spec order = layout.order_for(alignment)

  require meaning.bitmaps_describe_blocks(layout, maps), alignment.is_power_of_two(), count >= 1

  claim every offset: Int {
    start = offset / layout.granule
    if offset % alignment == 0 and meaning.has_room(layout, maps, offset, count * layout.granule) {
      start * layout.granule == offset
        and 0 <= start < layout.granules
        and fits(maps, count, order, start)
        and count <= meaning.free_below(maps, layout.granules)
        and order <= layout.max_order
    }
  } by {
    first = offset / layout.granule
    prove first * layout.granule == offset and first >= 0
    whole(first + count, layout.granule)
    prove is_free_run(maps, first, first + count)
    prove not is_occupied(maps, first)
    prove first > 0 and first + count <= layout.granules
    measure(maps, first)
    meaning.counted(maps, first, first + count, layout.granules)
    layout.aligns(alignment, first)
    unfold is_aligned(order, first)
    layout.is_low_order(order, first)
  }
}
