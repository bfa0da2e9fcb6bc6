// Why each step of a change to a range leaves the tree in step with the bits.

part of occupancy

// Whether `bits` has one run of ones, which begins at `first`.
spec fn is_run(bits: u64, first: Int) -> Bool {
  opaque
  first < bits.bit_width()
    and (every bit in 0..64 { has(bits, bit) == (first <= bit < bits.bit_width()) })
}

// The reach that a word gets for a run of this length.
spec fn reach_for(word: u64, length: Int) -> Int {
  min(length, reach.long) + if word == 0 { 1 } else { 0 }
}

proof fn masks_are_runs(first: Bit, last: Bit) {
  claim is_run(bits_from(first), first) and is_run(bits_through(last), 0)
  claim first > last or is_run(bits_from(first) & bits_through(last), first)

  words.bitwise(bits_from(first), bits_through(last))
  prove bits_from(first).bit_width() == 64 and bits_through(last).bit_width() == last + 1 by bits
}

proof fn filled(layout: Layout, before: [u8], after: [u8], first: Count, end: Count) {
  spec (was, now) = (layout.bitmaps(before), layout.bitmaps(after))

  require leads_to_runs(layout, before), marked(was, now, 64 * first, 64 * end, occupied: true)
  require reach.has_words(layout, layout.reaches(before), layout.reaches(after), first, end, 0)

  require misses.has_only_forgotten(layout, before, after)

  claim reach.covers(layout, now, layout.reaches(after)) and misses.hide_no_fit(layout, after)

  runs.after_occupying(was, now)
  misses.after_occupying(layout, before, after)
}

proof fn emptied(layout: Layout, before: [u8], after: [u8], first: Count, end: Count) {
  spec (was, now) = (layout.bitmaps(before), layout.bitmaps(after))

  require leads_to_runs(layout, before),
    0 < first < end <= layout.words,
    is_occupied(was, 64 * first - 1)
  require marked(was, now, 64 * first, 64 * end, occupied: false)
  require reach.has_words(
    layout,
    layout.reaches(before),
    layout.reaches(after),
    first,
    end,
    reach.all_free,
  )

  require misses.has_only_forgotten(layout, before, after)
  require misses.are_forgotten(layout, after, 64 * first, 64 * end, layout.top_level)

  claim reach.covers(layout, now, layout.reaches(after)) and misses.hide_no_fit(layout, after)

  layout.is_counted(0)
  runs.after_freeing(was, now, 64 * first, 64 * end)
  runs.stop_at(was, 64 * first - 1)
  misses.after_change(layout, before, after, 64 * first, 64 * end)
  reach.after_freeing(
    layout,
    was,
    now,
    layout.reaches(before),
    layout.reaches(after),
    64 * first,
    64 * end,
  )
}

// The run that has the freed bits begins in their word, unless it's joined to the word before.
proof fn released(
  layout: Layout,
  before: [u8],
  after: [u8],
  index: Count,
  first: Bit,
  bits: u64,
  is_joined: Bool,
) {
  spec (was, now) = (layout.bitmaps(before), layout.bitmaps(after))
  spec word = occupied_bits(now, index)
  spec previous = occupied_bits(now, index - 1)
  spec below = word & ~bits_from(first)
  spec above = word & bits_from(first)
  spec beyond = if above == 0 { occupied_bits(now, index + 1).trailing_zeros() } else { 0 }
  spec length = above.trailing_zeros() + beyond - below.bit_width()
  spec reaches = layout.reaches(after)

  require leads_to_runs(layout, before), index < layout.words, is_run(bits, first)
  require every granule: Size {
    is_occupied(now, granule)
      == (is_occupied(was, granule) and not (granule / 64 == index and has(bits, granule % 64)))
  }

  require is_joined == (below == 0 and index > 0 and not is_occupied(now, 64 * index - 1))
  require every other: Count {
    reach_at(layout, reaches, 0, other) >= reach_at(layout, layout.reaches(before), 0, other)
  }

  require reach_at(layout, reaches, 0, index) >= reach_for(word, length)
  require if is_joined {
    reach_at(layout, reaches, 0, index - 1)
      >= reach_for(previous, previous.leading_zeros() + length)
  }

  require misses.has_only_forgotten(layout, before, after)
  require misses.are_forgotten(layout, after, 64 * index, 64 * index + 64, layout.top_level)
  require if is_joined {
    misses.are_forgotten(layout, after, 64 * index - 64, 64 * index, layout.top_level)
  }

  claim length + (if is_joined { previous.leading_zeros() } else { 0 }) >= reach.long
    or is_in_short_run(now, 64 * index + first)
  claim reach.covers(layout, now, reaches) and misses.hide_no_fit(layout, after)

  (start, end) = (64 * index + first, 64 * index + bits.bit_width())
  own = 64 * index + below.bit_width()
  low = if is_joined { 64 * index - previous.leading_zeros() } else { own }
  runs.after_freeing(was, now, start, end)
  runs.around_bit(now, index, first)
  if is_joined { runs.at_word_ends(now, index - 1) }
  if low > 0 and not (is_joined and previous == 0) { runs.stop_at(now, low - 1) }

  if length < reach.long { runs.stop_at(now, own + length) }
  prove length >= reach.long or end <= own + length
  prove every granule in low..end {
    needed_at(now, granule) <= reach_at(layout, reaches, 0, granule / 64)
  }

  misses.after_change(layout, before, after, low, end)
  reach.after_freeing(layout, was, now, layout.reaches(before), reaches, low, end)
}

// The tree has nothing to do with the start bits.
proof fn kept_occupied(layout: Layout, before: [u8], after: [u8]) {
  spec (was, now) = (layout.bitmaps(before), layout.bitmaps(after))

  require tables_track_bitmaps(layout, before),
    after.size == before.size,
    layout.wrote_only([:bitmaps, :directory], before, after)
  require every granule: Size { is_occupied(now, granule) == is_occupied(was, granule) }

  claim leads_to_runs(layout, after) and summaries.hide_no_long_run(layout, after)

  runs.after_occupying(was, now)
  summaries.after_short_change(layout, before, after)
  misses.after_occupying(layout, before, after)
  reach.after_occupying(layout, was, now, layout.reaches(before), layout.reaches(after))
}

// A tree of zeros hides nothing in bitmaps that have nothing free.
proof fn began(layout: Layout, front: [u8]) {
  require front.size == layout.front_size, every byte in layout.reaches(front) { byte == 0 }
  require every granule: Size { is_occupied(layout.bitmaps(front), granule) }
  require every byte in layout.stale(front) { byte == 0 }
  require every byte in layout.missed(front) { byte == 0 }
  require every byte in layout.lengths(front) { byte == 0 }
  claim leads_to_runs(layout, front) and summaries.hide_no_long_run(layout, front)

  summaries.cleared(layout, front)
  misses.cleared(layout, front)
  reach.cleared(layout, layout.reaches(front))
  reach.covers_nothing(layout, layout.bitmaps(front), layout.reaches(front))
}

spec fn is_in_short_run(maps: [u8], granule: Int) -> Bool {
  opaque
  every start in 0..=granule {
    start + room(maps, start) <= granule or room(maps, start) < reach.long
  }
}

proof fn occupied(layout: Layout, before: [u8], after: [u8]) {
  spec (was, now) = (layout.bitmaps(before), layout.bitmaps(after))

  require tables_track_bitmaps(layout, before), kept_starts(was, now)
  require layout.wrote_only([:bitmaps, :reaches, :misses], before, after)
  require every granule: Size {
    if is_occupied(was, granule) { is_occupied(now, granule) }
  }

  claim summaries.hide_no_long_run(layout, after)
    and directory.marks_starts(layout, now, layout.directory(after))

  runs.after_occupying(was, now)
  summaries.after_short_change(layout, before, after)
  directory.after_resizing(layout, before, after)
}

// Either the freed granules are in a short run, or the summaries near them have been marked.
proof fn summarized(
  layout: Layout,
  before: [u8],
  after: [u8],
  start: Count,
  end: Count,
  is_long: Bool,
) {
  spec (was, now) = (layout.bitmaps(before), layout.bitmaps(after))
  spec (low, high) = (max(start - reach.long, 0), min(end + reach.long, layout.granules))

  require summaries.hide_no_long_run(layout, before),
    layout.lengths(after) == layout.lengths(before)
  require start < end <= layout.granules, marked(was, now, start, end, occupied: false)
  require if is_long {
    stale_flags.has_sound_flags(layout, layout.stale(after))
      and stale_flags.has_marked(
        layout,
        layout.stale(before),
        layout.stale(after),
        low,
        high,
        layout.top_level,
      )
  } else {
    layout.stale(after) == layout.stale(before) and is_in_short_run(now, start)
  }

  claim summaries.hide_no_long_run(layout, after)

  if is_long {
    summaries.after_long_change(layout, before, after, start, end)
  } else {
    runs.after_freeing(was, now, start, end)
    runs.measure(now, start)
    summaries.after_short_change(layout, before, after)
  }
}
