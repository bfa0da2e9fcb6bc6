// Why going through a group's long runs leaves none of them out.

part of long_runs

proof fn listed_runs(layout: Layout, front: [u8], group: Count, runs: LongRuns) {
  spec (maps, reaches) = (layout.bitmaps(front), layout.reaches(front))

  require reach.hides_no_run(layout, front), runs.base == group * fan_out, runs.base < layout.words
  require every word in runs.base..runs.base + fan_out {
    has(runs.rest, word - runs.base) == (reach.reach_at(layout, reaches, 0, word) >= reach.long)
      and has(runs.all_free, word - runs.base)
        == (reach.reach_at(layout, reaches, 0, word) >= reach.all_free)
  }

  claim runs.are_of(layout, maps, group)
  claim every granule in group * group_granules..(group + 1) * group_granules {
    if room(maps, granule) >= reach.long { runs.has_left(granule) }
  }

  layout.is_counted(0)
  unfold reach.covers(layout, maps, reaches)
  prove every bit in 0..64 {
    if has(runs.rest, bit) or has(runs.all_free, bit) { runs.base + bit < layout.words }
  }

  prove every bit in 0..64 {
    has(runs.all_free, bit) or occupied_bits(maps, runs.base + bit) != 0
  } by {
    free_runs.measure(maps, 64 * (runs.base + bit))
    words.uniform()
  }
}

// The words that `next` reads are among the bitmaps.
proof fn has_next_run(layout: Layout, maps: [u8], runs: LongRuns) {
  spec first = runs.rest.trailing_zeros()
  spec stops = ~runs.all_free & bits_above(first)
  spec last = stops.trailing_zeros()

  require runs.are_of(layout, maps, runs.base / fan_out), runs.rest != 0

  claim first < last and runs.base + first < layout.words
  claim stops == 0
    or (last < 64
      and runs.base + last <= layout.words
      and occupied_bits(maps, runs.base + last) != 0)

  words.inverted(runs.all_free)
  words.bitwise(~runs.all_free, bits_above(first))
  words.lowest_bit(stops)
  prove last == first + 1 or has(runs.all_free, last - 1)
}

proof fn passed_run(
  layout: Layout,
  maps: [u8],
  before: LongRuns,
  after: LongRuns,
  start: Int,
  end: Int,
) {
  spec base = before.base
  spec first = before.rest.trailing_zeros()
  spec stops = ~before.all_free & bits_above(first)
  spec last = stops.trailing_zeros()

  require before.are_of(layout, maps, base / fan_out), before.rest != 0
  require after.base == base, after.all_free == before.all_free
  require start == (base + first + 1) * 64 - occupied_bits(maps, base + first).leading_zeros()
  require if stops == 0 {
    after.rest == 0 and end == (base + fan_out) * 64
  } else {
    after.rest == before.rest & bits_from(last)
      and end == (base + last) * 64 + occupied_bits(maps, base + last).trailing_zeros()
  }

  claim after.are_of(layout, maps, base / fan_out) and after.have_passed(before, maps, start, end)

  has_next_run(layout, maps, before)
  words.next_bit(before.rest)
  free_runs.at_word_ends(maps, base + first)
  if occupied_bits(maps, base + first) != 0 { free_runs.stop_at(maps, start - 1) }
  if stops != 0 {
    words.bitwise(before.rest, bits_from(last))
    free_runs.at_word_ends(maps, base + last)
  }

  prove every bit in 0..64 {
    has(after.rest, bit) == (has(before.rest, bit) and stops != 0 and bit >= last)
  }
}
