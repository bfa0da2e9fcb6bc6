// Why going through a group's long runs leaves none of them out.

part of summaries

// Whether the words that aren't marked as all free aren't, and no padding is marked at all.
pub spec fn LongRuns.are_of(self, layout: Layout, maps: [u8], group: Int) -> Bool {
  opaque
  @base == group * fan_out
    and @base < layout.words
    and (every bit in 0..64 {
      if has(@rest, bit) or has(@all_free, bit) { @base + bit < layout.words }
    })
    and (every bit in 0..64 { has(@all_free, bit) or occupied_bits(maps, @base + bit) != 0 })
}

// Whether a granule is in a word whose long run is still to come.
pub spec fn LongRuns.has_left(self, granule: Int) -> Bool { has(@rest, granule / 64 - @base) }

pub spec fn LongRuns.low(self) -> Int { @base * 64 }

// Whether each long run that was left either is within `start..end`, as far as the group goes, or
// is still left and begins near its end or after it.
pub spec fn LongRuns.have_passed(self, before: LongRuns, maps: [u8], start: Int, end: Int) -> Bool {
  high = @low() + group_granules
  @low() <= start <= end <= high
    and (start > @low() or (has(before.rest, 0) and end - start >= 64))
    and not has(@rest, 0)
    and before.rest != 0
    and (end < high or @rest == 0)
    and (every granule: Size {
      if before.has_left(granule) and room(maps, granule) >= reach.long {
        if @has_left(granule) {
          granule + 64 > end
        } else {
          start <= granule and min(granule + room(maps, granule), high) <= end
        }
      }
    })
}

proof fn listed_runs(layout: Layout, front: [u8], group: Count, runs: LongRuns) {
  spec (maps, reaches) = (layout.bitmaps(front), layout.reaches(front))

  require reach.hides_no_run(layout, front), runs.base == group * fan_out, runs.base < layout.words
  require every word in runs.base..runs.base + fan_out {
    has(runs.rest, word - runs.base) == (reach.reach_at(layout, reaches, 0, word) >= reach.long)
      and has(runs.all_free, word - runs.base)
        == (reach.reach_at(layout, reaches, 0, word) >= reach.all_free)
  }

  claim runs.are_of(layout, maps, group)
  claim every granule in group * group_granules..(group + 1) * group_granules {
    if room(maps, granule) >= reach.long { runs.has_left(granule) }
  }

  layout.is_counted(0)
  unfold reach.covers(layout, maps, reaches)
  prove every bit in 0..64 {
    if has(runs.rest, bit) or has(runs.all_free, bit) { runs.base + bit < layout.words }
  }

  prove every bit in 0..64 {
    has(runs.all_free, bit) or occupied_bits(maps, runs.base + bit) != 0
  } by {
    free_runs.measure(maps, 64 * (runs.base + bit))
    words.uniform()
  }
}

// The words that `next` reads are among the bitmaps.
proof fn has_next_run(layout: Layout, maps: [u8], runs: LongRuns) {
  spec first = runs.rest.trailing_zeros()
  spec stops = ~runs.all_free & bits_above(first)
  spec last = stops.trailing_zeros()

  require runs.are_of(layout, maps, runs.base / fan_out), runs.rest != 0

  claim first < last and runs.base + first < layout.words
  claim stops == 0
    or (last < 64
      and runs.base + last <= layout.words
      and occupied_bits(maps, runs.base + last) != 0)

  words.inverted(runs.all_free)
  words.bitwise(~runs.all_free, bits_above(first))
  words.lowest_bit(stops)
  prove last == first + 1 or has(runs.all_free, last - 1)
}

proof fn passed_run(
  layout: Layout,
  maps: [u8],
  before: LongRuns,
  after: LongRuns,
  start: Int,
  end: Int,
) {
  spec base = before.base
  spec first = before.rest.trailing_zeros()
  spec stops = ~before.all_free & bits_above(first)
  spec last = stops.trailing_zeros()

  require before.are_of(layout, maps, base / fan_out), before.rest != 0
  require after.base == base, after.all_free == before.all_free
  require start == (base + first + 1) * 64 - occupied_bits(maps, base + first).leading_zeros()
  require if stops == 0 {
    after.rest == 0 and end == (base + fan_out) * 64
  } else {
    after.rest == before.rest & bits_from(last)
      and end == (base + last) * 64 + occupied_bits(maps, base + last).trailing_zeros()
  }

  claim after.are_of(layout, maps, base / fan_out) and after.have_passed(before, maps, start, end)

  has_next_run(layout, maps, before)
  words.next_bit(before.rest)
  free_runs.at_word_ends(maps, base + first)
  if occupied_bits(maps, base + first) != 0 { free_runs.stop_at(maps, start - 1) }
  if stops != 0 {
    words.bitwise(before.rest, bits_from(last))
    free_runs.at_word_ends(maps, base + last)
  }

  prove every bit in 0..64 {
    has(after.rest, bit) == (has(before.rest, bit) and stops != 0 and bit >= last)
  }
}

// Whether a group's summary allows for the long runs that have been passed, and for one that only
// ends in the group's first word.
spec fn bounds_passed(summary: Summary, maps: [u8], runs: LongRuns) -> Bool {
  opaque
  (low, high) = (runs.low(), runs.low() + group_granules)
  0 <= summary.leading <= (if has(runs.rest, 0) { 64 } else { group_granules })
    and 0 <= summary.trailing <= (if runs.rest != 0 { 0 } else { group_granules })
    and (every granule: Size {
      runs.has_left(granule)
        or (granule < low and granule + room(maps, granule) >= low + 64)
        or bound_run(maps, granule, low, high, summary.leading, summary.longest, summary.trailing)
    })
}

proof fn began_group(layout: Layout, front: [u8], runs: LongRuns, summary: Summary) {
  spec (maps, reaches, low) = (layout.bitmaps(front), layout.reaches(front), runs.low())

  require reach.hides_no_run(layout, front),
    summary.trailing == 0,
    summary.longest == summary.leading
  require every granule in low..low + group_granules {
    if room(maps, granule) >= reach.long { runs.has_left(granule) }
  }

  require summary.leading
    == if runs.base > 0 and reach.reach_at(layout, reaches, 0, runs.base - 1) >= reach.long {
      occupied_bits(maps, runs.base).trailing_zeros()
    } else {
      0
    }

  claim bounds_passed(summary, maps, runs)

  free_runs.at_word_ends(maps, runs.base)
  if occupied_bits(maps, runs.base) != 0 {
    free_runs.stop_at(maps, low + occupied_bits(maps, runs.base).trailing_zeros())
  }

  prove every granule in 0..low {
    end = granule + room(maps, granule)
    if room(maps, granule) >= reach.long and low < end < low + 64 { end - low <= summary.leading }
  } by {
    free_runs.measure_inside(maps, granule, granule + room(maps, granule) - 64)
    unfold reach.covers(layout, maps, reaches)
    prove reach.reach_at(layout, reaches, 0, runs.base - 1) >= reach.long
  }
}

proof fn ended_group(maps: [u8], runs: LongRuns, summary: Summary) {
  spec (low, high) = (runs.low(), runs.low() + group_granules)

  require bounds_passed(summary, maps, runs), every granule: Size { not runs.has_left(granule) }

  claim summary.bounds(maps, low, high)

  prove every granule: Size {
    bound_run(maps, granule, low, high, summary.leading, summary.longest, summary.trailing)
  } by {
    if granule < low and granule + room(maps, granule) >= low {
      free_runs.measure_inside(maps, granule, low)
    }
  }
}
