// Lists the long free runs of one group, from the lowest up, for a summary or a search.

part proofs/long_runs

import ./granules { occupied_word }
import ./layout { Count, Layout, fan_out, group_granules }
import ./meaning { occupied_bits }
import ./reach
import ./runs as free_runs { room }
import ./words { bits_above, bits_from, has }

pub type LongRuns {
  // The group's first word.
  pub readonly base: Count,
  // These have a bit for each word in which a long run is still to come, and each that's all free.
  pub readonly rest: u64,
  all_free: u64,
}

pub inline fn LongRuns.new(front: [u8], layout: Layout, group: Count) -> LongRuns {
  proved require reach.hides_no_run(layout, front), layout.has_family(0, group * fan_out)
  claim result.are_of(layout, layout.bitmaps(front), group)
    and result.low() == group * group_granules
  claim every granule in group * group_granules..(group + 1) * group_granules {
    if room(layout.bitmaps(front), granule) >= reach.long { result.has_left(granule) }
  }

  base = group * fan_out
  runs = LongRuns {
    base,
    rest: reach.at_least(front, layout, 0, base, reach.long),
    all_free: reach.at_least(front, layout, 0, base, reach.all_free),
  }

  proof listed_runs(layout, front, group, runs)
  runs
}

// Returns the start and the end of the next run that has a long stretch beginning in the group.
// It's cut off at the group's edges.
pub inline fn LongRuns.next(edit self, front: [u8], layout: Layout) -> (Size, Size)? {
  spec maps = layout.bitmaps(front)
  spec group = old @base / fan_out
  proved require front.size == layout.front_size, @are_of(layout, maps, group)
  claim @are_of(layout, maps, group) and @base == old @base
  claim match result {
    some((start, end)) => @have_passed(old self, maps, start, end)
    none => every granule: Size { not (old self).has_left(granule) }
  }

  if @rest == 0 { return none }
  first = @rest.trailing_zeros()
  proof has_next_run(layout, maps, self)
  start = (@base + first + 1) * 64 - occupied_word(front, layout, @base + first).leading_zeros()

  stops = ~@all_free & bits_above(first)
  if stops == 0 {
    @rest = 0
    proof passed_run(layout, maps, old self, self, start, (@base + fan_out) * 64)
    return (start, (@base + fan_out) * 64)
  }

  last = stops.trailing_zeros()
  @rest &= bits_from(last)
  end = (@base + last) * 64 + occupied_word(front, layout, @base + last).trailing_zeros()
  proof passed_run(layout, maps, old self, self, start, end)
  (start, end)
}

// The claims above are written in terms of these definitions, which are never compiled.

// Whether the words that aren't marked as all free aren't, and no padding is marked at all.
pub spec fn LongRuns.are_of(self, layout: Layout, maps: [u8], group: Int) -> Bool {
  opaque
  @base == group * fan_out
    and @base < layout.words
    and (every bit in 0..64 {
      if has(@rest, bit) or has(@all_free, bit) { @base + bit < layout.words }
    })
    and (every bit in 0..64 { has(@all_free, bit) or occupied_bits(maps, @base + bit) != 0 })
}

// Whether a granule is in a word whose long run is still to come.
pub spec fn LongRuns.has_left(self, granule: Int) -> Bool { has(@rest, granule / 64 - @base) }

pub spec fn LongRuns.low(self) -> Int { @base * 64 }

// Whether each long run that was left either is within `start..end`, as far as the group goes, or
// is still left and begins near its end or after it.
pub spec fn LongRuns.have_passed(self, before: LongRuns, maps: [u8], start: Int, end: Int) -> Bool {
  high = @low() + group_granules
  @low() <= start <= end <= high
    and (start > @low() or (has(before.rest, 0) and end - start >= 64))
    and not has(@rest, 0)
    and before.rest != 0
    and (end < high or @rest == 0)
    and (every granule: Size {
      if before.has_left(granule) and room(maps, granule) >= reach.long {
        if @has_left(granule) {
          granule + 64 > end
        } else {
          start <= granule and min(granule + room(maps, granule), high) <= end
        }
      }
    })
}
