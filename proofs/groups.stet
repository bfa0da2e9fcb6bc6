// Why a group's summary understates none of its long runs.

part of summaries

// Whether a group's summary allows for the long runs that have been passed, and for one that only
// ends in the group's first word.
spec fn bounds_passed(summary: Summary, maps: [u8], runs: LongRuns) -> Bool {
  opaque
  (low, high) = (runs.low(), runs.low() + group_granules)
  0 <= summary.leading <= (if has(runs.rest, 0) { 64 } else { group_granules })
    and 0 <= summary.trailing <= (if runs.rest != 0 { 0 } else { group_granules })
    and (every granule: Size {
      runs.has_left(granule)
        or (granule < low and granule + room(maps, granule) >= low + 64)
        or bound_run(maps, granule, low, high, summary.leading, summary.longest, summary.trailing)
    })
}

proof fn began_group(layout: Layout, front: [u8], runs: LongRuns, summary: Summary) {
  spec (maps, reaches, low) = (layout.bitmaps(front), layout.reaches(front), runs.low())

  require reach.hides_no_run(layout, front),
    summary.trailing == 0,
    summary.longest == summary.leading
  require every granule in low..low + group_granules {
    if room(maps, granule) >= reach.long { runs.has_left(granule) }
  }

  require summary.leading
    == if runs.base > 0 and reach.reach_at(layout, reaches, 0, runs.base - 1) >= reach.long {
      occupied_bits(maps, runs.base).trailing_zeros()
    } else {
      0
    }

  claim bounds_passed(summary, maps, runs)

  free_runs.at_word_ends(maps, runs.base)
  if occupied_bits(maps, runs.base) != 0 {
    free_runs.stop_at(maps, low + occupied_bits(maps, runs.base).trailing_zeros())
  }

  prove every granule in 0..low {
    end = granule + room(maps, granule)
    if room(maps, granule) >= reach.long and low < end < low + 64 { end - low <= summary.leading }
  } by {
    free_runs.measure_inside(maps, granule, granule + room(maps, granule) - 64)
    unfold reach.covers(layout, maps, reaches)
    prove reach.reach_at(layout, reaches, 0, runs.base - 1) >= reach.long
  }
}

proof fn ended_group(maps: [u8], runs: LongRuns, summary: Summary) {
  spec (low, high) = (runs.low(), runs.low() + group_granules)

  require bounds_passed(summary, maps, runs), every granule: Size { not runs.has_left(granule) }

  claim summary.bounds(maps, low, high)

  prove every granule: Size {
    bound_run(maps, granule, low, high, summary.leading, summary.longest, summary.trailing)
  } by {
    if granule < low and granule + room(maps, granule) >= low {
      free_runs.measure_inside(maps, granule, low)
    }
  }
}
