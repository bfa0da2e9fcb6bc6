// Why the words' reaches never understate their runs.

part of reach

pub spec fn is_enough(word: u64, next: u64, value: Int) -> Bool {
  opaque
  words.has_no_run_over(~word, value)
    and (word.leading_zeros() == 0
      or min(word.leading_zeros() + next.trailing_zeros(), long) <= value)
    and (word != 0 or value >= all_free)
}

pub spec fn covers_word(maps: [u8], index: Int, value: Int) -> Bool {
  every granule in 64 * index..64 * index + 64 { needed_at(maps, granule) <= value }
}

pub proof fn measured_word(maps: [u8], index: Count, value: Reach) {
  spec word = occupied_bits(maps, index)

  require is_enough(word, occupied_bits(maps, index + 1), value)

  claim covers_word(maps, index, value)

  unfold is_enough(word, occupied_bits(maps, index + 1), value)
  runs.at_word_ends(maps, index)
  runs.at_word_ends(maps, index + 1)
  prove every granule in 64 * index..64 * index + 64 { needed_at(maps, granule) <= value } by {
    runs.measure(maps, granule)
    end = min(granule % 64 + room(maps, granule), 64)
    prove every bit in granule % 64..end { has(~word, bit) } by {
      prove not is_occupied(maps, 64 * index + bit)
    }

    prove words.has_ones(~word, granule % 64, end)
  }
}

// Occupying granules makes no run longer, so only a word that's been given a new reach matters.
pub proof fn after_occupying(layout: Layout, before: [u8], after: [u8], was: [u8], now: [u8]) {
  require covers(layout, before, was), has_no_new_room(before, after)
  require every word: Count {
    reach_at(layout, now, 0, word) == reach_at(layout, was, 0, word)
      or covers_word(after, word, reach_at(layout, now, 0, word))
  }

  claim covers(layout, after, now)
}

pub proof fn after_freeing(
  layout: Layout,
  before: [u8],
  after: [u8],
  was: [u8],
  now: [u8],
  low: Int,
  end: Int,
) {
  require covers(layout, before, was), has_new_room_in(before, after, low, end)
  require every word: Count {
    reach_at(layout, now, 0, word) >= min(reach_at(layout, was, 0, word), all_free)
  }

  require every granule in low..end {
    needed_at(after, granule) <= reach_at(layout, now, 0, granule / 64)
  }

  claim covers(layout, after, now)
}

pub proof fn covers_nothing(layout: Layout, maps: [u8], reaches: [u8]) {
  require every granule: Size { is_occupied(maps, granule) }
  claim covers(layout, maps, reaches)
}

// No run goes past the last word.
pub proof fn is_inside(layout: Layout, front: [u8], granule: Size) {
  spec maps = layout.bitmaps(front)

  require hides_no_run(layout, front), room(maps, granule) > 0

  claim granule + room(maps, granule) <= 64 * layout.words

  last = granule + room(maps, granule) - 1
  is_below(layout, layout.reaches(front), 0, last)
}
