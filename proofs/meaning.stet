// What follows for a heap's blocks from a change to its bits, and how granules turn into bytes.

part of meaning

pub proof fn measured(layout: Layout, maps: [u8], start: Size) {
  spec length = block_length_at(layout, maps, start)

  require blocks_end_by(maps, layout.granules)

  claim (length > 0) == (start < layout.granules and has_start(maps, start))
  claim length == 0 or (runs_to(maps, start, start + length) and start + length <= layout.granules)
}

// A block ends at the first granule that doesn't continue it, however that was found.
pub proof fn ends_at(layout: Layout, maps: [u8], start: Size, end: Int) {
  require blocks_end_by(maps, layout.granules), start < layout.granules
  require has_start(maps, start), runs_to(maps, start, end)
  claim block_length_at(layout, maps, start) == end - start
}

// Changing one block's bits, into granules that were free, leaves every other block as it was.
pub proof fn after_rewrite(layout: Layout, before: [u8], after: [u8], start: Count, now: Count) {
  spec was = block_length_at(layout, before, start)

  require bitmaps_describe_blocks(layout, before), was > 0 or now > 0
  require is_free_run(before, start + was, start + now), rewrote(before, after, start, was, now)

  claim bitmaps_describe_blocks(layout, after)
  claim every other: Size {
    block_length_at(layout, after, other)
      == if other == start { now } else { block_length_at(layout, before, other) }
  }

  claim every offset: Int {
    size_at(layout, after, offset)
      == if offset == start * layout.granule {
        now * layout.granule
      } else {
        size_at(layout, before, offset)
      }
  }

  claim free_below(after, layout.granules) == free_below(before, layout.granules) + was - now

  prove layout.first_usable() <= start and start + max(was, now) <= layout.granules
  prove not continues(before, start + max(was, now))
  prove every other: Size {
    block_length_at(layout, after, other)
      == if other == start { now } else { block_length_at(layout, before, other) }
  } by {
    measured(layout, before, other)
    measured(layout, after, other)
    length = if other == start { now } else { block_length_at(layout, before, other) }
    if length > 0 { ends_at(layout, after, other, other + length) }
  }

  sizes_follow(layout, before, after, start, now)
  recounted(before, after, start + min(was, now), start + max(was, now), now > was, layout.granules)
}

proof fn sizes_follow(layout: Layout, before: [u8], after: [u8], start: Count, now: Count) {
  require every other: Size {
    block_length_at(layout, after, other)
      == if other == start { now } else { block_length_at(layout, before, other) }
  }

  claim every offset: Int {
    size_at(layout, after, offset)
      == if offset == start * layout.granule {
        now * layout.granule
      } else {
        size_at(layout, before, offset)
      }
  } by {
    unfold size_at(layout, after, offset)
  }
}

// The granules `start..end` have all gone one way.
pub proof fn recounted(
  before: [u8],
  after: [u8],
  start: Size,
  end: Size,
  occupied: Bool,
  limit: Count,
) {
  spec changed = min(end, limit) - min(start, limit)

  require start <= end, marked(before, after, start, end, occupied)
  require every granule in start..end { is_occupied(before, granule) != occupied }
  decreases limit

  claim free_below(after, limit)
    == free_below(before, limit) + if occupied { -changed } else { changed }

  if limit > 0 { recounted(before, after, start, end, occupied, limit - 1) }
}

// A free run is counted among the free granules.
pub proof fn counted(maps: [u8], start: Size, end: Size, limit: Count) {
  require is_free_run(maps, start, end)
  decreases limit
  claim free_below(maps, limit) >= min(end, limit) - start

  if limit > 0 { counted(maps, start, end, limit - 1) }
}

// A new heap has no blocks, and all that's past its front is free.
pub proof fn emptied(layout: Layout, full: [u8], maps: [u8]) {
  spec first = layout.first_usable()

  require first < layout.granules, every granule: Size { is_occupied(full, granule) }
  require marked(full, maps, first, layout.granules, occupied: false)
  require every granule: Size { has_start(maps, granule) == (granule == layout.granules) }

  claim bitmaps_describe_blocks(layout, maps) by {
    unfold occupied_granules_have_owners(layout, maps)
  }

  claim free_below(maps, layout.granules) == layout.granules - first
  claim every offset: Int { size_at(layout, maps, offset) == 0 }

  none_free(full, layout.granules)
  recounted(full, maps, first, layout.granules, false, layout.granules)
}

proof fn none_free(maps: [u8], limit: Count) {
  require every granule: Size { is_occupied(maps, granule) }
  decreases limit
  claim free_below(maps, limit) == 0

  if limit > 0 { none_free(maps, limit - 1) }
}

// What's at an offset, in terms of the granule that begins there.
pub proof fn sized(layout: Layout, maps: [u8], offset: Int) {
  spec start = offset / layout.granule
  spec size = size_at(layout, maps, offset)

  require bitmaps_describe_blocks(layout, maps)

  claim if offset >= 0 and offset % layout.granule == 0 and start < layout.granules {
    start >= 0
      and start * layout.granule == offset
      and size == block_length_at(layout, maps, start) * layout.granule
      and (size > 0) == has_start(maps, start)
  } else {
    size == 0
  }

  // These keep the proof quick in a program that imports the package, where none is saved.
  unfold occupied_granules_have_owners(layout, maps)
  unfold size_at(layout, maps, offset)
  unfold block_length_at(layout, maps, start)
}

pub proof fn room_in_bytes(layout: Layout, maps: [u8], start: Size, count: Int) {
  require start <= layout.granules
  claim has_room(layout, maps, start * layout.granule, count * layout.granule)
    == is_free_run(maps, start, start + count)
}

pub proof fn is_past_front(layout: Layout, maps: [u8], start: Size) {
  require bitmaps_describe_blocks(layout, maps), block_length_at(layout, maps, start) > 0
  claim start >= layout.first_usable() > 0
}

pub proof fn is_inside(layout: Layout, maps: [u8], offset: Int) {
  spec size = size_at(layout, maps, offset)

  require bitmaps_describe_blocks(layout, maps)

  claim size == 0
    or (layout.front_size <= offset and offset + size <= layout.granules * layout.granule)

  sized(layout, maps, offset)

  // A block is past the front, and ends by the last granule.
  if size > 0 {
    is_past_front(layout, maps, offset / layout.granule)
    measured(layout, maps, offset / layout.granule)
  }
}

pub proof fn are_apart(layout: Layout, maps: [u8], low: Int, high: Int) {
  spec (first, second) = (low / layout.granule, high / layout.granule)

  require bitmaps_describe_blocks(layout, maps), low < high
  require size_at(layout, maps, low) > 0, size_at(layout, maps, high) > 0

  claim low + size_at(layout, maps, low) <= high

  sized(layout, maps, low)
  sized(layout, maps, high)
  measured(layout, maps, first)

  // A block stops at the next start bit, if not before.
  prove first < second and first + block_length_at(layout, maps, first) <= second
}

pub proof fn room_between_blocks(
  layout: Layout,
  maps: [u8],
  offset: Size,
  size: Size,
  region_size: Size,
) {
  spec is_clear = every other: Int {
    size_at(layout, maps, other) == 0
      or other + size_at(layout, maps, other) <= offset
      or offset + size <= other
  }

  require bitmaps_describe_blocks(layout, maps), layout.granules == region_size / layout.granule
  require size > 0, offset % layout.granule == 0, size % layout.granule == 0

  claim has_room(layout, maps, offset, size)
    == (layout.front_size <= offset and offset + size <= region_size and is_clear)

  (start, end) = (offset / layout.granule, offset / layout.granule + size / layout.granule)
  prove offset == start * layout.granule and offset + size == end * layout.granule
  whole(end, layout.granule)
  if is_free_run(maps, start, end) {
    free_run_is_inside(maps, layout.first_usable(), layout.granules, start, end)
    prove every other: Int {
      size_at(layout, maps, other) == 0
        or other + size_at(layout, maps, other) <= offset
        or offset + size <= other
    } by {
      sized(layout, maps, other)
      first = other / layout.granule
      if size_at(layout, maps, other) > 0 {
        measured(layout, maps, first)
        avoids_free_run(maps, first, first + block_length_at(layout, maps, first), start, end)
      }
    }
  } else if layout.first_usable() <= start and end <= layout.granules and is_clear {
    prove every granule in start..end { not is_occupied(maps, granule) } by {
      first = owner(maps, granule)
      owned(layout, maps, granule)
      sized(layout, maps, first * layout.granule)
      prove (first + block_length_at(layout, maps, first)) * layout.granule > offset
    }
  }
}

// The front's granules are occupied, and so are those past the last.
proof fn free_run_is_inside(maps: [u8], first: Size, granules: Count, start: Size, end: Int) {
  require blocks_end_by(maps, granules), every granule in 0..first { continues(maps, granule) }
  require start < end, is_free_run(maps, start, end)
  claim first <= start and end <= granules
}

// A block is all occupied, so it can't have any of a free run.
proof fn avoids_free_run(maps: [u8], block: Size, block_end: Int, start: Size, end: Int) {
  require is_occupied(maps, block), runs_to(maps, block, block_end)
  require start < end, is_free_run(maps, start, end)
  claim block_end <= start or end <= block
}

// Where the block that has this granule begins.
spec fn owner(maps: [u8], granule: Int) -> Int {
  decreases granule

  if granule > 0 and continues(maps, granule) { owner(maps, granule - 1) } else { granule }
}

proof fn owned(layout: Layout, maps: [u8], granule: Count) {
  spec first = owner(maps, granule)

  require bitmaps_describe_blocks(layout, maps), layout.first_usable() <= granule < layout.granules
  require is_occupied(maps, granule)
  decreases granule

  claim 0 <= first <= granule < first + block_length_at(layout, maps, first)

  if continues(maps, granule) { owned(layout, maps, granule - 1) }
}

pub proof fn in_order(layout: Layout, start: Count) {
  claim every offset: Int {
    if offset >= 0 and start <= offset / layout.granule { start * layout.granule <= offset }
  }
}

// Each byte of a block is in a live granule.
pub proof fn block_is_live(layout: Layout, maps: [u8], offset: Int, at: Int) {
  require bitmaps_describe_blocks(layout, maps),
    offset <= at < offset + size_at(layout, maps, offset)
  claim is_live(layout, maps, at / layout.granule)

  start = offset / layout.granule
  sized(layout, maps, offset)
  prove start <= at / layout.granule < start + block_length_at(layout, maps, start)
}

// The bits that are saved decide every block.
pub proof fn same_bits(layout: Layout, maps: [u8], other: Layout, others: [u8]) {
  require bitmaps_describe_blocks(layout, maps), bitmaps_describe_blocks(other, others)
  require layout.granule == other.granule, layout.granules == other.granules
  require every granule: Size {
    is_live(layout, maps, granule) == is_live(other, others, granule)
  }

  require every granule in 0..layout.granules {
    has_start(maps, granule) == has_start(others, granule)
  }

  claim every offset: Int {
    size_at(layout, maps, offset) == size_at(other, others, offset)
  }

  prove every granule: Size { continues(maps, granule) == continues(others, granule) }
  prove every offset: Int {
    size_at(layout, maps, offset) == size_at(other, others, offset)
  } by {
    sized(layout, maps, offset)
    sized(other, others, offset)
    start = offset / layout.granule
    if size_at(layout, maps, offset) > 0 {
      ends_at(other, others, start, start + block_length_at(layout, maps, start))
    }
  }
}
