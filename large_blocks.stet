// Remembers where a few large blocks end. Finding that in the bitmaps takes a read for each 64
// granules, which a buffer that grows in small steps would pay at every step.

import ./layout { Count }

// A smaller block's bits are in a few cache lines.
pub const min_granules = 512

const slots = 8

// An unused slot has a start of 0, where no block can be.
pub type LargeBlocks {
  starts: [Count; slots] = [0; slots],
  ends: [Count; slots] = [0; slots],
  // While every slot is in use, they're taken over in turn.
  next: Slot = 0,
}
  claim every slot in 0..slots {
    every other in 0..slot { @starts[slot] == 0 or @starts[slot] != @starts[other] }
  }

type Slot = Int where 0 <= it < slots

// Whether a block is remembered as having the granules `start..end`.
pub spec fn LargeBlocks.has(self, start: Int, end: Int) -> Bool {
  opaque
  start > 0 and any slot in 0..slots { @starts[slot] == start and @ends[slot] == end }
}

// Whether every slot is taken by a block other than the one at `start`.
spec fn LargeBlocks.has_no_slot_for(self, start: Int) -> Bool {
  every slot in 0..slots { @starts[slot] != 0 and @starts[slot] != start }
}

pub fn LargeBlocks.new() -> LargeBlocks {
  claim every start: Count, end: Count { not result.has(start, end) }

  LargeBlocks {}
}

// The granule after the last one of the block that begins at `start`, if that's remembered.
pub inline fn LargeBlocks.end_of(self, start: Count) -> Count? {
  claim if result is some(end) { start == 0 or @has(start, end) }
  claim every end: Count {
    if @has(start, end) { result == end }
  }

  @ends[try @starts.find(start)]
}

// Records a block's new end. It has to be called whenever a large block is resized.
pub fn LargeBlocks.note(edit self, start: Count, end: Count) {
  claim every other: Count, other_end: Count {
    if @has(other, other_end) {
      if other == start {
        other_end == end and end - start >= min_granules
      } else {
        (old self).has(other, other_end)
      }
    }
  }

  // A large block is remembered, and no other is forgotten unless this one is the ninth.
  claim if start > 0 and end - start >= min_granules { @has(start, end) }
  claim every other: Count, other_end: Count {
    if other != start and (old self).has(other, other_end) {
      @has(other, other_end) or (end - start >= min_granules and (old self).has_no_slot_for(start))
    }
  }

  if end - start < min_granules { return @forget(start) }
  if (@starts.find(start) else @starts.find(0)) is some(slot) {
    (@starts[slot], @ends[slot]) = (start, end)
  } else {
    (@starts[@next], @ends[@next]) = (start, end)
    @next = (@next + 1) % slots
  }
}

// It has to be called whenever a large block is freed.
pub fn LargeBlocks.forget(edit self, start: Count) {
  claim every other: Count, end: Count {
    @has(other, end) == (other != start and (old self).has(other, end))
  }

  if @starts.find(start) is some(slot) { @starts[slot] = 0 }
}
