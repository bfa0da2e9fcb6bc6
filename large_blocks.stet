// Remembers where a few large blocks end. Finding that in the bitmaps takes a read for each 64
// granules, which a buffer that grows in small steps would pay at every step.

import ./layout { Count }

// A smaller block's bits are in a few cache lines.
pub const min_granules = 512

const slots = 8

// An unused slot has a start of 0, where no block can be.
pub type LargeBlocks {
  starts: [Count; slots] = [0; slots],
  ends: [Count; slots] = [0; slots],
  // The slots are reused in turn.
  next: Slot = 0,
}

type Slot = Int where 0 <= it < slots

pub fn LargeBlocks.new() -> LargeBlocks { LargeBlocks {} }

// The granule after the last one of the block that begins at `start`, if that's remembered.
pub inline fn LargeBlocks.end_of(self, start: Count) -> Count? { @ends[try @starts.find(start)] }

// Records a block's new end. It has to be called whenever a large block is resized.
pub fn LargeBlocks.note(edit self, start: Count, end: Count) {
  if end - start < min_granules { return @forget(start) }
  if @starts.find(start) is some(slot) {
    @ends[slot] = end
  } else {
    (@starts[@next], @ends[@next]) = (start, end)
    @next = (@next + 1) % slots
  }
}

// It has to be called whenever a large block is freed.
pub fn LargeBlocks.forget(edit self, start: Count) {
  if @starts.find(start) is some(slot) { @starts[slot] = 0 }
}
