// An allocator for small blocks, which spends two bits on each granule and nothing on each block.
//
// A block is known by its offset, in bytes from the region's start. Its size isn't stored: it runs
// from its start bit to the next granule that's free or starts another block.

pub module

import ./blocks
import ./granules
import ./large_blocks { LargeBlocks }
import ./layout { Count, Layout }
import ./occupancy
import ./search { LastFit, Request }
import ./summaries
import ./words

const cache_line = 64

// Why a heap couldn't be made.
pub type BadRegion = bad_granule | too_small

BadRegion is Shown {
  fn text(self) -> Text {
    match self {
      :bad_granule => "a granule has to be at least one byte"
      :too_small => "the region has no room for a granule after its bitmaps"
    }
  }
}

// Why a call was refused. A refusal leaves every block as it was.
pub type Refusal = no_room | not_a_block | bad_size | bad_alignment

Refusal is Shown {
  fn text(self) -> Text {
    match self {
      :no_room => "there isn't a free run that fits"
      :not_a_block => "no live block starts at that offset"
      :bad_size => "the size is under one byte, or resizes the block the wrong way"
      :bad_alignment => "an alignment has to be a power of two"
    }
  }
}

// A block, in bytes. One of no size stands for none.
data Block { offset: Size = 0, size: Size = 0 }

pub type BitmapHeap {
  region: List<u8>,
  layout: Layout,
  free_granules: Count,
  // The block that was last made or resized, whose bytes a caller usually asks for next. Any free
  // forgets it.
  latest: Block = Block {},
  last_fit: LastFit = LastFit(),
  large: LargeBlocks = LargeBlocks(),
} where layout.front_size <= region.size

// Takes over a region, whatever it holds, and divides it into granules of `granule` bytes.
pub fn BitmapHeap.new(take region: List<u8>, granule: Int) -> BitmapHeap fails BadRegion {
  if granule < 1 { fail :bad_granule }
  if region.size < granule { fail :too_small }
  layout = Layout(region.size, granule)
  first = layout.first_usable()
  if first >= layout.granules { fail :too_small }

  var heap = BitmapHeap { region, layout, free_granules: 0 }
  heap.front().fill(0)
  granules.occupy_all(edit heap.front(), layout)
  heap.release(first, layout.granules)
  heap
}

// Makes a block of at least `size` bytes, and returns its offset. That's the lowest multiple of
// both the granule and `alignment` at which it fits. The block's bytes aren't cleared.
pub inline fn BitmapHeap.allocate(edit self, size: Int, alignment: Int = 1) -> Size fails Refusal {
  claim @past_front() == (old self).past_front()
  claim never allocates

  if size < 1 { fail :bad_size }
  if not alignment.is_power_of_two() { fail :bad_alignment }
  count = @layout.granules_for(size)
  order = @layout.order_for(alignment)
  if count > @free_granules or order > @layout.max_order { fail :no_room }

  request = Request { count, order }
  start = blocks.allocate(edit @region[..@layout.front_size], @layout, edit @last_fit, request)
    else fail :no_room
  @free_granules -= count
  @note_latest(start, count)
  @latest.offset
}

// Frees the block that starts at `offset`.
pub inline fn BitmapHeap.free(edit self, offset: Int) fails Refusal {
  claim fails == not (old self).starts_a_block(offset)
  claim if fails { identical(self, old self) } else { not @is_latest(offset) }
  claim @past_front() == (old self).past_front()
  claim never allocates

  start = @layout.granule_at(offset) else fail :not_a_block

  // The lowest fit is usually a hole that was just made, so the next block is likely to be written
  // here. Fetching it now overlaps that wait with the one for the bitmaps.
  @region.prefetch(offset)
  @region.prefetch(offset + cache_line - 1)

  count = blocks.free(edit @region[..@layout.front_size], @layout, start)
  if count == 0 { fail :not_a_block }

  if count >= large_blocks.min_granules { @large.forget(start) }
  @free_granules += count
  @latest.size = 0
  @last_fit.forget()
}

// Cuts a block down to `size` bytes, rounded up to whole granules, and frees the rest of it.
pub simd fn BitmapHeap.shrink(edit self, offset: Int, size: Int) fails Refusal {
  claim if not (old self).starts_a_block(offset) { fails }
  claim if fails { identical(self, old self) }
  claim @past_front() == (old self).past_front()
  claim never allocates

  start = @block_at(offset) else fail :not_a_block
  if size < 1 { fail :bad_size }
  count = @layout.granules_for(size)
  end = @block_end(start)
  if count > end - start { fail :bad_size }

  if start + count < end { @release(start + count, end) }
  if end - start >= large_blocks.min_granules { @large.note(start, start + count) }
  @note_latest(start, count)
}

// Grows a block to `size` bytes in all, rounded up to whole granules. The block never moves, so the
// granules after it have to be free.
pub simd fn BitmapHeap.extend(edit self, offset: Int, size: Int) fails Refusal {
  claim if not (old self).starts_a_block(offset) { fails }
  claim if fails { identical(self, old self) }
  claim @past_front() == (old self).past_front()
  claim never allocates

  start = @block_at(offset) else fail :not_a_block
  if size < 1 { fail :bad_size }
  count = @layout.granules_for(size)
  end = @block_end(start)
  if count < end - start { fail :bad_size }
  if count > @layout.granules - start { fail :no_room }
  new_end = start + count
  if end < new_end {
    if not granules.are_free(@front(), @layout, end, new_end) { fail :no_room }
    @occupy(end, new_end)
  }

  if count >= large_blocks.min_granules { @large.note(start, new_end) }
  @note_latest(start, count)
}

// The size in bytes of the block that starts at `offset`, or none if no live block does.
pub simd fn BitmapHeap.size_of(self, offset: Int) -> Size? {
  claim (result is not none) == @starts_a_block(offset)

  start = try @block_at(offset)
  (@block_end(start) - start) * @layout.granule
}

// The bytes of the block that starts at `offset`, or none if no live block does. They aren't a
// copy, so "if edit heap.bytes(offset) is some(block)" can write to them.
pub inline fn BitmapHeap.bytes(self, offset: Int) -> edit [u8]? {
  size = if @is_latest(offset) { @latest.size } else { try @size_of(offset) }
  @region[offset..offset + size]
}

// The bytes that blocks can have in all: the region's whole granules, less those at its front.
pub fn BitmapHeap.capacity(self) -> Size {
  (@layout.granules - @layout.first_usable()) * @layout.granule
}

// How much of the capacity is in no block.
pub fn BitmapHeap.free_bytes(self) -> Size { @free_granules * @layout.granule }

// The size of the largest block that could be allocated now, with no alignment. It edits the
// heap only to bring its summaries up to date.
pub fn BitmapHeap.longest_free(edit self) -> Size {
  summaries.longest_free(edit @region[..@layout.front_size], @layout) * @layout.granule
}

// All of the heap's own records. The code that keeps them is given only this part of the region.
inline fn BitmapHeap.front(self) -> edit [u8] { @region[..@layout.front_size] }

inline fn BitmapHeap.is_latest(self, offset: Int) -> Bool {
  @latest.offset == offset and @latest.size > 0
}

inline fn BitmapHeap.note_latest(edit self, start: Count, count: Count) {
  @latest = Block { offset: start * @layout.granule, size: count * @layout.granule }
}

// The first granule of the live block that starts at `offset`.
inline fn BitmapHeap.block_at(self, offset: Int) -> Size? {
  index = try @layout.granule_at(offset)
  if granules.is_start(@front(), @layout, index) { index } else { none }
}

// The granule after the last one of the block that begins at granule `start`.
inline fn BitmapHeap.block_end(self, start: Size) -> Size {
  granules.end_in_word(@front(), @layout, start)
    else @large.end_of(start)
    else granules.block_end(@front(), @layout, start)
}

// Marks the free granules `start..end` as occupied.
inline fn BitmapHeap.occupy(edit self, start: Size, end: Size) {
  occupancy.occupy(edit @region[..@layout.front_size], @layout, start, end)
  @free_granules -= end - start
}

// Marks the occupied granules `start..end` as free.
inline fn BitmapHeap.release(edit self, start: Size, end: Size) {
  occupancy.release(edit @region[..@layout.front_size], @layout, start, end)
  @free_granules += end - start
  @last_fit.forget()
}

// The claims above are written in terms of these definitions, which are never compiled.

// Whether `offset` is the first byte of a granule whose start bit is set.
spec fn BitmapHeap.starts_a_block(self, offset: Int) -> Bool {
  index = offset / @layout.granule
  offset >= 0
    and offset % @layout.granule == 0
    and index < @layout.granules
    and (@region.le64(@layout.bitmaps_offset + index / 64 * 16 + 8) is some(word)
      and words.has(word, index % 64))
}

// The part of the region that blocks are in.
spec fn BitmapHeap.past_front(self) -> [u8] { @region[min(@layout.front_size, @region.size)..] }
