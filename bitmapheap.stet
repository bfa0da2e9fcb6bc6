// An allocator for small blocks, which spends two bits on each granule and nothing on each block.
//
// A block is known by its offset, in bytes from the region's start. Its size isn't stored: it runs
// from its start bit to the next granule that's free or starts another block.

pub module

part resizing, saving, laws, proofs/resizing, proofs/saving

import ./blocks
import ./directory
import ./granules
import ./large_blocks { LargeBlocks }
import ./layout { Count, Layout, first_usable_in, whole }
import ./meaning {
  bitmaps_describe_blocks, block_length_at, free_below, has_start, is_free_run, is_live, made_block,
}
import ./occupancy
import ./runs
import ./saved_form { Parts, contents_in, is_set, occupied_in, packed, starts_in }
import ./search { LastFit, Request }
import ./summaries
import ./words

const cache_line = 64

// Why a heap couldn't be made.
pub type BadRegion = bad_granule | too_small

BadRegion is Shown {
  fn text(self) -> Text {
    match self {
      :bad_granule => "a granule has to be at least one byte"
      :too_small => "the region has no room for a granule after its bitmaps"
    }
  }
}

// Why a call was refused. A refusal leaves every block as it was.
pub type Refusal = no_room | not_a_block | bad_size | bad_alignment

Refusal is Shown {
  fn text(self) -> Text {
    match self {
      :no_room => "there isn't a free run that fits"
      :not_a_block => "no live block starts at that offset"
      :bad_size => "the size is under one byte, or resizes the block the wrong way"
      :bad_alignment => "an alignment has to be a power of two"
    }
  }
}

// A block, in bytes. One of no size stands for none.
data Block { offset: Size = 0, size: Size = 0 }

pub type BitmapHeap {
  region: List<u8>,
  layout: Layout,
  free_granules: Count,
  // The block that was last made or resized, whose bytes a caller usually asks for next. Any free
  // forgets it.
  latest: Block = Block {},
  last_fit: LastFit = LastFit(),
  large: LargeBlocks = LargeBlocks(),
} where layout.front_size <= region.size
  claim @layout.granules == @region.size / @layout.granule
  claim every method except [bytes] { @layout == old @layout }
  // The bitmaps describe blocks, and all else that a heap remembers is true of them. That holds
  // whatever a caller writes through `bytes`.
  claim bitmaps_describe_blocks(@layout, bitmaps_in(@layout, @region))
  claim occupancy.tables_track_bitmaps(@layout, @region[..@layout.front_size])
  claim @last_fit.hides_no_fit(@layout, bitmaps_in(@layout, @region))
  claim @free_granules == free_below(bitmaps_in(@layout, @region), @layout.granules)
  claim @latest.size == 0
    or @latest.size == meaning.size_at(@layout, bitmaps_in(@layout, @region), @latest.offset)
  claim every start: Count, end: Count {
    if @large.has(start, end) {
      end - start == block_length_at(@layout, bitmaps_in(@layout, @region), start)
        and end - start >= large_blocks.min_granules
    }
  }

// Takes over a region, whatever it holds, and divides it into granules of `granule` bytes.
pub fn BitmapHeap.new(take region: List<u8>, granule: Int) -> BitmapHeap fails BadRegion {
  claim (fails :bad_granule) == (granule < 1)
  claim if granule >= 1 and (old region).size >= granule {
    succeeds == (first_usable_in((old region).size, granule) < (old region).size / granule)
  }

  claim if succeeds {
    result.layout.granule == granule
      and result.region.size == (old region).size
      and result.free_bytes() == result.capacity()
      and (every offset: Int { result.size_at(offset) == 0 })
      and result.has_bits([], [])
  }

  if granule < 1 { fail :bad_granule }
  if region.size < granule { fail :too_small }
  layout = Layout(region.size, granule)
  first = layout.first_usable()
  if first >= layout.granules { fail :too_small }

  edit front = region[..layout.front_size]
  occupancy.begin(edit front, layout)
  spec full = layout.bitmaps(front)
  occupancy.release(edit front, layout, first, layout.granules)
  proof meaning.emptied(layout, full, layout.bitmaps(front))

  heap = BitmapHeap { region, layout, free_granules: layout.granules - first }

  // These keep the proof quick in a program that imports the package, where none is saved.
  prove heap.capacity() == (layout.granules - first) * granule
  prove heap.free_bytes() == heap.capacity()
  prove heap.has_bits([], [])
  heap
}

// Makes a block of at least `size` bytes, and returns its offset. That's the lowest multiple of
// both the granule and `alignment` at which it fits. The block's bytes aren't cleared.
pub inline fn BitmapHeap.allocate(edit self, size: Int, alignment: Int = 1) -> Size fails Refusal {
  spec rounded = (old self).rounded(size)
  claim (fails :bad_size) == (size < 1)
  claim (fails :bad_alignment) == (size >= 1 and not alignment.is_power_of_two())
  claim never (fails :not_a_block)

  // The block is aligned, is made of bytes that were free, and disturbs no other.
  claim if succeeds {
    result % alignment == 0
      and (old self).has_room(result, rounded)
      and (old self).size_at(result) == 0
      and @has_resized(old self, result, rounded)
  } else {
    @has_blocks_of(old self) and @maps() == (old self).maps()
  }

  // A request that fits anywhere is granted, and no higher than that.
  claim if size >= 1 and alignment.is_power_of_two() {
    every offset: Int {
      if offset % alignment == 0 and (old self).has_room(offset, rounded) {
        succeeds and result <= offset
      }
    }
  }

  claim @past_front() == (old self).past_front()
  claim never allocates

  if size < 1 { fail :bad_size }
  if not alignment.is_power_of_two() { fail :bad_alignment }
  count = @layout.granules_for(size)
  order = @layout.order_for(alignment)
  spec before = @maps()
  proof runs.room_is_a_fit(@layout, before, alignment, count)
  if count > @free_granules or order > @layout.max_order { fail :no_room }

  request = Request { count, order }
  start = blocks.allocate(edit @region[..@layout.front_size], @layout, edit @last_fit, request)
    else fail :no_room
  @free_granules -= count
  @latest = in_bytes(@layout, start, count)
  proof {
    runs.after_occupying(before, @maps())
    meaning.measured(@layout, before, start)
    meaning.after_rewrite(@layout, before, @maps(), start, count)
    meaning.room_in_bytes(@layout, before, start, count)
    meaning.sized(@layout, before, @latest.offset)
    unfold runs.is_aligned(order, start)
    @layout.aligns(alignment, start)
    meaning.in_order(@layout, start)
  }

  @latest.offset
}

// Frees the block that starts at `offset`.
pub inline fn BitmapHeap.free(edit self, offset: Int) fails Refusal {
  claim if (old self).size_at(offset) == 0 { fails :not_a_block } else { succeeds }
  claim if fails { identical(self, old self) } else { @has_resized(old self, offset, 0) }
  claim if succeeds { @has_room(offset, (old self).size_at(offset)) }
  claim @past_front() == (old self).past_front()
  claim never allocates

  spec before = @maps()
  proof meaning.sized(@layout, before, offset)
  start = @layout.granule_at(offset) else fail :not_a_block

  // The lowest fit is usually a hole that was just made, so the next block is likely to be written
  // here. Fetching it now overlaps that wait with the one for the bitmaps.
  @region.prefetch(offset)
  @region.prefetch(offset + cache_line - 1)

  count = blocks.free(edit @region[..@layout.front_size], @layout, start)
  if count == 0 { fail :not_a_block }

  proof {
    meaning.ends_at(@layout, before, start, start + count)
    meaning.after_rewrite(@layout, before, @maps(), start, 0)
    meaning.room_in_bytes(@layout, @maps(), start, count)
  }

  if count >= large_blocks.min_granules { @large.forget(start) }
  @free_granules += count
  @latest.size = 0
  @last_fit.forget()
}

// Cuts a block down to `size` bytes, rounded up to whole granules, and frees the rest of it.
pub simd fn BitmapHeap.shrink(edit self, offset: Int, size: Int) fails Refusal {
  spec held = (old self).size_at(offset)
  spec rounded = (old self).rounded(size)
  claim (fails :not_a_block) == (held == 0)
  claim (fails :bad_size) == (held > 0 and (size < 1 or rounded > held))
  claim succeeds == (size >= 1 and rounded <= held)
  claim if fails { identical(self, old self) } else { @has_resized(old self, offset, rounded) }
  claim @past_front() == (old self).past_front()
  claim never allocates

  start = @block_at(offset) else fail :not_a_block
  if size < 1 { fail :bad_size }
  count = @layout.granules_for(size)
  end = @block_end(start)
  if count > end - start { fail :bad_size }
  @cut_to(start, end, count)
}

// Grows a block to `size` bytes in all, rounded up to whole granules. The block never moves, so the
// granules after it have to be free.
pub simd fn BitmapHeap.extend(edit self, offset: Int, size: Int) fails Refusal {
  spec held = (old self).size_at(offset)
  spec rounded = (old self).rounded(size)
  claim (fails :not_a_block) == (held == 0)
  claim (fails :bad_size) == (held > 0 and (size < 1 or rounded < held))
  claim if held > 0 and size >= 1 and rounded >= held {
    if (old self).has_room(offset + held, rounded - held) { succeeds } else { fails :no_room }
  }

  claim if fails { identical(self, old self) } else { @has_resized(old self, offset, rounded) }
  claim @past_front() == (old self).past_front()
  claim never allocates

  start = @block_at(offset) else fail :not_a_block
  if size < 1 { fail :bad_size }
  count = @layout.granules_for(size)
  end = @block_end(start)
  if count < end - start { fail :bad_size }
  if not @grow_to(start, end, count) { fail :no_room }
}

// The size in bytes of the block that starts at `offset`, or none if no live block does.
pub simd fn BitmapHeap.size_of(self, offset: Int) -> Size? {
  claim if result is some(size) {
    size > 0 and size == @size_at(offset)
  } else {
    @size_at(offset) == 0
  }

  start = try @block_at(offset)
  (@block_end(start) - start) * @layout.granule
}

// The bytes of the block that starts at `offset`, or none if no live block does. They aren't a
// copy, so "if edit heap.bytes(offset) is some(block)" can write to them.
pub inline fn BitmapHeap.bytes(self, offset: Int) -> edit [u8]? {
  size = try @size_to_lend(offset)
  @region[offset..offset + size]
}

// The offset of the lowest live block that starts at or after `offset`, or none if there isn't one.
pub simd fn BitmapHeap.next_block(self, offset: Int) -> Size? {
  claim if result is some(block) { block >= offset and @size_at(block) > 0 }
  claim every other: Int {
    if other >= offset and @size_at(other) > 0 { result is some(block) and block <= other }
  } by {
    meaning.sized(@layout, @maps(), other)
  }

  claim never panics
  claim terminates

  from = if offset < 1 { 0 } else { @layout.granules_for(offset) }
  if from >= @layout.granules { return none }
  start = directory.next_start(@front(), @layout, from)
  proof meaning.sized(@layout, @maps(), start * @layout.granule)
  if start < @layout.granules { start * @layout.granule } else { none }
}

// The bytes that blocks can have in all: the region's whole granules, less those at its front.
pub fn BitmapHeap.capacity(self) -> Size {
  (@layout.granules - @layout.first_usable()) * @layout.granule
}

// How much of the capacity is in no block.
pub fn BitmapHeap.free_bytes(self) -> Size {
  claim result == free_below(@maps(), @layout.granules) * @layout.granule

  @free_granules * @layout.granule
}

// The size of the largest block that could be allocated now, with no alignment. It edits the
// heap only to bring its summaries up to date.
pub fn BitmapHeap.longest_free(edit self) -> Size {
  claim @has_blocks_of(old self) and @past_front() == (old self).past_front()

  summaries.longest_free(edit @region[..@layout.front_size], @layout) * @layout.granule
}

// All of the heap's own records. The code that keeps them is given only this part of the region.
inline fn BitmapHeap.front(self) -> [u8] { @region[..@layout.front_size] }

// Makes a block of the free granules `start..end`.
fn BitmapHeap.make_block(edit self, start: Count, end: Count) {
  spec before = (old self).maps()
  proved require start < end <= @layout.granules, is_free_run(before, start, end)
  claim @region.size == old @region.size and made_block(before, @maps(), start, end - start)
  claim @has_resized(old self, start * @layout.granule, (end - start) * @layout.granule)
  claim @past_front() == (old self).past_front()

  _ = blocks.make_block(edit @region[..@layout.front_size], @layout, start, end - start)
  proof {
    runs.after_occupying(before, @maps())
    meaning.measured(@layout, before, start)
    meaning.after_rewrite(@layout, before, @maps(), start, end - start)
    meaning.sized(@layout, before, @latest.offset)
  }

  @free_granules -= end - start
}

// Leaves the block of the granules `start..end` with just `count` of them.
inline fn BitmapHeap.cut_to(edit self, start: Count, end: Count, count: Count) {
  spec granule = old @layout.granule
  proved require end - start == block_length_at(@layout, @maps(), start), 1 <= count <= end - start
  claim @has_resized(old self, start * granule, count * granule)
  claim @past_front() == (old self).past_front()

  spec before = @maps()
  proof meaning.measured(@layout, before, start)
  new_end = start + count
  if new_end < end {
    occupancy.release(edit @region[..@layout.front_size], @layout, new_end, end)
    @free_granules += end - new_end
    @last_fit.forget()
  }

  proof meaning.after_rewrite(@layout, before, @maps(), start, count)
  if end - start >= large_blocks.min_granules { @large.note(start, new_end) }
  @latest = in_bytes(@layout, start, count)
}

// Gives the block of the granules `start..end` `count` in all. Returns false if there's no room.
inline fn BitmapHeap.grow_to(edit self, start: Count, end: Count, count: Int) -> Bool {
  spec granule = old @layout.granule
  proved require end - start == block_length_at(@layout, @maps(), start), 1 <= end - start <= count
  claim result == (old self).has_room(end * granule, (start + count - end) * granule)
  claim if result {
    @has_resized(old self, start * granule, count * granule)
  } else {
    identical(self, old self)
  }

  claim @past_front() == (old self).past_front()

  spec before = @maps()
  proof {
    meaning.measured(@layout, before, start)
    meaning.room_in_bytes(@layout, before, end, start + count - end)
  }

  if count > @layout.granules - start { return false }
  new_end = start + count
  if end < new_end {
    if not granules.are_free(@front(), @layout, end, new_end) { return false }
    occupancy.occupy(edit @region[..@layout.front_size], @layout, end, new_end)
    proof runs.after_occupying(before, @maps())
    @free_granules -= new_end - end
  }

  proof meaning.after_rewrite(@layout, before, @maps(), start, count)
  if count >= large_blocks.min_granules { @large.note(start, new_end) }
  @latest = in_bytes(@layout, start, count)
  true
}

// Does what `size_of` does, but reads no bitmap for the latest block.
inline fn BitmapHeap.size_to_lend(self, offset: Int) -> Size? {
  claim if result is some(size) {
    size > 0 and size == @size_at(offset) and offset >= @layout.front_size
  } else {
    @size_at(offset) == 0
  }

  proof meaning.is_inside(@layout, @maps(), offset)
  if @latest.offset == offset and @latest.size > 0 { @latest.size } else { @size_of(offset) }
}

inline fn in_bytes(layout: Layout, start: Count, count: Count) -> Block {
  Block { offset: start * layout.granule, size: count * layout.granule }
}

// The first granule of the live block that starts at `offset`.
inline fn BitmapHeap.block_at(self, offset: Int) -> Size? {
  claim if result is some(start) {
    start * @layout.granule == offset
      and block_length_at(@layout, @maps(), start) > 0
      and @size_at(offset) == block_length_at(@layout, @maps(), start) * @layout.granule
  } else {
    @size_at(offset) == 0
  }

  proof meaning.sized(@layout, @maps(), offset)
  index = try @layout.granule_at(offset)
  if granules.is_start(@front(), @layout, index) { index } else { none }
}

// The granule after the last one of the block that begins at granule `start`.
inline fn BitmapHeap.block_end(self, start: Size) -> Size {
  proved require block_length_at(@layout, @maps(), start) > 0
  claim result == start + block_length_at(@layout, @maps(), start)

  granules.end_in_word(@front(), @layout, start)
    else @large.end_of(start)
    else granules.block_end(@front(), @layout, start)
}

// The claims above are written in terms of these definitions, which are never compiled.

spec fn bitmaps_in(layout: Layout, region: [u8]) -> [u8] {
  layout.bitmaps(region[..min(layout.front_size, region.size)])
}

spec fn BitmapHeap.maps(self) -> [u8] { bitmaps_in(@layout, @region) }

// The size of the live block that starts at `offset`, or 0 if none does.
pub spec fn BitmapHeap.size_at(self, offset: Int) -> Int {
  meaning.size_at(@layout, @maps(), offset)
}

// Whether the `size` bytes at `offset` are whole granules, all of which are free.
pub spec fn BitmapHeap.has_room(self, offset: Int, size: Int) -> Bool {
  meaning.has_room(@layout, @maps(), offset, size)
}

// A size, rounded up to whole granules.
pub spec fn BitmapHeap.rounded(self, size: Int) -> Int { @layout.rounded(size) }

pub spec fn BitmapHeap.has_blocks_of(self, before: BitmapHeap) -> Bool {
  every offset: Int { @size_at(offset) == before.size_at(offset) }
}

// Whether each of its blocks has the bytes that another heap has there.
pub spec fn BitmapHeap.has_bytes_of(self, other: BitmapHeap) -> Bool {
  every offset: Int, at: Int {
    if offset <= at < offset + @size_at(offset) { @region.get(at) == other.region.get(at) }
  }
}

// Whether the block at `offset` now has `size` bytes, or is gone if that's 0, and every other is as
// it was.
pub spec fn BitmapHeap.has_resized(self, before: BitmapHeap, offset: Int, size: Int) -> Bool {
  every other: Int {
    @size_at(other) == if other == offset { size } else { before.size_at(other) }
  }
}

// The part of the region that blocks are in.
spec fn BitmapHeap.past_front(self) -> [u8] { @region[min(@layout.front_size, @region.size)..] }
