// Gives a block any new size and alignment, and moves it if need be.

part of bitmapheap

// Gives a block `size` bytes, rounded up to whole granules, at a multiple of `alignment`, and
// returns its offset. It stays where it is if it can. Otherwise it moves to the lowest run that
// fits, which may have some of its own granules, and the old offset is no longer the block's. It
// keeps as many of its bytes as both sizes have, and any others aren't cleared.
pub simd fn BitmapHeap.resize(edit self, offset: Int, size: Int, alignment: Int = 1) -> Size
    fails Refusal {
  start = @block_at(offset) else fail :not_a_block
  if size < 1 { fail :bad_size }
  if not alignment.is_power_of_two() { fail :bad_alignment }
  count = @layout.granules_for(size)
  end = @block_end(start)

  if offset % alignment == 0 {
    if count <= end - start {
      @cut_to(start, end, count)
      return offset
    }

    if @grow_to(start, end, count) { return offset }
  }

  @move_block(start, end, size, alignment)
}

// Moves the block of the granules `start..end` to the lowest run that fits once it's freed.
fn BitmapHeap.move_block(edit self, start: Count, end: Count, size: Int, alignment: Int) -> Size
    fails Refusal {
  block = in_bytes(@layout, start, end - start)
  @free(block.offset)

  // Neither call writes past the front, so the bytes are still there to be kept or copied.
  moved = @allocate(size, alignment) catch refusal {
    @make_block(start, end)
    fail refusal
  }

  kept = min(block.size, @layout.granules_for(size) * @layout.granule)
  @region.copy_items(from: block.offset, to: moved, n: kept)
  moved
}
