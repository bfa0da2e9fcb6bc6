// Gives a block any new size and alignment, and moves it if need be.

part of bitmapheap

// Gives a block `size` bytes, rounded up to whole granules, at a multiple of `alignment`, and
// returns its offset. It stays where it is if it can. Otherwise it moves to the lowest run that
// fits, which may have some of its own granules, and the old offset is no longer the block's. It
// keeps as many of its bytes as both sizes have, and any others aren't cleared.
pub simd fn BitmapHeap.resize(edit self, offset: Int, size: Int, alignment: Int = 1) -> Size
    fails Refusal {
  spec held = (old self).size_at(offset)
  spec rounded = (old self).rounded(size)
  spec is_valid_call = held > 0 and size >= 1 and alignment.is_power_of_two()
  claim (fails :not_a_block) == (held == 0)
  claim (fails :bad_size) == (held > 0 and size < 1)
  claim (fails :bad_alignment) == (held > 0 and size >= 1 and not alignment.is_power_of_two())

  claim if succeeds {
    result % alignment == 0
      and (result == offset or (old self).has_room_without(offset, result, rounded))
      and @has_moved(old self, offset, result, rounded)
  } else {
    @has_blocks_of(old self) and @past_front() == (old self).past_front()
  }

  // It stays if it can, and otherwise goes no higher than any place that fits.
  claim if is_valid_call {
    if offset % alignment == 0
        and (rounded <= held or (old self).has_room(offset + held, rounded - held)) {
      succeeds and result == offset and @past_front() == (old self).past_front()
    } else {
      every place: Int {
        if place % alignment == 0 and (old self).has_room_without(offset, place, rounded) {
          succeeds and result <= place
        }
      }
    }
  }

  // Wherever it ends up, it begins with the bytes that it had, and no other block's have changed.
  claim if succeeds { @has_copy_of(old self, offset, result, min(held, rounded)) }
  claim every other: Int {
    if other != offset and (old self).size_at(other) > 0 {
      @size_at(other) == (old self).size_at(other)
        and @has_copy_of(old self, other, other, @size_at(other))
    }
  }

  claim never allocates

  start = @block_at(offset) else fail :not_a_block
  if size < 1 { fail :bad_size }
  if not alignment.is_power_of_two() { fail :bad_alignment }
  count = @layout.granules_for(size)
  end = @block_end(start)

  if offset % alignment == 0 {
    if count <= end - start {
      @cut_to(start, end, count)
      proof kept_bytes(old self, self)
      return offset
    }

    if @grow_to(start, end, count) {
      // As with a cut, only the front has changed.
      proof kept_bytes(old self, self)
      return offset
    }
  }

  @move_block(start, end, size, alignment)
}

// Moves the block of the granules `start..end` to the lowest run that fits once it's freed.
fn BitmapHeap.move_block(edit self, start: Count, end: Count, size: Int, alignment: Int) -> Size
    fails Refusal {
  spec offset = start * old @layout.granule
  spec held = (old self).size_at(offset)
  spec rounded = (old self).rounded(size)
  proved require start < end, end - start == block_length_at(@layout, @maps(), start)
  proved require size >= 1, alignment.is_power_of_two()
  claim if succeeds {
    result % alignment == 0
      and (old self).has_room_without(offset, result, rounded)
      and @has_moved(old self, offset, result, rounded)
      and @has_copy_of(old self, offset, result, min(held, rounded))
  } else {
    (fails :no_room) and @has_blocks_of(old self) and @past_front() == (old self).past_front()
  }

  claim every place: Int {
    if place % alignment == 0 and (old self).has_room_without(offset, place, rounded) {
      succeeds and result <= place
    }
  }

  claim every other: Int {
    if other != offset and (old self).size_at(other) > 0 {
      @size_at(other) == (old self).size_at(other)
        and @has_copy_of(old self, other, other, @size_at(other))
    }
  }

  block = in_bytes(@layout, start, end - start)
  proof blocks_lie_past_the_front(self, offset)
  @free(block.offset)
  proof {
    // The first three keep the proof quick in a program that imports the package.
    meaning.sized(@layout, (old self).maps(), offset)
    meaning.measured(@layout, (old self).maps(), start)
    meaning.room_in_bytes(@layout, @maps(), start, end - start)
    room_once_freed(old self, self, offset, size)
  }

  // Neither call writes past the front, so the bytes are still there to be kept or copied.
  moved = @allocate(size, alignment) catch refusal {
    @make_block(start, end)
    proof kept_bytes(old self, self)
    fail refusal
  }

  kept = min(block.size, @layout.granules_for(size) * @layout.granule)
  spec placed = self
  prove @has_moved(old self, offset, moved, rounded)
  prove (old self).has_room_without(offset, moved, rounded)
  @region.copy_items(from: block.offset, to: moved, n: kept)
  prove @maps() == placed.maps()
  proof copied(old self, self, offset, moved, kept, rounded)
  moved
}

// The claims above are written in terms of these definitions, which are never compiled.

// Whether the block that was at `from` is now at `to` with `size` bytes, and there's no other
// change to which blocks there are.
pub spec fn BitmapHeap.has_moved(self, before: BitmapHeap, from: Int, to: Int, size: Int) -> Bool {
  every other: Int {
    @size_at(other)
      == if other == to { size } else if other == from { 0 } else { before.size_at(other) }
  }
}

// Whether the `size` bytes at `to` are those that were at `from`.
pub spec fn BitmapHeap.has_copy_of(
  self,
  before: BitmapHeap,
  from: Int,
  to: Int,
  size: Int,
) -> Bool {
  every at in to..to + size { @region.get(at) == before.region.get(at - to + from) }
}

// Whether the `size` bytes at `offset` start at a granule, lie past the front, and are in no block
// but the one at `block`.
pub spec fn BitmapHeap.has_room_without(self, block: Int, offset: Int, size: Int) -> Bool {
  offset % @layout.granule == 0
    and @layout.front_size <= offset
    and offset + size <= @region.size
    and (every other: Int {
      other == block
        or @size_at(other) == 0
        or other + @size_at(other) <= offset
        or offset + size <= other
    })
}
