// Which calls are refused for their arguments, and how a refusal is shown.

import bitmapheap { BadRegion, BadSavedForm, Refusal }
import ./helpers { heap_of }

test "a request of no size or a huge size is refused" {
  var heap = heap_of(1024, each(1, 8, 12))
  expect heap.allocate(each(0, -1, Int.min_value())) fails :bad_size
  expect heap.allocate(Int.max_value()) fails :no_room
}

test "an alignment that isn't a power of two is refused, and a huge one finds no room" {
  var heap = heap_of(1024, each(1, 8))
  bad = each(0, -8, 24, Int.min_value(), Int.max_value())
  expect heap.allocate(8, alignment: bad) fails :bad_alignment
  expect heap.allocate(8, alignment: each(1024, 1 << 62)) fails :no_room
}

test "only a live block's start can be freed or resized" {
  var heap = heap_of(1024, 8)
  live = heap.allocate(24)
  freed = heap.allocate(8)
  heap.free(freed)

  before = heap.save()
  for offset in List.filled_by(1200, i => i - 64) + [Int.min_value(), Int.max_value()] {
    if offset == live { continue }
    expect heap.free(offset) fails :not_a_block
    expect heap.shrink(offset, 8) fails :not_a_block
    expect heap.extend(offset, 32) fails :not_a_block
    expect heap.resize(offset, 32) fails :not_a_block
    expect heap.size_of(offset) is none and heap.bytes(offset) is none
  }

  expect heap.save() == before
}

test "a call is refused for its offset, then its size, then its alignment, and then for room" {
  var heap = heap_of(4096, 4)
  expect heap.allocate(8) == 352
  expect heap.allocate(0, alignment: 3) fails :bad_size
  expect heap.allocate(5000, alignment: 3) fails :bad_alignment
  expect heap.shrink(356, 0) fails :not_a_block
  expect heap.extend(356, 0) fails :not_a_block
  expect heap.free_bytes() == 3736
}

test "each refusal is shown in words" {
  expect "{BadRegion.bad_granule}" == "a granule has to be at least one byte"
  expect "{BadRegion.too_small}" == "the region has no room for a granule after its bitmaps"
  expect "{Refusal.no_room}" == "there isn't a free run that fits"
  expect "{Refusal.not_a_block}" == "no live block starts at that offset"
  expect "{Refusal.bad_size}" == "the size is under one byte, or resizes the block the wrong way"
  expect "{Refusal.bad_alignment}" == "an alignment has to be a power of two"
  expect "{BadSavedForm.damaged}" == "the bytes aren't a saved heap, or have been damaged"
  expect "{BadSavedForm.wrong_size}" == "the region isn't the size of the one that was saved"
}
