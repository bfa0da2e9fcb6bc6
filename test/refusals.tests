// Which calls are refused for their arguments.

import ./helpers { heap_of }

test "a request of no size or a huge size is refused" {
  var heap = heap_of(1024, each(1, 8, 12))
  expect heap.allocate(each(0, -1, Int.min_value())) fails :bad_size
  expect heap.allocate(Int.max_value()) fails :no_room
}

test "an alignment that isn't a power of two is refused, and a huge one finds no room" {
  var heap = heap_of(1024, each(1, 8))
  bad = each(0, -8, 24, Int.min_value(), Int.max_value())
  expect heap.allocate(8, alignment: bad) fails :bad_alignment
  expect heap.allocate(8, alignment: each(1024, 1 << 62)) fails :no_room
}

test "only a live block's start can be freed or resized" {
  var heap = heap_of(1024, 8)
  live = heap.allocate(24)
  freed = heap.allocate(8)
  heap.free(freed)

  before = heap.save()
  for offset in List.filled_by(1200, i => i - 64) + [Int.min_value(), Int.max_value()] {
    if offset == live { continue }
    expect heap.free(offset) fails :not_a_block
    expect heap.shrink(offset, 8) fails :not_a_block
    expect heap.extend(offset, 32) fails :not_a_block
    expect heap.resize(offset, 32) fails :not_a_block
    expect heap.size_of(offset) is none and heap.bytes(offset) is none
  }

  expect heap.save() == before
}
