// Finds blocks with `next_block`.

import bitmapheap { BitmapHeap }
import ./helpers { heap_of, live_bytes }
import ./sample { blocks_of, sample_heap }

test "the next block is the lowest that starts at or after any offset" {
  heap = sample_heap()
  for offset in [Int.min_value(), -5, 0, 168] { expect heap.next_block(offset) == 168 }
  expect heap.next_block(169) == 176
  for offset in [177, 188] { expect heap.next_block(offset) == 188 }
  for offset in [189, 240, 1000, Int.max_value()] { expect heap.next_block(offset) is none }
}

test "a walk can free each block as it goes" {
  var heap = sample_heap(), met: List<Int> = [], from = 0
  while heap.next_block(from) is some(offset) {
    met.push(offset)
    heap.free(offset)
    from = offset
  }

  expect met == [168, 176, 188]
  expect heap.free_bytes() == 72
}

// The tree has one, two or three levels, and some of the sizes leave its top family full.
test "the next block is found across a long free stretch, until it's freed" {
  granules = each(4095, 4096, 4097, 32_768, (1 << 18) - 1, 1 << 18, (1 << 18) + 1, 600_000)
  var heap = heap_of(granules, 1)
  first = heap.allocate(heap.capacity() - each(1, 64, 65, 2000))
  last = heap.allocate(1)
  heap.shrink(first, 1)
  expect heap.next_block(0) == first and heap.next_block(first + 1) == last
  expect heap.next_block(last + 1) is none

  heap.free(first)
  expect heap.next_block(0) == last
  heap.free(last)
  expect heap.next_block(0) is none
}

test "a walk finds a block in the last granule, and none past it" {
  (granules, granule) = (each(511, 512, 513), each(1, 12))
  var heap = heap_of(granules * granule, granule)
  first = heap.allocate(heap.capacity() - granule)
  expect heap.next_block(first + 1) is none
  last = heap.allocate(1)
  expect heap.next_block(first + 1) == last and heap.next_block(last) == last
  expect heap.next_block(last + 1) is none
}

fn three_blocks() -> BitmapHeap {
  var heap = heap_of(4096, 4)
  for _ in 0..3 { _ = heap.allocate(4) }
  heap
}

fn double(edit heap: BitmapHeap, offset: Int) -> Size {
  heap.resize(offset, 2 * live_bytes(heap, offset).size)
}

fn sizes_of(heap: BitmapHeap) -> List<Int> {
  blocks_of(heap).map(((offset, _)) => live_bytes(heap, offset).size)
}

test "a walk meets a block again if it moves further on" {
  var heap = three_blocks(), met: List<Int> = [], from = 0
  while heap.next_block(from) is some(offset) {
    met.push(offset)
    _ = double(edit heap, offset)
    from = offset + 1
  }

  expect met == [352, 356, 360, 364, 372, 380]
  expect sizes_of(heap).sorted() == [8, 16, 32]
}

test "listing the blocks first resizes each just once" {
  var heap = three_blocks()
  listed = blocks_of(heap)
  expect listed.map(((offset, _)) => double(edit heap, offset)) == [364, 352, 372]
  expect sizes_of(heap) == [8, 8, 8]
}
