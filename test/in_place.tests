// Shrinks and extends blocks, which never moves them.

import bitmapheap { BitmapHeap }
import ./helpers { heap_of }

test "what a block gives up by shrinking can be allocated" {
  var heap = heap_of(4096, 8)
  block = heap.allocate(1000)
  heap.shrink(block, 17)
  expect heap.size_of(block) == 24
  expect heap.allocate(8) == block + 24
  expect heap.size_of(block) == 24
}

test "a block extends up to its neighbor or the region's end, and no further" {
  var heap = heap_of(each(4096, 4100, 4104), 8)
  block = heap.allocate(8)
  neighbor = heap.allocate(8, alignment: 2048)
  expect heap.extend(block, neighbor - block + 1) fails :no_room
  expect heap.size_of(block) == 8
  heap.extend(block, neighbor - block)
  expect heap.size_of(block) == neighbor - block and heap.size_of(neighbor) == 8

  rest = heap.free_bytes() + 8
  expect heap.extend(neighbor, rest + 1) fails :no_room
  expect heap.extend(neighbor, Int.max_value()) fails :no_room
  heap.extend(neighbor, rest)
  expect heap.free_bytes() == 0
}

test "resizing the wrong way is refused, unless the granules stay the same" {
  var heap = heap_of(1024, 8)
  block = heap.allocate(20)
  expect heap.shrink(block, each(25, 0, -1, Int.max_value())) fails :bad_size
  expect heap.extend(block, each(16, 0, Int.min_value())) fails :bad_size
  heap.shrink(block, 24)
  heap.extend(block, 17)
  expect heap.size_of(block) == 24
}

fn expect_size(heap: BitmapHeap, offset: Int, size: Size?) {
  expect heap.size_of(offset) == size
  expect heap.bytes(offset)?.size == size
}

test "the latest block has its new size after each call, and none once it's freed" {
  var heap = heap_of(1024, 8)
  expect_size(heap, 0, none)
  block = heap.allocate(20)
  expect_size(heap, block, 24)
  heap.extend(block, 33)
  expect_size(heap, block, 40)
  heap.shrink(block, 9)
  expect_size(heap, block, 16)
  heap.free(block)
  expect_size(heap, block, none)
}

test "large blocks keep their sizes, however many of them are resized in turn" {
  var heap = heap_of(100_000, 1)
  blocks = List.filled_by(each(1, 8, 9, 20), _ => heap.allocate(1, alignment: 2048))
  for size in [511, 512, 2000, 513, 600, 511, 1000] {
    for block in blocks {
      if size > (heap.size_of(block) else 0) {
        heap.extend(block, size)
      } else {
        heap.shrink(block, size)
      }
    }

    for block in blocks { expect heap.size_of(block) == size }
  }
}

test "a new block doesn't get the size of a large one that was freed at its offset" {
  var heap = heap_of(10_000, 1)
  block = heap.allocate(1)
  heap.extend(block, 2000)
  heap.shrink(block, each(2000, 512, 511))
  heap.free(block)
  expect heap.allocate(700) == block
  _ = heap.allocate(1)
  expect heap.size_of(block) == 700
}
