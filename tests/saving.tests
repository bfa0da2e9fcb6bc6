// Saves, opens and walks heaps whose bytes are known.

import bitmapheap { BitmapHeap }

fn region_of(size: Size) -> List<u8> { List.filled(size, u8(0xff)) }

// It has blocks at 168, 176 and 188, and a hole at 180 that once held something.
fn sample_heap() -> BitmapHeap {
  var heap = BitmapHeap(region_of(243), granule: 4)
  expect [5, 4, 8, 3].map(size => heap.allocate(size)) == [168, 176, 180, 188]
  for (offset, text) in [(168, "ABCDEFGH"), (176, "IJKL"), (180, "mnopqrst"), (188, "WXYZ")] {
    edit block = heap.bytes(offset) else panic("the block isn't live")
    block.copy_from(text.bytes)
  }

  heap.free(180)
  heap
}

test "the next block is the lowest that starts at or after any offset" {
  heap = sample_heap()
  for offset in [Int.min_value(), -5, 0, 168] { expect heap.next_block(offset) == 168 }
  expect heap.next_block(169) == 176
  for offset in [177, 188] { expect heap.next_block(offset) == 188 }
  for offset in [189, 240, 1000, Int.max_value()] { expect heap.next_block(offset) is none }
}

test "a walk can free each block as it goes" {
  var heap = sample_heap(), met: List<Int> = [], from = 0
  while heap.next_block(from) is some(offset) {
    met.push(offset)
    heap.free(offset)
    from = offset
  }

  expect met == [168, 176, 188]
  expect heap.free_bytes() == 72
}

test "a walk finds a block in the last granule, and none past it" {
  (granules, granule) = (each(511, 512, 513), each(1, 12))
  var heap = BitmapHeap(region_of(granules * granule), granule)
  first = heap.allocate(heap.capacity() - granule)
  expect heap.next_block(first + 1) is none
  last = heap.allocate(1)
  expect heap.next_block(first + 1) == last and heap.next_block(last) == last
  expect heap.next_block(last + 1) is none
}
