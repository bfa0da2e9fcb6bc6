// Helpers for the tests on heaps whose bytes are known.

import bitmapheap { BitmapHeap }
import codec

pub fn from_hex(text: Str) -> List<u8> {
  codec.from_hex(text.words().list().join("")) else panic("that isn't hex")
}

pub fn region_of(size: Size) -> List<u8> { List.filled(size, u8(0xff)) }

// It has blocks at 168, 176 and 188, and a hole at 180 that once held something.
pub fn sample_heap() -> BitmapHeap {
  var heap = BitmapHeap(region_of(243), granule: 4)
  expect [5, 4, 8, 3].map(size => heap.allocate(size)) == [168, 176, 180, 188]
  for (offset, text) in [(168, "ABCDEFGH"), (176, "IJKL"), (180, "mnopqrst"), (188, "WXYZ")] {
    edit block = heap.bytes(offset) else panic("the block isn't live")
    block.copy_from(text.bytes)
  }

  heap.free(180)
  heap
}

// Each block's offset and what it holds.
pub fn blocks_of(heap: BitmapHeap) -> List<(Int, Text)> {
  var found: List<(Int, Text)> = [], from = 0
  while heap.next_block(from) is some(offset) {
    found.push((offset, (heap.bytes(offset) else panic("the block isn't live")).utf8_lossy()))
    from = offset + 1
  }

  found
}
