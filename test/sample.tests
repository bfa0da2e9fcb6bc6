// Helpers for the tests on heaps whose bytes are known.

import bitmapheap { BitmapHeap }
import codec
import ./helpers { heap_of, live_bytes }

pub fn from_hex(text: Str) -> List<u8> {
  codec.from_hex(text.words().list().join("")) else panic("that isn't hex")
}

pub fn write(edit heap: BitmapHeap, offset: Int, text: Str, at: Int = 0) {
  live_bytes(edit heap, offset)[at..at + text.size].copy_from(text.bytes)
}

pub fn text_at(heap: BitmapHeap, offset: Int) -> Text { live_bytes(heap, offset).utf8_lossy() }

// It has blocks at 168, 176 and 188, and a hole at 180 that once held something.
pub fn sample_heap() -> BitmapHeap {
  var heap = heap_of(243, 4)
  expect [5, 4, 8, 3].map(size => heap.allocate(size)) == [168, 176, 180, 188]
  for (offset, text) in [(168, "ABCDEFGH"), (176, "IJKL"), (180, "mnopqrst"), (188, "WXYZ")] {
    write(edit heap, offset, text)
  }

  heap.free(180)
  heap
}

// Each block's offset and what it holds.
pub fn blocks_of(heap: BitmapHeap) -> List<(Int, Text)> {
  var found: List<(Int, Text)> = [], from = 0
  while heap.next_block(from) is some(offset) {
    found.push((offset, text_at(heap, offset)))
    from = offset + 1
  }

  found
}
