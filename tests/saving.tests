// Saves, opens and walks heaps whose bytes are known.

import bitmapheap { BitmapHeap }
import codec

fn from_hex(text: Str) -> List<u8> {
  codec.from_hex(text.words().list().join("")) else panic("that isn't hex")
}

fn region_of(size: Size) -> List<u8> { List.filled(size, u8(0xff)) }

// It has blocks at 168, 176 and 188, and a hole at 180 that once held something.
fn sample_heap() -> BitmapHeap {
  var heap = BitmapHeap(region_of(243), granule: 4)
  expect [5, 4, 8, 3].map(size => heap.allocate(size)) == [168, 176, 180, 188]
  for (offset, text) in [(168, "ABCDEFGH"), (176, "IJKL"), (180, "mnopqrst"), (188, "WXYZ")] {
    edit block = heap.bytes(offset) else panic("the block isn't live")
    block.copy_from(text.bytes)
  }

  heap.free(180)
  heap
}

fn sample_form() -> List<u8> {
  from_hex("""
    48 42 48 31  f3 00 00 00 00 00 00 00  04 00 00 00 00 00 00 00
    00 00 00 00 00 9c 00 00  00 00 00 00 00 94 00 00
    41 42 43 44 45 46 47 48  49 4a 4b 4c  57 58 59 5a  2d 3d 17 7b
    """)
}

test "a heap saves its blocks and their bytes, and not its free space" {
  expect sample_heap().save() == sample_form()
}

test "a heap whose blocks have been freed saves as a new one does" {
  var heap = sample_heap()
  for offset in [168, 176, 188] { heap.free(offset) }
  empty = concat([sample_form()[..20], List.filled(16, u8(0)), from_hex("9b 2a 1d 7f")])
  expect heap.save() == empty
  expect BitmapHeap(List.filled(243, u8(0)), granule: 4).save() == empty
}

test "the next block is the lowest that starts at or after any offset" {
  heap = sample_heap()
  for offset in [Int.min_value(), -5, 0, 168] { expect heap.next_block(offset) == 168 }
  expect heap.next_block(169) == 176
  for offset in [177, 188] { expect heap.next_block(offset) == 188 }
  for offset in [189, 240, 1000, Int.max_value()] { expect heap.next_block(offset) is none }
}

test "a walk can free each block as it goes" {
  var heap = sample_heap(), met: List<Int> = [], from = 0
  while heap.next_block(from) is some(offset) {
    met.push(offset)
    heap.free(offset)
    from = offset
  }

  expect met == [168, 176, 188]
  expect heap.free_bytes() == 72
}

test "a walk finds a block in the last granule, and none past it" {
  (granules, granule) = (each(511, 512, 513), each(1, 12))
  var heap = BitmapHeap(region_of(granules * granule), granule)
  first = heap.allocate(heap.capacity() - granule)
  expect heap.next_block(first + 1) is none
  last = heap.allocate(1)
  expect heap.next_block(first + 1) == last and heap.next_block(last) == last
  expect heap.next_block(last + 1) is none
}
