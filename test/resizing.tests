// Resizes blocks whose bytes are known.

import bitmapheap { BitmapHeap }
import ./helpers { dirty_region, heap_of }
import ./sample { blocks_of, from_hex, sample_heap, text_at, write }

const letters = "ABCDEFGHIJKLMNOPQRSTUVWXYZabcdefghijklmnopqrstuvwxyz"

test "a block that can be shrunk or extended stays, even if there's room lower down" {
  var heap = sample_heap()
  for (size, rounded) in [(12, 12), (9, 12), (1, 4)] {
    expect heap.resize(176, size) == 176
    expect heap.size_of(176) == rounded
  }

  expect text_at(heap, 176) == "IJKL"
  expect heap.resize(188, 8) == 188
}

test "a block with a neighbor in its way moves, and its old place is free" {
  var heap = sample_heap()
  expect heap.resize(168, 9) == 192
  expect heap.size_of(192) == 12 and text_at(heap, 192).starts_with("ABCDEFGH")
  expect heap.free_bytes() == 52
  expect heap.free(168) fails :not_a_block

  write(edit heap, 192, "abcd", at: 8)
  expect heap.save() == from_hex("""
    48 42 48 31  f3 00 00 00 00 00 00 00  04 00 00 00 00 00 00 00
    00 00 00 00 00 90 07 00  00 00 00 00 00 90 01 00
    49 4a 4b 4c  57 58 59 5a  41 42 43 44 45 46 47 48 61 62 63 64  30 a6 57 55
    """)
  expect heap.allocate(8) == 168
}

test "a block that grows isn't cleared, whether it stays or moves" {
  var heap = sample_heap()
  expect heap.resize(176, 8) == 176
  expect text_at(heap, 176) == "IJKLmnop"

  heap.free(168)
  expect heap.resize(176, 20) == 168
  expect text_at(heap, 168) == "IJKLmnopIJKLmnopqrst"
}

test "a block slides down into the gap before it, over its own bytes" {
  var heap = sample_heap()
  expect heap.resize(188, 52) == 188
  write(edit heap, 188, letters)
  expect heap.resize(188, 53) == 180
  expect heap.size_of(180) == 56 and text_at(heap, 180).starts_with(letters)
  expect heap.free_bytes() == 4
  expect text_at(heap, 168) == "ABCDEFGH" and text_at(heap, 176) == "IJKL"
}

test "a block that shrinks moves only if it isn't aligned" {
  var heap = sample_heap()
  expect heap.resize(176, 4, alignment: 16) == 176
  expect heap.resize(168, 3, alignment: 16) == 192
  expect text_at(heap, 192) == "ABCD"
  expect heap.free_bytes() == 60
}

test "a block slides up to an aligned offset, over its own bytes" {
  var heap = sample_heap()
  expect heap.resize(188, 20) == 188
  write(edit heap, 188, letters[..20])
  expect heap.resize(188, 20, alignment: 64) == 192
  expect text_at(heap, 192) == letters[..20]
  expect heap.next_block(177) == 192
}

test "a resize is refused for its offset, then its size, and then its alignment" {
  var heap = sample_heap()
  alignment = each(3, 0, -8, Int.min_value(), Int.max_value())
  expect heap.resize(each(172, 180, 0, -4, Int.max_value()), 0, alignment) fails :not_a_block
  expect heap.resize(168, each(0, -1, Int.min_value()), alignment) fails :bad_size
  expect heap.resize(168, 4, alignment) fails :bad_alignment
  expect heap.save() == sample_heap().save()
}

test "a block that shrinks as it moves into a tight hole leaves the next block alone" {
  var heap = sample_heap()
  heap.free(176)
  expect heap.allocate(12) == 176
  write(edit heap, 176, "next of kin!")
  expect heap.resize(188, 20) == 188
  write(edit heap, 188, letters[..20])
  heap.free(168)
  expect heap.resize(188, 5, alignment: 8) == 168
  expect blocks_of(heap) == [(168, "ABCDEFGH"), (176, "next of kin!")]
}

// The block at 188 has a gap below it, where allocating its old size again would put it.
test "a block that has no room to move keeps its offset, its size and its bytes" {
  var heap = sample_heap()
  offset = each(168, 176, 188)
  (size, alignment) = each((61, 1), (Int.max_value(), 1), (49, 64), (1, 256), (1, 1 << 62))
  expect heap.resize(offset, size, alignment) fails :no_room
  expect blocks_of(heap) == [(168, "ABCDEFGH"), (176, "IJKL"), (188, "WXYZ")]
  expect heap.free_bytes() == 56 and heap.longest_free() == 48
  expect [8, 48].map(wanted => heap.allocate(wanted)) == [180, 192]
}

test "a block is found where it was after a refused move, and where it went after a move" {
  var heap = heap_of(1 << 20, 16)
  expect heap.allocate(16, alignment: 524_288) == 524_288
  expect heap.resize(524_288, 1_029_601) fails :no_room
  expect heap.next_block(0) == 524_288
  expect heap.resize(524_288, 600_000) == 18_976
  if each(false, true) { heap = BitmapHeap.open(heap.save(), dirty_region(1 << 20)) }
  expect heap.next_block(0) == 18_976 and heap.next_block(18_977) is none
}
