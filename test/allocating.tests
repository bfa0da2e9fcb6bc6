// Where `allocate` puts a block.

import bitmapheap { BitmapHeap }
import ./helpers { heap_of, live_bytes }

// Fills a heap with blocks of one granule, and then frees those that `is_free` picks by number.
fn heap_with_holes(granules: Size, granule: Int, is_free: fn(Int) -> Bool) -> BitmapHeap {
  var heap = heap_of(granules * granule, granule)
  while heap.free_bytes() > 0 { _ = heap.allocate(1) }
  for index in granules - heap.capacity() / granule..granules {
    if is_free(index) { heap.free(index * granule) }
  }

  heap
}

test "blocks follow each other with nothing between them" {
  var heap = heap_of(1024, 8)
  first = heap.allocate(1)
  expect first == 1024 - heap.capacity()
  expect heap.allocate(9) == first + 8
  expect heap.allocate(8) == first + 24
  expect heap.free_bytes() == heap.capacity() - 32
}

test "a block's size is its request rounded up to whole granules" {
  granule = each(1, 8, 12)
  var heap = heap_of(20_000, granule)
  offsets = List.filled_by(100, i => heap.allocate(i + 1))
  for i, offset in offsets { expect heap.size_of(offset) == (i + 1).round_up(granule) }
}

test "one block can take the whole capacity, and give it back" {
  var heap = heap_of(each(511, 512, 513, 520, 5000), 8)
  expect heap.allocate(heap.capacity() + 1) fails :no_room
  whole = heap.allocate(heap.capacity())
  expect heap.size_of(whole) == heap.capacity()
  expect heap.allocate(1) fails :no_room
  heap.free(whole)
  expect heap.allocate(heap.capacity()) == whole
}

test "the lowest run is chosen, and not the tightest" {
  var heap = heap_with_holes(256, 8, index => index is 70 | 80..=84 | 90..=91)
  expect heap.allocate(16) == 80 * 8
  expect heap.allocate(8) == 70 * 8
}

test "a run that crosses words is found before a later one inside a word" {
  var heap = heap_with_holes(512, 8, index => index is 62..=65 | 70..=79 | 127..=256)
  expect heap.allocate(131 * 8) fails :no_room
  expect heap.allocate(130 * 8) == 127 * 8
  expect heap.allocate(4 * 8) == 62 * 8
}

test "a run is found wherever it lies across a word, a group or a higher node" {
  boundary = each(448, 512, 4096, 32_768, 262_144)
  count = each(2, 63, 64, 65, 130, 1100)
  var heap = heap_of((max(boundary, 32_768) + 2232) * 64, 64)
  first = heap.allocate(heap.capacity()) / 64
  for before in [0, 1, count / 2, count - 1, count] {
    start = boundary - before
    if start <= first { continue }

    // The hole is the exact size, and everything around it is occupied.
    heap.shrink(first * 64, (start - first) * 64)
    hole = heap.allocate(count * 64)
    rest = heap.allocate(heap.free_bytes())
    heap.free(hole)
    expect heap.longest_free() == count * 64
    expect heap.allocate(count * 64) == start * 64

    heap.free(hole)
    heap.free(rest)
    heap.extend(first * 64, heap.capacity())
  }
}

test "a run that's long enough is passed over if it's too short once aligned" {
  var heap = heap_with_holes(512, 8, index => index is 65..=70 | 125..=135)
  expect heap.allocate(32, alignment: 32) == 128 * 8
  expect heap.allocate(24, alignment: 32) == 68 * 8
}

test "a hole that one request passed over is still found by a smaller or less aligned one" {
  var heap = heap_with_holes(2048, 8, index => index is 101 | 201..=202 | 1500..=1600)
  expect heap.allocate(16, alignment: 16) == 1500 * 8
  expect heap.allocate(16) == 201 * 8
  expect heap.allocate(16) == 1502 * 8
  expect heap.allocate(8) == 101 * 8
}

test "freeing a word's first granule makes a fit that starts in the word before" {
  var heap = heap_with_holes(2048, 8, index => index is 510..=511 | 600..=700)
  expect heap.allocate(24) == 600 * 8
  heap.free(512 * 8)
  expect heap.allocate(24) == 510 * 8
}

// A group has 4096 granules.
test "freeing a group's first granule makes a fit that starts in the group before" {
  var heap = heap_with_holes(8192, 8, index => index is 4094..=4095 | 5000..=5002)
  expect heap.allocate(24) == 40_000
  heap.free(32_768)
  expect heap.allocate(24) == 32_752
  expect heap.free_bytes() == 0
}

test "a stretch where an aligned request failed is searched again for a shorter one, or after a free" {
  var heap = heap_with_holes(40_000, 8, index => index is 9001..=9004 | 20_001..=20_003)
  expect heap.allocate(16, alignment: 32) fails :no_room
  expect heap.allocate(8, alignment: 32) == 9004 * 8
  expect heap.allocate(16, alignment: 32) fails :no_room
  heap.free(20_000 * 8)
  expect heap.allocate(16, alignment: 32) == 20_000 * 8
  expect heap.allocate(16, alignment: 16) == 9002 * 8
}

test "an aligned request looks below the last one's block if it's easier, or room has been made" {
  var heap = heap_with_holes(2048, 8, index => index is 100..=101 | 104 | 600..=700)
  expect heap.allocate(16, alignment: 64) == 600 * 8
  expect heap.allocate(16, alignment: 32) == 100 * 8
  expect heap.allocate(16, alignment: 32) == 604 * 8
  expect heap.allocate(8, alignment: 32) == 104 * 8

  heap.free(102 * 8)
  heap.extend(100 * 8, 24)
  expect heap.allocate(8, alignment: 16) == 602 * 8
  heap.shrink(100 * 8, 16)
  expect heap.allocate(8, alignment: 16) == 102 * 8

  expect heap.allocate(8, alignment: 16) == 606 * 8
  heap.free(102 * 8)
  expect heap.allocate(8, alignment: 16) == 102 * 8
}

test "a miss at one alignment doesn't bring back an outdated one at another" {
  (order, other) = each((1, 2), (7, 8), (8, 7), (8, 9), (10, 9))
  var heap = heap_with_holes(20_000, 1, index => index is 9001 | 9003)
  expect heap.allocate(1, alignment: 1 << order) fails :no_room

  // The first request fits in this new hole, and the other doesn't, though 9001..=9003 is free.
  heap.free(9216)
  heap.free(9002)
  expect heap.allocate(3, alignment: 1 << other) fails :no_room
  expect heap.allocate(1, alignment: 1 << order) == if order == 1 { 9002 } else { 9216 }
}

test "freeing a block forgets the misses of a group that it covered whole" {
  var heap = heap_of(40_000, 1)
  block = heap.allocate(6000)
  expect block == 12_024
  expect heap.allocate(1, alignment: 16_384) == 32_768
  heap.extend(block, 18_000)
  if each(true, false) { heap.free(block) } else { heap.shrink(block, 1) }
  expect heap.allocate(1, alignment: 16_384) == 16_384
}

// Cut down to a u16, as a group's misses are, it would read as a miss of one granule.
test "a miss of 65,537 granules doesn't hide a shorter fit" {
  var heap = heap_of(300_000, 1)
  block = heap.allocate(1)
  heap.extend(block, 200_000 - block)
  _ = heap.allocate(heap.free_bytes())
  heap.shrink(block, 131_073 - block)
  expect heap.allocate(65_537, alignment: 8192) fails :no_room
  expect heap.allocate(1, alignment: 8192) == 131_072 + 8192
}

test "an alignment applies to the offset, whatever the granule" {
  var heap = heap_with_holes(512, 12, index => index >= 65)
  expect heap.allocate(1, alignment: 16) == 68 * 12
  expect heap.allocate(1, alignment: 1024) == 256 * 12
  expect heap.allocate(1, alignment: 4) == 65 * 12
}

test "a granule that isn't a power of two gives some of an alignment, and not the rest" {
  var heap = heap_of(10_999, 1000)
  expect heap.capacity() == 9000
  expect heap.allocate(1, alignment: 16) == 2000
  expect heap.allocate(1, alignment: 8) == 1000
  expect heap.allocate(1001, alignment: 32) == 4000
  expect heap.allocate(1, alignment: 128) fails :no_room
  expect heap.free_bytes() == 5000 and heap.longest_free() == 4000
}

// At this size the tables fill the front exactly, and recording these misses writes its last bytes.
test "the tables at the front's end don't reach into the first block" {
  var heap = heap_of(32_768, 1)
  expect heap.allocate(7088) == 9296
  live_bytes(edit heap, 9296).fill(255)
  expect heap.allocate(1, alignment: 16_384) == 16_384
  expect heap.allocate(1, alignment: 16_384) fails :no_room
  heap.free(16_384)
  expect heap.allocate(1, alignment: 16_384) == 16_384
  expect live_bytes(heap, 9296) == List.filled(7088, u8(255))[..]
}
