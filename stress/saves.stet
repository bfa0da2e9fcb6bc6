// Saves, opens and walks heaps of 64 MiB. If any of those read a stretch of the bitmaps once for
// each block, it would take many minutes.
import bitmapheap { BitmapHeap }
import /test/helpers { check, dirty_region, heap_of, live_bytes }

const region_size = 64 << 20

fn color(offset: Int) -> u8 { u8(offset % 251) }

fn add_block(edit heap: BitmapHeap, size: Int, alignment: Int = 1) -> Size {
  offset = heap.allocate(size, alignment)
  live_bytes(edit heap, offset).fill(color(offset))
  offset
}

fn full_heap(granule: Int) -> BitmapHeap {
  var heap = heap_of(region_size, granule)
  while heap.free_bytes() > 0 { _ = add_block(edit heap, granule) }
  heap
}

fn reopened(heap: BitmapHeap) -> BitmapHeap {
  saved = heap.save()
  opened = BitmapHeap.open(saved, dirty_region(region_size))
  if opened.save() != saved { panic("an opened heap saves as other bytes") }
  opened
}

// Checks and frees each block, all of which have `size` bytes, and returns how many there were.
fn walk_and_free(edit heap: BitmapHeap, size: Int) -> Int {
  var count = 0, from = 0
  while heap.next_block(from) is some(offset) {
    block = live_bytes(heap, offset)
    check("a block's bytes that are as written", block.count(byte => byte == color(offset)), size)
    heap.free(offset)
    count += 1
    from = offset
  }

  check("the longest run after a walk", heap.longest_free(), heap.capacity())
  count
}

pub fn every_other_block() {
  var heap = full_heap(16)
  first = heap.next_block(0) else panic("there's no block")
  check("the first block", first, 1_212_736)
  check("the number of blocks", heap.capacity() / 16, 4_118_508)
  for offset in first + 16..region_size by 32 { heap.free(offset) }
  check("the saved form's size", heap.save().size, 33_996_664)

  heap = reopened(heap)
  check("a block that has no room", heap.allocate(32) catch :no_room { -1 }, -1)
  check("a block in the first hole", heap.allocate(16), 1_212_752)
  heap.free(1_212_752)
  check("the blocks that a walk meets", walk_and_free(edit heap, 16), 2_059_254)
}

// This is the most blocks that the region can have, and they're all in one occupied run.
pub fn tiny_blocks() {
  var heap = reopened(full_heap(1))
  check("the tiny blocks that a walk meets", walk_and_free(edit heap, 1), heap.capacity())
}

// The tree has four levels, and these blocks cross the edges of its highest nodes.
pub fn far_apart_blocks() {
  var heap = heap_of(region_size, 1)
  offsets = List.filled_by(2, _ => add_block(edit heap, (16 << 20) + 1, alignment: 4 << 20))

  var opened = reopened(heap)
  check("the longest run", opened.longest_free(), heap.longest_free())
  for size in [3 << 20, 1 << 20, 70, 1] {
    offset = opened.allocate(size)
    check("a block of {size}", offset, heap.allocate(size))
    opened.free(offset)
    heap.free(offset)
  }

  check(
    "the large blocks that a walk meets",
    walk_and_free(edit opened, (16 << 20) + 1),
    offsets.size,
  )
}
