// Resizes blocks that take nearly all of a heap of 64 MiB, so that each move overlaps itself.
import bitmapheap { BitmapHeap }
import /test/helpers { check, heap_of, live_bytes }

const region_size = 64 << 20
const first = 1_212_736

// Sets each byte of a block to its position, modulo 251.
fn write_ramp(edit heap: BitmapHeap, offset: Int) {
  edit block = live_bytes(edit heap, offset)
  for at in 0..block.size { block[at] = u8(at % 251) }
}

fn check_ramp(heap: BitmapHeap, offset: Int, size: Size) {
  block = live_bytes(heap, offset)
  for at in 0..size { check("a byte of the block", block[at], at % 251) }
}

pub fn slide_down_and_up() {
  size = 65_896_112
  var heap = heap_of(region_size, 16)
  check("the small block", heap.allocate(16), first)
  check("the large block", heap.allocate(size), 1_212_752)
  write_ramp(edit heap, 1_212_752)
  heap.free(first)

  check("a move with no room", heap.resize(1_212_752, size + 17) catch :no_room { -1 }, -1)
  check("the size after a refusal", heap.size_of(1_212_752), size)
  check_ramp(heap, 1_212_752, size)

  check("the block that slid down", heap.resize(1_212_752, 65_896_128), first)
  check_ramp(heap, first, size)
  check("what's free", heap.free_bytes(), 0)

  check("the block that slid up", heap.resize(first, 62 << 20, alignment: 1 << 20), 2 << 20)
  check_ramp(heap, 2 << 20, 62 << 20)
}

// If a resize that stays read all of its block's bits, this would take minutes.
pub fn small_steps() {
  var heap = heap_of(region_size, 16)
  block = heap.allocate(1)
  for size in 16..=heap.capacity() by 16 {
    check("a growing block", heap.resize(block, size), first)
  }

  while heap.free_bytes() < heap.capacity() - 16 {
    check("a shrinking block", heap.resize(block, heap.capacity() - heap.free_bytes() - 16), first)
  }
}
