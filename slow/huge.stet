// Past 2^30 granules the tree is too high for the short ways, and past 2^32 a length doesn't fit a
// u32. This needs 10 GiB of memory.
import bitmapheap { BitmapHeap }
import /test/helpers { check }

const boundary = 1 << 33
const region_size = boundary + (1 << 30) + 77

fn main() {
  var heap = BitmapHeap(List.filled(region_size, u8(0)), 1)
  first = region_size - heap.capacity()
  check("the longest run", heap.longest_free(), heap.capacity())
  check("a block of the whole capacity", heap.allocate(heap.capacity()), first)

  heap.shrink(first, boundary - 1000 - first)
  check("a block at the boundary", heap.allocate(1, alignment: boundary), boundary)
  check("a block past it", heap.allocate(1001), boundary + 1)
  heap.free(boundary)
  check("a block across it", heap.allocate(1001), boundary - 1000)
  check("the last block", heap.allocate(heap.free_bytes()), boundary + 1002)

  heap.free(first)
  check("a block of over 2^32 granules", heap.allocate(boundary - 1000 - first), first)
  Console.print("all as expected")
}
