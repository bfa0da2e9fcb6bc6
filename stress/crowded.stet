// Takes a heap of four million granules, with a tree of three levels, through calls whose
// answers are known. A search that read the crowded stretches would take minutes over them.
import /test/helpers { check, heap_of }

const region_size = 64 << 20
const granule = 16

pub fn search() {
  var heap = heap_of(region_size, granule)
  first = region_size - heap.capacity()
  aligned = first.round_up(64)

  // These leave a million gaps of three granules, none of which is aligned.
  for offset in aligned..region_size by 64 {
    check("an aligned block", heap.allocate(16, alignment: 64), offset)
  }

  check("the longest gap", heap.longest_free(), 48)
  for offset in first..region_size by granule {
    if offset % 64 != 0 { check("a block in a gap", heap.allocate(1), offset) }
  }

  check("what's free in a full heap", heap.free_bytes(), 0)

  // Each of these holes is far from the last, and is the only one.
  for step in 0..100_000 {
    offset = first + step * 1_000_003 % (heap.capacity() / granule) * granule
    heap.free(offset)
    check("the only hole", heap.allocate(granule), offset)
  }

  for offset in first..region_size by granule { heap.free(offset) }
  check("a block of the whole capacity", heap.allocate(heap.capacity()), first)
  check("its size", heap.size_of(first), heap.capacity())
}
