// The rules that hold of every heap, whatever calls and writes have been made on it. They're proved
// and never run.

part of bitmapheap

pub proof fn blocks_never_overlap(heap: BitmapHeap, low: Int, high: Int) {
  require low < high, heap.size_at(low) > 0, heap.size_at(high) > 0
  claim low + heap.size_at(low) <= high

  // This is the same rule, for any valid bitmaps.
  meaning.are_apart(heap.layout, heap.maps(), low, high)
}

pub proof fn blocks_lie_past_the_front(heap: BitmapHeap, offset: Int) {
  require heap.size_at(offset) > 0
  claim heap.layout.front_size <= offset and offset + heap.size_at(offset) <= heap.region.size

  meaning.is_inside(heap.layout, heap.maps(), offset)
}

// There's room wherever no block is, so nothing is spent on a block or lost once it's freed.
pub proof fn room_is_where_no_block_is(heap: BitmapHeap, offset: Size, size: Size) {
  require size > 0, offset % heap.layout.granule == 0, size % heap.layout.granule == 0
  claim heap.has_room(offset, size)
    == (heap.layout.front_size <= offset
      and offset + size <= heap.region.size
      and (every other: Int {
        heap.size_at(other) == 0 or other + heap.size_at(other) <= offset or offset + size <= other
      }))

  meaning.room_between_blocks(heap.layout, heap.maps(), offset, size, heap.region.size)
}

// README.md's rule for a region's size is enough for any capacity and granule.
fn make_for_capacity(take region: List<u8>, granule: Int, wanted: Size) -> BitmapHeap
    fails BadRegion {
  claim if granule >= 1
      and (old region).size >= wanted + wanted / (2 * granule) + 2 * granule + 512 {
    succeeds and result.capacity() >= wanted
  }

  claim never panics

  proof if granule >= 1 and region.size >= wanted + wanted / (2 * granule) + 2 * granule + 512 {
    layout.leaves_room(region.size, granule, wanted)
  }

  BitmapHeap(region, granule)
}

// `bytes` can't have claims of its own, since it lends a place. This writes `value` at one position
// of what it lends, and says whether there was such a position.
fn write_in_block(edit heap: BitmapHeap, offset: Int, at: Size, value: u8) -> Bool {
  claim result == (at < (old heap).size_at(offset))
  claim heap.region
    == if result { (old heap.region).with_item_at(offset + at, value) } else { old heap.region }
  claim heap.has_blocks_of(old heap)

  edit block = heap.bytes(offset) else return false
  if at >= block.size { return false }
  block[at] = value
  true
}

// Saving and then opening gives back every block, with its offset, size and bytes, and no other.
fn save_and_open(heap: BitmapHeap, take region: List<u8>) -> BitmapHeap fails BadSavedForm {
  require region.size == heap.region.size
  claim succeeds and result.has_blocks_of(heap) and result.has_bytes_of(heap)
  claim succeeds
    and result.layout.granule == heap.layout.granule
    and result.region.size == heap.region.size
    and result.layout.front_size == heap.layout.front_size

  saved = heap.save()
  proof saves_well_formed(heap, saved)
  opened = BitmapHeap.open(saved, region)
  proof saved_alike(opened, heap, saved)
  opened
}

// Whatever bytes are opened, they're refused or the heap saves as just those bytes.
fn open_and_save(saved: [u8], take region: List<u8>) -> List<u8> fails BadSavedForm {
  claim if succeeds { result == saved }

  heap = BitmapHeap.open(saved, region)
  again = heap.save()
  proof has_one_form(heap, again, saved)
  again
}
