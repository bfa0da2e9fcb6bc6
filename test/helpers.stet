// What all of the tests share. This isn't a .tests file, so that the programs in stress/ and
// slow/ can import it too.

import bitmapheap { BitmapHeap }

// Does the job of `expect`, which a program can't use.
pub fn check(what: Str, actual: Int?, expected: Int?) {
  if actual != expected {
    panic("{what} is {shown(actual)}, and should be {shown(expected)}")
  }
}

fn shown(answer: Int?) -> Text {
  if answer is some(number) { "{number}" } else { "none" }
}

// A heap mustn't rely on what its region held, so the tests give it one that isn't zeros.
pub fn dirty_region(size: Size) -> List<u8> { List.filled(size, u8(0xa5)) }

pub fn heap_of(region_size: Size, granule: Int) -> BitmapHeap {
  BitmapHeap(dirty_region(region_size), granule)
}

// The bytes of a block that the test knows to be live.
pub fn live_bytes(heap: BitmapHeap, offset: Int) -> edit [u8] {
  heap.bytes(offset) else panic("the block isn't live")
}
