// Loops of millions of quick calls on large heaps. Each would take far longer if a call read all of
// a block's bits. The argument names the one to run, and test/long_loops.sh limits its time.
import bitmapheap { BitmapHeap }

fn check(what: Str, actual: Int?, expected: Int?) {
  if actual != expected {
    panic("{what} is {actual else -1}, and should be {expected else -1}")
  }
}

fn new_heap(region_size: Size) -> BitmapHeap {
  BitmapHeap(List.filled(region_size, u8(0)), granule: 16)
}

// The scratch block is still large once it's shrunk.
fn use_scratch(edit heap: BitmapHeap, expected: Int) {
  scratch = heap.allocate(16_384)
  check("the scratch block", scratch, expected)
  heap.shrink(scratch, 10_000)
  heap.free(scratch)
}

fn one_buffer(by_resizing: Bool) {
  var heap = new_heap(192 << 20)
  (hole, buffer) = (3_644_336, 3_660_720)
  check("the first block", heap.allocate(16_384), hole)
  check("the buffer", heap.allocate(64), buffer)
  heap.free(hole)

  for size in 64..=(128 << 20) by 64 {
    if by_resizing {
      check("the resized buffer", heap.resize(buffer, size), buffer)
    } else {
      heap.extend(buffer, size)
    }

    use_scratch(edit heap, hole)
  }

  check("the buffer's size", heap.size_of(buffer), 134_217_728)
}

fn seven_buffers() {
  var heap = new_heap(256 << 20)
  hole = 4_868_320
  check("the first block", heap.allocate(16_384), hole)
  buffers = List.filled_by(7, _ => heap.allocate(32 << 20))
  for buffer in buffers { heap.shrink(buffer, 64) }
  heap.free(hole)

  for size in 64..=(32 << 20) by 64 {
    for buffer in buffers { heap.extend(buffer, size) }
    use_scratch(edit heap, hole)
  }

  check("what's free", heap.free_bytes(), 28_686_112)
}

fn main() {
  [name] = Env.args() else panic("name one loop")
  match name {
    "extend_one_buffer" => one_buffer(by_resizing: false)
    "resize_one_buffer" => one_buffer(by_resizing: true)
    "extend_seven_buffers" => seven_buffers()
    else => panic("there's no such loop")
  }
}
