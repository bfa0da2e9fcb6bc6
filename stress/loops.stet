// Loops of millions of quick calls on large heaps. Each would take far longer if a call read all of
// a block's bits, or a free stretch's.
import bitmapheap { BitmapHeap }
import random { Rng }
import /test/helpers { check, dirty_region }

fn new_heap(region_size: Size) -> BitmapHeap {
  BitmapHeap(List.filled(region_size, u8(0)), granule: 16)
}

// The scratch block is still large once it's shrunk.
fn use_scratch(edit heap: BitmapHeap, expected: Int) {
  scratch = heap.allocate(16_384)
  check("the scratch block", scratch, expected)
  heap.shrink(scratch, 10_000)
  heap.free(scratch)
}

pub fn one_buffer(by_resizing: Bool) {
  var heap = new_heap(192 << 20)
  (hole, buffer) = (3_644_336, 3_660_720)
  check("the first block", heap.allocate(16_384), hole)
  check("the buffer", heap.allocate(64), buffer)
  heap.free(hole)

  for size in 64..=(128 << 20) by 64 {
    if by_resizing {
      check("the resized buffer", heap.resize(buffer, size), buffer)
    } else {
      heap.extend(buffer, size)
    }

    use_scratch(edit heap, hole)
  }

  check("the buffer's size", heap.size_of(buffer), 134_217_728)
}

pub fn seven_buffers() {
  var heap = new_heap(256 << 20)
  hole = 4_868_320
  check("the first block", heap.allocate(16_384), hole)
  buffers = List.filled_by(7, _ => heap.allocate(32 << 20))
  for buffer in buffers { heap.shrink(buffer, 64) }
  heap.free(hole)

  for size in 64..=(32 << 20) by 64 {
    for buffer in buffers { heap.extend(buffer, size) }
    use_scratch(edit heap, hole)
  }

  check("what's free", heap.free_bytes(), 28_686_112)
}

const first_in_32_mib = 604_976

fn full_heap() -> BitmapHeap {
  var heap = new_heap(32 << 20)
  for number in 0..2_059_341 {
    check("a block", heap.allocate(16), first_in_32_mib + 16 * number)
  }

  check("what's free in a full heap", heap.free_bytes(), 0)
  heap
}

// Frees the next block from one offset until there's none, and returns how many it freed. They
// have to be `step` bytes apart, from `lowest` up.
fn free_all_from(edit heap: BitmapHeap, from: Int, lowest: Int, step: Int) -> Int {
  var count = 0
  while heap.next_block(from) is some(block) {
    check("the next block", block, lowest + step * count)
    heap.free(block)
    count += 1
  }

  count
}

pub fn empty_full_heap() {
  var heap = full_heap()
  check("the blocks freed", free_all_from(edit heap, 0, first_in_32_mib, step: 16), 2_059_341)
  check("what's free", heap.free_bytes(), 32_949_456)
}

pub fn empty_opened_heap() {
  var heap = full_heap()
  for offset in first_in_32_mib + 16..(32 << 20) by 32 { heap.free(offset) }
  heap = BitmapHeap.open(heap.save(), dirty_region(32 << 20))

  freed = free_all_from(edit heap, 604_977, first_in_32_mib + 32, step: 32)
  check("the blocks freed", freed, 1_029_670)
  check("the block that's left", heap.next_block(0), first_in_32_mib)
  check("what's in blocks", heap.capacity() - heap.free_bytes(), 16)
}

const first_in_1_gib = 19_548_672

pub fn ask_past_last_block(was_used: Bool) {
  var heap = new_heap(1 << 30)
  if was_used { heap.free(heap.allocate(heap.capacity())) }
  for block in first_in_1_gib..=35_548_656 by 16 {
    check("a block", heap.allocate(16), block)
    check("the block after the last", heap.next_block(block + 1), none)
  }
}

pub fn ask_across_free_space() {
  var heap = new_heap(1 << 30)
  last = 1_073_741_808
  check("the first block", heap.allocate(1_054_193_136), first_in_1_gib)
  check("the last block", heap.allocate(16), last)
  heap.free(first_in_1_gib)

  for _ in 0..1_000_000 {
    check("a block", heap.allocate(16), first_in_1_gib)
    heap.free(first_in_1_gib)
    check("the lowest block", heap.next_block(0), last)
  }
}

type Clearing = free_upward | free_downward | free_shuffled | shrink | move

// Gets the blocks out of their stretch, or leaves just 16 bytes of the first at its start.
fn clear(edit heap: BitmapHeap, take blocks: List<Size>, how: Clearing, edit rng: Rng) {
  match how {
    :free_upward => {}
    :free_downward => blocks.reverse()
    :free_shuffled => rng.shuffle(edit blocks)
    :shrink => {
      for block in blocks[1..] { heap.free(block) }
      heap.extend(blocks[0], blocks[blocks.size - 1] - blocks[0])
      return heap.shrink(blocks[0], 16)
    }
    :move => {
      // Few of them are this aligned, so nearly all of them move.
      for block in blocks { heap.free(heap.resize(block, 16, alignment: 1 << 20)) }
      return
    }
  }

  for block in blocks { heap.free(block) }
}

// Each round frees a long stretch in some way, at a place of its own, and then asks from inside it.
pub fn ask_across_drawn_stretches() {
  var rng = random.new(1)
  for round in 0..40 {
    var heap = new_heap(rng.between(64 << 20, 128 << 20))
    _ = heap.allocate(1 + rng.below(1 << rng.below(23)))
    largest = 1 << rng.between(10, 22)
    var blocks = List<Size>()
    while heap.free_bytes() > 8 << 20 { blocks.push(heap.allocate(rng.between(1, largest))) }
    (start, end) = (blocks[0], heap.allocate(16))
    if rng.below(2) == 0 { heap.free(end) }
    expected = if heap.size_of(end) is none { none } else { some(end) }

    clear(edit heap, blocks, Clearing.all[round % Clearing.all.size], edit rng)
    for _ in 0..50_000 {
      check("the next block", heap.next_block(rng.between(start + 1, end)), expected)
    }
  }
}
