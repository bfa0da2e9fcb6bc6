// Audits what a heap remembers, which takes its private fields. The tests of what a user sees are
// in test/.

import random { Rng }
import ./audit { Run }
import ./misses
import ./test/helpers { heap_of }

// Each request would otherwise read every gap that the earlier ones left.
test "filling a heap with aligned blocks leaves a miss on each node that's used up" {
  var heap = heap_of(20_000 * 16, 16)
  while heap.allocate(16, alignment: 64) < 3 * 4096 * 16 {}
  for node in 1..3 {
    expect misses.rules_out(heap.front(), heap.layout, 1, node, 2, 1)
  }
}

test "aligned blocks that are too long for a u16 leave misses too" {
  count = each(65_535, 65_536)
  var heap = heap_of(1 << 20, 1)
  while heap.allocate(count, alignment: 1 << 17) < 3 << 18 {}
  expect misses.rules_out(heap.front(), heap.layout, 2, 2, 17, count)
}

// The only hole is just long enough, and begins at an odd granule past an edge of each level.
test "a request that's refused needn't read a badly placed hole again" (seed: u32) {
  set_time_limit(120s)
  var rng = random.new(seed)
  var heap = heap_of(each(1 << 19, 1 << 25), 1)
  start = heap.layout.granules / 2 + 1
  count = 1 + rng.below(1 << rng.below(heap.layout.max_order - 1))
  order = rng.between(1, heap.layout.max_order)

  _ = heap.allocate(start - heap.layout.first_usable())
  hole = heap.allocate(count)
  _ = heap.allocate(heap.free_bytes())
  heap.free(hole)
  expect hole == start
  expect heap.allocate(count, alignment: 1 << order) fails :no_room

  for level in 1..=heap.layout.top_level {
    if count >= layout.span(level) { continue }
    node = start / layout.span(level)
    expect misses.rules_out(heap.front(), heap.layout, level, node, order, count)
  }
}

test "a call that's refused for its offset writes nothing, even in the front" {
  var heap = heap_of(1024, 8)
  live = heap.allocate(24)
  freed = heap.allocate(8)
  heap.free(freed)

  before = copy heap.region
  for offset in List.filled_by(1200, i => i - 64) + [Int.min_value(), Int.max_value()] {
    if offset == live { continue }
    expect heap.free(offset) fails :not_a_block
    expect heap.shrink(offset, 8) fails :not_a_block
    expect heap.extend(offset, 32) fails :not_a_block
    expect heap.resize(offset, 32) fails :not_a_block
  }

  expect heap.region == before
}

test "a large buffer's end stays remembered while scratch blocks come and go" {
  var heap = heap_of(10_000, 1)
  buffer = heap.allocate(1)
  heap.extend(buffer, 2000)
  for _ in 0..20 {
    scratch = heap.allocate(1024)
    heap.shrink(scratch, 625)
    heap.free(scratch)
    expect heap.large.end_of(buffer) == buffer + 2000
  }
}

// Compares all that a heap remembers with its live blocks. Its granules have to be of one byte.
fn check_records(heap: BitmapHeap, live: [Block]) {
  var gaps: List<Run> = [], start = heap.layout.first_usable()
  for block in live.sorted_by(block => block.offset) + [Block { offset: heap.layout.granules }] {
    if start < block.offset { gaps.push(Run { start, end: block.offset }) }
    start = block.offset + block.size
  }

  expect audit.free_runs(heap.front(), heap.layout) == gaps
  expect heap.free_granules == gaps.sum(gap => gap.end - gap.start)
  audit.check_tree(heap.front(), heap.layout)

  // The start bit past the last granule counts too, unless it's in a word of its own.
  var starts: List<Int> = live.map(block => block.offset)
  if heap.layout.granules % 64 != 0 { starts.push(heap.layout.granules) }
  audit.check_directory(heap.front(), heap.layout, starts)

  expect heap.latest.size == 0 or live.has(heap.latest)
  for block in live {
    end = block.offset + block.size
    expect granules.block_end(heap.front(), heap.layout, block.offset) == end
    expect (heap.large.end_of(block.offset) else end) == end
  }

  last = heap.last_fit
  below = Run { start: 0, end: last.word * 64 }
  expect audit.longest_fit(gaps, below, last.request.order) < last.request.count
}

// Makes one call, for fewer than 2^`size_bits` more bytes, and records in `live` what it did.
fn call_at_random(edit heap: BitmapHeap, edit live: List<Block>, edit rng: Rng, size_bits: Int) {
  size = 1 + rng.below(1 << rng.below(size_bits + 1))
  alignment = if rng.below(3) == 0 { 1 } else { 1 << rng.below(size_bits + 2) }
  if live.is_empty() or rng.below(2) == 0 {
    offset = heap.allocate(size, alignment) catch :no_room { return }
    live.push(Block { offset, size })
    return
  }

  place = rng.below(live.size)
  block = live[place]
  match rng.below(5) {
    0 => {
      live[place].size = rng.between(1, block.size)
      heap.shrink(block.offset, live[place].size)
    }
    1 => {
      heap.extend(block.offset, block.size + size) catch :no_room { return }
      live[place].size += size
    }
    2 => {
      wanted = rng.between(1, block.size + size)
      offset = heap.resize(block.offset, wanted, alignment) catch :no_room { return }
      live[place] = Block { offset, size: wanted }
    }
    else => {
      heap.free(live.swap_remove(place).offset)
      expect heap.large.end_of(block.offset) is none
    }
  }
}

// One block takes all but the last `room` granules, so that the calls are made around a high edge.
test "after each call, all that a heap remembers agrees with its blocks" (seed: u32) {
  set_time_limit(120s)
  var rng = random.new(seed)
  (size, room, calls) = each(
    (4000, 2000, 200),
    (40_000, 27_000, 200),
    ((1 << 18) + 9000, 20_000, 100),
    ((1 << 24) + 9000, 20_000, 12),
  )
  var heap = heap_of(size, 1)
  taken = Block { offset: heap.allocate(heap.capacity() - room), size: heap.capacity() - room }
  var live: List<Block> = []
  size_bits = [4, 7, 10, 14, 14][rng.below(5)]
  for _ in 0..calls {
    call_at_random(edit heap, edit live, edit rng, size_bits)
    check_records(heap, live + [taken])
  }
}

// Whatever came before, a block that's resized in place needn't be measured again until it changes,
// or nine large blocks are live.
test "no large block's end is forgotten while at most eight are live" (seed: u32) {
  var rng = random.new(seed)
  var heap = heap_of(100_000, 1), live: List<Block> = [], measured: List<Block> = []
  most_live = rng.between(2, 14)
  for _ in 0..200 {
    size = [1, 511, 512, 513, 700, 1500, 3000][rng.below(7)]
    if live.size < most_live and (live.is_empty() or rng.below(2) == 0) {
      live.push(Block { offset: heap.allocate(size), size })
    } else {
      block = live.swap_remove(rng.below(live.size))
      measured.retain(other => other != block)
      if rng.below(3) == 0 {
        heap.free(block.offset)
      } else {
        resized = Block { offset: resize_somehow(edit heap, block, size, edit rng), size }
        live.push(resized)
        if resized.offset == block.offset and size >= 512 { measured.push(resized) }
      }
    }

    if live.count(block => block.size >= 512) > 8 { measured.clear() }
    for block in measured {
      expect heap.large.end_of(block.offset) == block.offset + block.size
    }
  }
}

// Gives a block a new size by any call that can, and returns its offset afterwards.
fn resize_somehow(edit heap: BitmapHeap, block: Block, size: Int, edit rng: Rng) -> Size {
  if rng.below(2) == 0 { return heap.resize(block.offset, size) }
  if size <= block.size {
    heap.shrink(block.offset, size)
  } else {
    heap.extend(block.offset, size) catch :no_room { return heap.resize(block.offset, size) }
  }

  block.offset
}

// A move that's refused makes its block again, which may be anywhere in a free run.
test "all that a heap remembers agrees with its blocks after a move is refused" (seed: u32) {
  var rng = random.new(seed)
  var heap = heap_of(40_000, 1), live: List<Block> = []
  size_bits = [4, 7, 10, 14][rng.below(4)]
  for _ in 0..60 { call_at_random(edit heap, edit live, edit rng, size_bits) }

  for block in live.first_items(4) {
    // It's longer than any run that freeing the block can make.
    size = 2 * heap.longest_free() + block.size + 1
    expect heap.resize(block.offset, size, 1 << rng.below(8)) fails :no_room
    check_records(heap, live)
  }
}

// Opening makes blocks in the middle of free runs, at places that no allocation would choose.
test "all that an opened heap remembers agrees with its blocks" (seed: u32) {
  set_time_limit(120s)
  var rng = random.new(seed)
  size = each(4000, 40_000, (1 << 18) + 9000)
  var heap = heap_of(size, 1), live: List<Block> = []
  filler = heap.allocate(heap.capacity() - min(size / 2, 20_000))
  size_bits = [4, 7, 10, 14][rng.below(4)]
  for _ in 0..200 { call_at_random(edit heap, edit live, edit rng, size_bits) }
  heap.free(filler)

  heap = BitmapHeap.open(heap.save(), List.filled(size, u8(0x5a)))
  for _ in 0..5 {
    check_records(heap, live)
    call_at_random(edit heap, edit live, edit rng, size_bits)
  }
}
