import random { Rng }
import ./audit { Run }
import ./misses

// The region starts out dirty, since a heap mustn't rely on what it held.
fn heap_of(size: Size, granule: Int) -> BitmapHeap {
  BitmapHeap(List.filled(size, u8(0xa5)), granule)
}

// Fills a heap with blocks of one granule, and then frees those that `is_free` picks by number.
fn heap_with_holes(granules: Size, granule: Int, is_free: fn(Int) -> Bool) -> BitmapHeap {
  var heap = heap_of(granules * granule, granule)
  while heap.free_bytes() > 0 { _ = heap.allocate(1) }
  for index in heap.layout.first_usable()..granules {
    if is_free(index) { heap.free(index * granule) }
  }

  heap
}

test "a region that can't hold a block is refused" {
  expect heap_of(1024, each(0, -8, Int.min_value())) fails :bad_granule
  expect heap_of(each(0, 7, 8, 16), 8) fails :too_small
  expect heap_of(1024, each(1024, Int.max_value())) fails :too_small
}

test "a large heap spends two bits on each granule, and under a third of a bit on the rest" {
  granules = 1 << 20
  granule = each(1, 8)
  bits_spent = 8 * (granules * granule - heap_of(granules * granule, granule).capacity())
  expect 2 * granules <= bits_spent < 2 * granules + granules / 3
}

fn capacity_of(size: Size, granule: Int) -> Size { heap_of(size, granule).capacity() }

// Every offset that a caller gets depends on where the front ends.
test capacity_of {
  512, 1      => 288
  513, 1      => 217
  4096, 1     => 2976
  4097, 1     => 2521
  32_768, 1   => 23_472
  32_769, 1   => 22_633
  262_144, 1  => 187_008
  262_145, 1  => 185_689
  100_000, 12 => 97_260
  1 << 20, 16 => 1_029_600
}

test "a larger region can hold less" {
  expect capacity_of(65_551, 16) == 64_416 and capacity_of(65_552, 16) == 63_968
}

// This is README.md's rule.
fn safe_size(capacity: Int, granule: Int) -> Size {
  capacity + capacity / (2 * granule) + 2 * granule + 512
}

test "each region from the rule's size up has the capacity that was wanted" {
  expect safe_size(64_416, 16) == 66_973
  for size in 66_973..75_000 { expect capacity_of(size, 16) >= 64_416 }
}

test "the rule's size is enough for any capacity and granule" (wanted: u16, extra: u8) {
  granule = each(1, 2, 3, 16, 1000, 100_000)
  expect capacity_of(safe_size(wanted, granule) + extra, granule) >= wanted
}

test "blocks follow each other with nothing between them" {
  var heap = heap_of(1024, 8)
  first = heap.allocate(1)
  expect first == 1024 - heap.capacity()
  expect heap.allocate(9) == first + 8
  expect heap.allocate(8) == first + 24
  expect heap.free_bytes() == heap.capacity() - 32
}

test "a block's size is its request rounded up to whole granules" {
  granule = each(1, 8, 12)
  var heap = heap_of(20_000, granule)
  offsets = List.filled_by(100, i => heap.allocate(i + 1))
  for i, offset in offsets { expect heap.size_of(offset) == (i + 1).round_up(granule) }
}

test "one block can take the whole capacity, and give it back" {
  var heap = heap_of(each(511, 512, 513, 520, 5000), 8)
  expect heap.allocate(heap.capacity() + 1) fails :no_room
  whole = heap.allocate(heap.capacity())
  expect heap.size_of(whole) == heap.capacity()
  expect heap.allocate(1) fails :no_room
  heap.free(whole)
  expect heap.allocate(heap.capacity()) == whole
}

test "a request of no size or a huge size is refused" {
  var heap = heap_of(1024, each(1, 8, 12))
  expect heap.allocate(each(0, -1, Int.min_value())) fails :bad_size
  expect heap.allocate(Int.max_value()) fails :no_room
}

test "the lowest run is chosen, and not the tightest" {
  var heap = heap_with_holes(256, 8, index => index is 70 | 80..=84 | 90..=91)
  expect heap.allocate(16) == 80 * 8
  expect heap.allocate(8) == 70 * 8
}

test "a run that crosses words is found before a later one inside a word" {
  var heap = heap_with_holes(512, 8, index => index is 62..=65 | 70..=79 | 127..=256)
  expect heap.allocate(131 * 8) fails :no_room
  expect heap.allocate(130 * 8) == 127 * 8
  expect heap.allocate(4 * 8) == 62 * 8
}

test "a run is found wherever it lies across a word, a group or a higher node" {
  boundary = each(448, 512, 4096, 32_768, 262_144)
  count = each(2, 63, 64, 65, 130, 1100)
  var heap = heap_of((max(boundary, 32_768) + 2232) * 64, 64)
  first = heap.allocate(heap.capacity()) / 64
  for before in [0, 1, count / 2, count - 1, count] {
    start = boundary - before
    if start <= first { continue }

    // The hole is the exact size, and everything around it is occupied.
    heap.shrink(first * 64, (start - first) * 64)
    hole = heap.allocate(count * 64)
    rest = heap.allocate(heap.free_bytes())
    heap.free(hole)
    expect heap.longest_free() == count * 64
    expect heap.allocate(count * 64) == start * 64

    heap.free(hole)
    heap.free(rest)
    heap.extend(first * 64, heap.capacity())
  }
}

test "a run that's long enough is passed over if it's too short once aligned" {
  var heap = heap_with_holes(512, 8, index => index is 65..=70 | 125..=135)
  expect heap.allocate(32, alignment: 32) == 128 * 8
  expect heap.allocate(24, alignment: 32) == 68 * 8
}

test "a hole that one request passed over is still found by a smaller or less aligned one" {
  var heap = heap_with_holes(2048, 8, index => index is 101 | 201..=202 | 1500..=1600)
  expect heap.allocate(16, alignment: 16) == 1500 * 8
  expect heap.allocate(16) == 201 * 8
  expect heap.allocate(16) == 1502 * 8
  expect heap.allocate(8) == 101 * 8
}

test "freeing a group's first granule makes a fit that starts in the group before" {
  var heap = heap_with_holes(2048, 8, index => index is 510..=511 | 600..=700)
  expect heap.allocate(24) == 600 * 8
  heap.free(512 * 8)
  expect heap.allocate(24) == 510 * 8
}

test "a stretch where an aligned request failed is searched again for a shorter one, or after a free" {
  var heap = heap_with_holes(40_000, 8, index => index is 9001..=9004 | 20_001..=20_003)
  expect heap.allocate(16, alignment: 32) fails :no_room
  expect heap.allocate(8, alignment: 32) == 9004 * 8
  expect heap.allocate(16, alignment: 32) fails :no_room
  heap.free(20_000 * 8)
  expect heap.allocate(16, alignment: 32) == 20_000 * 8
  expect heap.allocate(16, alignment: 16) == 9002 * 8
}

test "an aligned request looks below the last one's block if it's easier, or room has been made" {
  var heap = heap_with_holes(2048, 8, index => index is 100..=101 | 104 | 600..=700)
  expect heap.allocate(16, alignment: 64) == 600 * 8
  expect heap.allocate(16, alignment: 32) == 100 * 8
  expect heap.allocate(16, alignment: 32) == 604 * 8
  expect heap.allocate(8, alignment: 32) == 104 * 8

  heap.free(102 * 8)
  heap.extend(100 * 8, 24)
  expect heap.allocate(8, alignment: 16) == 602 * 8
  heap.shrink(100 * 8, 16)
  expect heap.allocate(8, alignment: 16) == 102 * 8

  expect heap.allocate(8, alignment: 16) == 606 * 8
  heap.free(102 * 8)
  expect heap.allocate(8, alignment: 16) == 102 * 8
}

test "a miss at one alignment doesn't bring back an outdated one at another" {
  (order, other) = each((1, 2), (7, 8), (8, 7), (8, 9), (10, 9))
  var heap = heap_with_holes(20_000, 1, index => index is 9001 | 9003)
  expect heap.allocate(1, alignment: 1 << order) fails :no_room

  // The first request fits in this new hole, and the other doesn't, though 9001..=9003 is free.
  heap.free(9216)
  heap.free(9002)
  expect heap.allocate(3, alignment: 1 << other) fails :no_room
  expect heap.allocate(1, alignment: 1 << order) == if order == 1 { 9002 } else { 9216 }
}

test "freeing a block forgets the misses of a group that it covered whole" {
  var heap = heap_of(40_000, 1)
  block = heap.allocate(6000)
  expect block == 12_024
  expect heap.allocate(1, alignment: 16_384) == 32_768
  heap.extend(block, 18_000)
  if each(true, false) { heap.free(block) } else { heap.shrink(block, 1) }
  expect heap.allocate(1, alignment: 16_384) == 16_384
}

test "a miss that's too long to record doesn't hide a shorter fit" {
  var heap = heap_of(300_000, 1)
  block = heap.allocate(1)
  heap.extend(block, 200_000 - block)
  _ = heap.allocate(heap.free_bytes())
  heap.shrink(block, 131_073 - block)
  expect heap.allocate(65_537, alignment: 8192) fails :no_room
  expect heap.allocate(1, alignment: 8192) == 131_072 + 8192
}

// Each request would otherwise read every gap that the earlier ones left.
test "filling a heap with aligned blocks leaves a miss on each node that's used up" {
  var heap = heap_of(20_000 * 16, 16)
  while heap.allocate(16, alignment: 64) < 3 * 4096 * 16 {}
  for node in 1..3 {
    expect misses.rules_out(heap.front(), heap.layout, 1, node, 2, 1)
  }
}

test "aligned blocks that are too long for a u16 leave misses too" {
  count = each(65_535, 65_536)
  var heap = heap_of(1 << 20, 1)
  while heap.allocate(count, alignment: 1 << 17) < 3 << 18 {}
  expect misses.rules_out(heap.front(), heap.layout, 2, 2, 17, count)
}

// The only hole is just long enough, and begins at an odd granule past an edge of each level.
test "a request that's refused needn't read a badly placed hole again" (seed: u32) {
  set_time_limit(120s)
  var rng = random.new(seed)
  var heap = heap_of(each(1 << 19, 1 << 25), 1)
  start = heap.layout.granules / 2 + 1
  count = 1 + rng.below(1 << rng.below(heap.layout.max_order - 1))
  order = rng.between(1, heap.layout.max_order)

  _ = heap.allocate(start - heap.layout.first_usable())
  hole = heap.allocate(count)
  _ = heap.allocate(heap.free_bytes())
  heap.free(hole)
  expect hole == start
  expect heap.allocate(count, alignment: 1 << order) fails :no_room

  for level in 1..=heap.layout.top_level {
    if count >= layout.span(level) { continue }
    node = start / layout.span(level)
    expect misses.rules_out(heap.front(), heap.layout, level, node, order, count)
  }
}

test "an alignment applies to the offset, whatever the granule" {
  var heap = heap_with_holes(512, 12, index => index >= 65)
  expect heap.allocate(1, alignment: 16) == 68 * 12
  expect heap.allocate(1, alignment: 1024) == 256 * 12
  expect heap.allocate(1, alignment: 4) == 65 * 12
}

test "an alignment that isn't a power of two is refused, and a huge one finds no room" {
  var heap = heap_of(1024, each(1, 8))
  bad = each(0, -8, 24, Int.min_value(), Int.max_value())
  expect heap.allocate(8, alignment: bad) fails :bad_alignment
  expect heap.allocate(8, alignment: each(1024, 1 << 62)) fails :no_room
}

test "only a live block's start can be freed or resized" {
  var heap = heap_of(1024, 8)
  live = heap.allocate(24)
  freed = heap.allocate(8)
  heap.free(freed)

  before = copy heap.region
  for offset in List.filled_by(1200, i => i - 64) + [Int.min_value(), Int.max_value()] {
    if offset == live { continue }
    expect heap.free(offset) fails :not_a_block
    expect heap.shrink(offset, 8) fails :not_a_block
    expect heap.extend(offset, 32) fails :not_a_block
    expect heap.resize(offset, 32) fails :not_a_block
    expect heap.size_of(offset) is none and heap.bytes(offset) is none
  }

  expect heap.region == before
}

fn expect_size(heap: BitmapHeap, offset: Int, size: Size?) {
  expect heap.size_of(offset) == size
  expect heap.bytes(offset)?.size == size
}

test "the latest block has its new size after each call, and none once it's freed" {
  var heap = heap_of(1024, 8)
  expect_size(heap, 0, none)
  block = heap.allocate(20)
  expect_size(heap, block, 24)
  heap.extend(block, 33)
  expect_size(heap, block, 40)
  heap.shrink(block, 9)
  expect_size(heap, block, 16)
  heap.free(block)
  expect_size(heap, block, none)
}

test "large blocks keep their sizes, however many of them are resized in turn" {
  var heap = heap_of(100_000, 1)
  blocks = List.filled_by(each(1, 8, 9, 20), _ => heap.allocate(1, alignment: 2048))
  for size in [511, 512, 2000, 513, 600, 511, 1000] {
    for block in blocks {
      if size > (heap.size_of(block) else 0) {
        heap.extend(block, size)
      } else {
        heap.shrink(block, size)
      }
    }

    for block in blocks { expect heap.size_of(block) == size }
  }
}

test "a large buffer's end stays remembered while scratch blocks come and go" {
  var heap = heap_of(10_000, 1)
  buffer = heap.allocate(1)
  heap.extend(buffer, 2000)
  for _ in 0..20 {
    scratch = heap.allocate(1024)
    heap.shrink(scratch, 625)
    heap.free(scratch)
    expect heap.large.end_of(buffer) == buffer + 2000
  }
}

test "a new block doesn't get the size of a large one that was freed at its offset" {
  var heap = heap_of(10_000, 1)
  block = heap.allocate(1)
  heap.extend(block, 2000)
  heap.shrink(block, each(2000, 512, 511))
  heap.free(block)
  expect heap.allocate(700) == block
  _ = heap.allocate(1)
  expect heap.size_of(block) == 700
}

test "what a block gives up by shrinking can be allocated" {
  var heap = heap_of(4096, 8)
  block = heap.allocate(1000)
  heap.shrink(block, 17)
  expect heap.size_of(block) == 24
  expect heap.allocate(8) == block + 24
  expect heap.size_of(block) == 24
}

test "a block extends up to its neighbor or the region's end, and no further" {
  var heap = heap_of(each(4096, 4100, 4104), 8)
  block = heap.allocate(8)
  neighbor = heap.allocate(8, alignment: 2048)
  expect heap.extend(block, neighbor - block + 1) fails :no_room
  expect heap.size_of(block) == 8
  heap.extend(block, neighbor - block)
  expect heap.size_of(block) == neighbor - block and heap.size_of(neighbor) == 8

  rest = heap.free_bytes() + 8
  expect heap.extend(neighbor, rest + 1) fails :no_room
  expect heap.extend(neighbor, Int.max_value()) fails :no_room
  heap.extend(neighbor, rest)
  expect heap.free_bytes() == 0
}

test "resizing the wrong way is refused, unless the granules stay the same" {
  var heap = heap_of(1024, 8)
  block = heap.allocate(20)
  expect heap.shrink(block, each(25, 0, -1, Int.max_value())) fails :bad_size
  expect heap.extend(block, each(16, 0, Int.min_value())) fails :bad_size
  heap.shrink(block, 24)
  heap.extend(block, 17)
  expect heap.size_of(block) == 24
}

// Compares all that a heap remembers with its live blocks. Its granules have to be of one byte.
fn check_records(heap: BitmapHeap, live: [Block]) {
  var gaps: List<Run> = [], start = heap.layout.first_usable()
  for block in live.sorted_by(block => block.offset) + [Block { offset: heap.layout.granules }] {
    if start < block.offset { gaps.push(Run { start, end: block.offset }) }
    start = block.offset + block.size
  }

  expect audit.free_runs(heap.front(), heap.layout) == gaps
  expect heap.free_granules == gaps.sum(gap => gap.end - gap.start)
  audit.check_tree(heap.front(), heap.layout)

  // The start bit past the last granule counts too, unless it's in a word of its own.
  var starts: List<Int> = live.map(block => block.offset)
  if heap.layout.granules % 64 != 0 { starts.push(heap.layout.granules) }
  audit.check_directory(heap.front(), heap.layout, starts)

  expect heap.latest.size == 0 or live.has(heap.latest)
  for block in live {
    end = block.offset + block.size
    expect granules.block_end(heap.front(), heap.layout, block.offset) == end
    expect (heap.large.end_of(block.offset) else end) == end
  }

  last = heap.last_fit
  below = Run { start: 0, end: last.word * 64 }
  expect audit.longest_fit(gaps, below, last.request.order) < last.request.count
}

// Makes one call, for fewer than 2^`size_bits` more bytes, and records in `live` what it did.
fn call_at_random(edit heap: BitmapHeap, edit live: List<Block>, edit rng: Rng, size_bits: Int) {
  size = 1 + rng.below(1 << rng.below(size_bits + 1))
  alignment = if rng.below(3) == 0 { 1 } else { 1 << rng.below(size_bits + 2) }
  if live.is_empty() or rng.below(2) == 0 {
    offset = heap.allocate(size, alignment) catch :no_room { return }
    live.push(Block { offset, size })
    return
  }

  place = rng.below(live.size)
  block = live[place]
  match rng.below(5) {
    0 => {
      live[place].size = rng.between(1, block.size)
      heap.shrink(block.offset, live[place].size)
    }
    1 => {
      heap.extend(block.offset, block.size + size) catch :no_room { return }
      live[place].size += size
    }
    2 => {
      wanted = rng.between(1, block.size + size)
      offset = heap.resize(block.offset, wanted, alignment) catch :no_room { return }
      live[place] = Block { offset, size: wanted }
    }
    else => {
      heap.free(live.swap_remove(place).offset)
      expect heap.large.end_of(block.offset) is none
    }
  }
}

// One block takes all but the last `room` granules, so that the calls are made around a high edge.
test "after each call, all that a heap remembers agrees with its blocks" (seed: u32) {
  set_time_limit(120s)
  var rng = random.new(seed)
  (size, room, calls) = each(
    (4000, 2000, 200),
    (40_000, 27_000, 200),
    ((1 << 18) + 9000, 20_000, 100),
    ((1 << 24) + 9000, 20_000, 12),
  )
  var heap = heap_of(size, 1)
  taken = Block { offset: heap.allocate(heap.capacity() - room), size: heap.capacity() - room }
  var live: List<Block> = []
  size_bits = [4, 7, 10, 14, 14][rng.below(5)]
  for _ in 0..calls {
    call_at_random(edit heap, edit live, edit rng, size_bits)
    check_records(heap, live + [taken])
  }
}

// Whatever came before, a block that's resized in place needn't be measured again until it changes,
// or nine large blocks are live.
test "no large block's end is forgotten while at most eight are live" (seed: u32) {
  var rng = random.new(seed)
  var heap = heap_of(100_000, 1), live: List<Block> = [], measured: List<Block> = []
  most_live = rng.between(2, 14)
  for _ in 0..200 {
    size = [1, 511, 512, 513, 700, 1500, 3000][rng.below(7)]
    if live.size < most_live and (live.is_empty() or rng.below(2) == 0) {
      live.push(Block { offset: heap.allocate(size), size })
    } else {
      block = live.swap_remove(rng.below(live.size))
      measured.retain(other => other != block)
      if rng.below(3) == 0 {
        heap.free(block.offset)
      } else {
        resized = Block { offset: resize_somehow(edit heap, block, size, edit rng), size }
        live.push(resized)
        if resized.offset == block.offset and size >= 512 { measured.push(resized) }
      }
    }

    if live.count(block => block.size >= 512) > 8 { measured.clear() }
    for block in measured {
      expect heap.large.end_of(block.offset) == block.offset + block.size
    }
  }
}

// Gives a block a new size by any call that can, and returns its offset afterwards.
fn resize_somehow(edit heap: BitmapHeap, block: Block, size: Int, edit rng: Rng) -> Size {
  if rng.below(2) == 0 { return heap.resize(block.offset, size) }
  if size <= block.size {
    heap.shrink(block.offset, size)
  } else {
    heap.extend(block.offset, size) catch :no_room { return heap.resize(block.offset, size) }
  }

  block.offset
}

// A move that's refused makes its block again, which may be anywhere in a free run.
test "all that a heap remembers agrees with its blocks after a move is refused" (seed: u32) {
  var rng = random.new(seed)
  var heap = heap_of(40_000, 1), live: List<Block> = []
  size_bits = [4, 7, 10, 14][rng.below(4)]
  for _ in 0..60 { call_at_random(edit heap, edit live, edit rng, size_bits) }

  for block in live.first_items(4) {
    // It's longer than any run that freeing the block can make.
    size = 2 * heap.longest_free() + block.size + 1
    expect heap.resize(block.offset, size, 1 << rng.below(8)) fails :no_room
    check_records(heap, live)
  }
}

// Opening makes blocks in the middle of free runs, at places that no allocation would choose.
test "all that an opened heap remembers agrees with its blocks" (seed: u32) {
  set_time_limit(120s)
  var rng = random.new(seed)
  size = each(4000, 40_000, (1 << 18) + 9000)
  var heap = heap_of(size, 1), live: List<Block> = []
  filler = heap.allocate(heap.capacity() - min(size / 2, 20_000))
  size_bits = [4, 7, 10, 14][rng.below(4)]
  for _ in 0..200 { call_at_random(edit heap, edit live, edit rng, size_bits) }
  heap.free(filler)

  heap = BitmapHeap.open(heap.save(), List.filled(size, u8(0x5a)))
  for _ in 0..5 {
    check_records(heap, live)
    call_at_random(edit heap, edit live, edit rng, size_bits)
  }
}
