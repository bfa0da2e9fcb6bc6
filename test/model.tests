// Makes the same calls on a BitmapHeap and a PlainHeap, and expects the same answers.

import bitmapheap { BitmapHeap }
import random
import ./plain { PlainHeap }

type Pair { heap: BitmapHeap, plain: PlainHeap, region_size: Size }

fn Pair.new(region_size: Size, granule: Int) -> Pair {
  heap = BitmapHeap(List.filled(region_size, u8(0xa5)), granule)
  end = region_size / granule * granule
  Pair { plain: PlainHeap { granule, first: end - heap.capacity(), end }, heap, region_size }
}

fn Pair.allocate(edit self, size: Int, alignment: Int) {
  match @plain.allocate(size, alignment) {
    some(offset) => {
      expect @heap.allocate(size, alignment) == offset
      @paint(offset, 0)
    }
    none => expect @heap.allocate(size, alignment) fails :no_room
  }
}

fn Pair.free(edit self, offset: Int) {
  if @plain.free(offset) {
    expect @heap.free(offset) succeeds
    expect @heap.size_of(offset) is none
  } else {
    expect @heap.free(offset) fails :not_a_block
  }
}

fn Pair.shrink(edit self, offset: Int, size: Int) {
  match @plain.size_of(offset) {
    none => expect @heap.shrink(offset, size) fails :not_a_block
    some(held) if size > held => expect @heap.shrink(offset, size) fails :bad_size
    some(_) => {
      expect @plain.resize_in_place(offset, size)
      expect @heap.shrink(offset, size) succeeds
    }
  }
}

fn Pair.extend(edit self, offset: Int, size: Int) {
  held = @plain.size_of(offset) else {
    expect @heap.extend(offset, size) fails :not_a_block
    return
  }

  if size.round_up(@plain.granule) < held {
    expect @heap.extend(offset, size) fails :bad_size
  } else if @plain.resize_in_place(offset, size) {
    expect @heap.extend(offset, size) succeeds
    @paint(offset, held)
  } else {
    expect @heap.extend(offset, size) fails :no_room
  }
}

// The block holds a ramp during the call, which shows if a byte is copied to the wrong position.
fn Pair.resize(edit self, offset: Int, size: Int, alignment: Int) {
  edit block = @heap.bytes(offset) else {
    expect @plain.size_of(offset) is none
    expect @heap.resize(offset, size, alignment) fails :not_a_block
    return
  }

  held = block.size
  block.copy_from(ramp(held))
  match @plain.resize(offset, size, alignment) {
    some(placed) => {
      expect @heap.resize(offset, size, alignment) == placed
      kept = ramp(min(held, size.round_up(@plain.granule)))
      expect @heap.bytes(placed) is some(bytes) and bytes.starts_with(kept)
      @paint(placed, 0)
    }
    none => {
      expect @heap.resize(offset, size, alignment) fails :no_room
      expect @heap.bytes(offset) == ramp(held)[..]
      @paint(offset, 0)
    }
  }
}

const one_ramp: List<u8> = List.filled_by(251, i => u8(i))

fn ramp(size: Size) -> List<u8> { copy one_ramp.repeat(size.ceil_div(one_ramp.size))[..size] }

// The plain heap carries on as it was, so every later call has to be answered as before.
fn Pair.reopen(edit self) {
  @heap = BitmapHeap.open(@heap.save(), List.filled(@region_size, u8(0x5a)))
}

// Each block is filled with a byte of its own, which shows if anything else writes in it.
fn color(offset: Int) -> u8 { u8(offset % 251) }

fn Pair.paint(edit self, offset: Int, from: Int) {
  edit block = @heap.bytes(offset) else panic("the block isn't live")
  block[from..].fill(color(offset))
}

// One of the live blocks' offsets, or 0 if there are none.
fn Pair.pick(self, number: Int) -> Int {
  if @plain.blocks.is_empty() { 0 } else { @plain.blocks[number % @plain.blocks.size].offset }
}

fn Pair.compare(edit self) {
  expect @heap.free_bytes() == @plain.free_bytes()
  expect @heap.longest_free() == @plain.longest_free()
  for block in @plain.blocks {
    expect @heap.size_of(block.offset) == block.size
    expect @heap.bytes(block.offset) == List.filled(block.size, color(block.offset))[..]
  }

  var from = 0
  for block in @plain.blocks {
    expect @heap.next_block(from) == block.offset
    from = block.offset + 1
  }

  expect @heap.next_block(from) is none
}

// Frees everything, and expects the heap to be in one piece again.
fn Pair.finish(edit self) {
  @compare()
  while not @plain.blocks.is_empty() { @free(@pick(@plain.blocks.size / 2)) }
  expect @heap.allocate(@heap.capacity()) == @plain.first
}

type Granule = Int where 1 <= it <= 24
type Bytes = Int where 1 <= it <= 1500
type Order = Int where 0 <= it <= 11

type Step =
  | allocate(Bytes, Order)
  | free(u8)
  | free_near(u8, i8)
  | shrink(u8, Bytes)
  | extend(u8, Bytes)
  | resize(u8, Bytes, Order)
  | next_block_near(u8, i8)
  | reopen

test "a small heap agrees with the plain one" (granule: Granule, extra: u16, steps: List<Step>) {
  var pair = Pair(256 + Int(extra), granule)
  for step in steps {
    match step {
      :allocate(size, order) => pair.allocate(size, 1 << order)
      :free(number) => pair.free(pair.pick(number))
      :free_near(number, distance) => pair.free(pair.pick(number) + distance)
      :shrink(number, size) => pair.shrink(pair.pick(number), size)
      :extend(number, size) => pair.extend(pair.pick(number), size)
      :resize(number, size, order) => pair.resize(pair.pick(number), size, 1 << order)
      :next_block_near(number, distance) => {
        offset = pair.pick(number) + distance
        expect pair.heap.next_block(offset) == pair.plain.next_block(offset)
      }
      :reopen => pair.reopen()
    }

    pair.compare()
  }

  pair.finish()
}

// Generated lists are too short to crowd a heap, so this fills and drains one in long waves.
test "a crowded heap agrees with the plain one" (seed: u32) {
  var rng = random.new(seed)
  granule = [1, 8, 12, 16][rng.below(4)]
  granules = [500, 512, 4096, 4097, 40_000, 300_000][rng.below(6)]
  var pair = Pair(granules * granule, granule)

  // Each run has its own limits, so that some have only tiny blocks or only slight alignments.
  size_bits = 1 + rng.below(u64(granules).bit_width() - 2)
  orders = 1 + rng.below(17)
  reopened_at = rng.below(1500)
  for step in 0..1500 {
    percent_allocating = if step / 300 % 2 == 0 { 75 } else { 35 }
    size = 1 + rng.below(granule << rng.below(size_bits + 1))
    offset = pair.pick(rng.below(1 << 20))
    held = pair.plain.size_of(offset) else 1
    if step % 10 == 3 {
      pair.shrink(offset, 1 + rng.below(held))
    } else if step % 10 == 7 {
      pair.extend(offset, held + size)
    } else if rng.below(100) < percent_allocating {
      pair.allocate(size, 1 << rng.below(orders))
    } else {
      pair.free(offset)
    }

    if step % 5 == 0 {
      alignment = if rng.below(2) == 0 { 1 } else { 1 << rng.below(orders) }
      pair.resize(pair.pick(rng.below(1 << 20)), size, alignment)
    }

    if step == reopened_at { pair.reopen() }
    if step % 100 == 0 { pair.compare() }
  }

  pair.finish()
}

// Blocks of up to a word take short ways of their own, which differ at the edge of a word, a group
// and a higher node. So all but a few words on each side of such an edge is taken first.
test "small blocks around an edge of the tree agree with the plain heap" (seed: u32) {
  set_time_limit(120s)
  var rng = random.new(seed)
  edge = [2048, 4096, 8192, 1 << 18, 1 << 24][rng.below(5)]
  var pair = Pair(edge + rng.between(1, 400), 1)
  pair.allocate(edge - rng.between(1, 400) - pair.plain.first, 1)

  largest = [4, 12, 70][rng.below(3)]
  for step in 0..600 {
    size = rng.between(1, largest)
    has_small_blocks = pair.plain.blocks.size > 1
    if not has_small_blocks or rng.below(100) < (if step / 150 % 2 == 0 { 60 } else { 30 }) {
      pair.allocate(size, if rng.below(4) == 0 { 1 << rng.below(9) } else { 1 })
    } else {
      block = pair.plain.blocks[rng.between(1, pair.plain.blocks.size - 1)]
      match rng.below(5) {
        0 => pair.shrink(block.offset, rng.between(1, block.size))
        1 => pair.extend(block.offset, block.size + size)
        2 => pair.resize(block.offset, rng.between(1, block.size + size), 1 << rng.below(4))
        else => pair.free(block.offset)
      }
    }

    expect pair.heap.longest_free() == pair.plain.longest_free()
  }

  pair.finish()
}
