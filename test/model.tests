// Makes generated calls on a BitmapHeap and a PlainHeap, and expects the same answers.

import random
import ./helpers { dirty_region }
import ./pair { Pair }

type Granule = Int where 1 <= it <= 24
type Bytes = Int where 1 <= it <= 1500
type Order = Int where 0 <= it <= 11

type Step =
  | allocate(Bytes, Order)
  | free(u8)
  | free_near(u8, i8)
  | shrink(u8, Bytes)
  | extend(u8, Bytes)
  | resize(u8, Bytes, Order)
  | next_block_near(u8, i8)
  | reopen

test "a small heap agrees with the plain one" (granule: Granule, extra: u16, steps: List<Step>) {
  var pair = Pair(dirty_region(256 + Int(extra)), granule)
  for step in steps {
    match step {
      :allocate(size, order) => _ = pair.allocate(size, 1 << order)
      :free(number) => pair.free(pair.pick(number))
      :free_near(number, distance) => pair.free(pair.pick(number) + distance)
      :shrink(number, size) => pair.shrink(pair.pick(number), size)
      :extend(number, size) => pair.extend(pair.pick(number), size)
      :resize(number, size, order) => _ = pair.resize(pair.pick(number), size, 1 << order)
      :next_block_near(number, distance) => pair.compare_next_block(pair.pick(number) + distance)
      :reopen => pair.reopen()
    }

    pair.compare()
  }

  pair.finish()
}

// Generated lists are too short to crowd a heap, so this fills and drains one in long waves.
test "a crowded heap agrees with the plain one" (seed: u32) {
  var rng = random.new(seed)
  granule = [1, 8, 12, 16][rng.below(4)]
  granules = [500, 512, 4096, 4097, 40_000, 300_000][rng.below(6)]
  var pair = Pair(dirty_region(granules * granule), granule)

  // Each run has its own limits, so that some have only tiny blocks or only slight alignments.
  size_bits = 1 + rng.below(u64(granules).bit_width() - 2)
  orders = 1 + rng.below(17)
  reopened_at = rng.below(1500)
  for step in 0..1500 {
    percent_allocating = if step / 300 % 2 == 0 { 75 } else { 35 }
    size = 1 + rng.below(granule << rng.below(size_bits + 1))
    offset = pair.pick(rng.below(1 << 20))
    held = pair.plain.size_of(offset) else 1
    if step % 10 == 3 {
      pair.shrink(offset, 1 + rng.below(held))
    } else if step % 10 == 7 {
      pair.extend(offset, held + size)
    } else if rng.below(100) < percent_allocating {
      _ = pair.allocate(size, 1 << rng.below(orders))
    } else {
      pair.free(offset)
    }

    if step % 5 == 0 {
      alignment = if rng.below(2) == 0 { 1 } else { 1 << rng.below(orders) }
      _ = pair.resize(pair.pick(rng.below(1 << 20)), size, alignment)
    }

    if step == reopened_at { pair.reopen() }
    if step % 100 == 0 { pair.compare() }
  }

  pair.finish()
}

// Blocks of up to a word take short ways of their own, which differ at the edge of a word, a group
// and a higher node. So all but a few words on each side of such an edge is taken first.
test "small blocks around an edge of the tree agree with the plain heap" (seed: u32) {
  set_time_limit(120s)
  var rng = random.new(seed)
  edge = [2048, 4096, 8192, 1 << 18, 1 << 24][rng.below(5)]
  var pair = Pair(dirty_region(edge + rng.between(1, 400)), 1)
  _ = pair.allocate(edge - rng.between(1, 400) - pair.plain.first)

  largest = [4, 12, 70][rng.below(3)]
  for step in 0..600 {
    size = rng.between(1, largest)
    has_small_blocks = pair.plain.blocks.size > 1
    if not has_small_blocks or rng.below(100) < (if step / 150 % 2 == 0 { 60 } else { 30 }) {
      _ = pair.allocate(size, if rng.below(4) == 0 { 1 << rng.below(9) } else { 1 })
    } else {
      block = pair.plain.blocks[rng.between(1, pair.plain.blocks.size - 1)]
      match rng.below(5) {
        0 => pair.shrink(block.offset, rng.between(1, block.size))
        1 => pair.extend(block.offset, block.size + size)
        2 => _ = pair.resize(block.offset, rng.between(1, block.size + size), 1 << rng.below(4))
        else => pair.free(block.offset)
      }
    }

    pair.compare_longest_free()
  }

  pair.finish()
}
