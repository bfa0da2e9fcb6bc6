// Makes the same random calls on a BitmapHeap and a PlainHeap, with trees of four and five levels.
// Each has code of its own, and is too large for a test that isn't optimized. This needs 1.2 GiB.
import bitmapheap { BitmapHeap }
import random { Rng }
import /test/helpers { check }
import /test/plain { PlainHeap }

const rounds = 6
const calls_per_round = 4000

type Trial {
  heap: BitmapHeap,
  plain: PlainHeap,
  rng: Rng = random.new(1),
  // The blocks that may be freed or resized.
  loose: List<Int> = [],
}

fn Trial.allocate(edit self, size: Int, alignment: Int) -> Int? {
  offset = some(@heap.allocate(size, alignment)) catch :no_room { none }
  check("a block of {size} aligned to {alignment}", offset, @plain.allocate(size, alignment))
  offset
}

fn Trial.free(edit self, offset: Int) {
  if not @plain.free(offset) { panic("the block isn't live") }
  @heap.free(offset)
  check("a freed block's size", @heap.size_of(offset), none)
}

fn Trial.resize_in_place(edit self, offset: Int, size: Int) {
  held = @plain.size_of(offset) else panic("the block isn't live")
  _ = @plain.resize_in_place(offset, size)
  if size <= held {
    @heap.shrink(offset, size)
  } else {
    @heap.extend(offset, size) catch :no_room {}
  }

  check("a resized block's size", @heap.size_of(offset), @plain.size_of(offset))
}

// Returns the block's offset afterwards.
fn Trial.resize(edit self, offset: Int, size: Int, alignment: Int) -> Int {
  placed = some(@heap.resize(offset, size, alignment)) catch :no_room { none }
  check("a block resized to {size}", placed, @plain.resize(offset, size, alignment))
  check("the size at its old offset", @heap.size_of(offset), @plain.size_of(offset))
  placed else offset
}

// Fills an empty heap, apart from a hole of up to `reach` granules on each side of each edge.
fn Trial.leave_holes(edit self, edges: [Int], reach: Int) {
  var holes: List<Int> = [], at = @plain.first
  for edge in edges {
    (start, end) = (edge - @rng.between(1, reach), edge + @rng.between(1, reach))
    _ = @allocate(start - at, 1)
    holes.push(@allocate(end - start, 1) else panic("the hole doesn't fit"))
    at = end
  }

  _ = @allocate(@plain.end - at - @rng.between(1, reach), 1)
  for hole in holes { @free(hole) }
}

fn Trial.call_at_random(edit self, size_bits: Int, percent_allocating: Int) {
  size = 1 + @rng.below(1 << @rng.below(size_bits + 1))
  order = [0, 0, @rng.below(8), @rng.below(32)][@rng.below(4)]
  if @loose.is_empty() or @rng.below(100) < percent_allocating {
    if @allocate(size, 1 << order) is some(offset) { @loose.push(offset) }
    return
  }

  place = @rng.below(@loose.size)
  match @rng.below(4) {
    0 => @resize_in_place(@loose[place], size)
    1 => @loose[place] = @resize(@loose[place], size, 1 << order)
    else => @free(@loose.swap_remove(place))
  }
}

// Asks from the region's start, from around a block's, and from anywhere.
fn Trial.check_next_blocks(edit self) {
  near = if @loose.is_empty() { @plain.first } else { @loose[@rng.below(@loose.size)] }
  for from in [0, near + @rng.between(-1, 1), @rng.below(@plain.end)] {
    check("the next block from {from}", @heap.next_block(from), @plain.next_block(from))
  }
}

fn run(region_size: Size, edges: [Int]) {
  heap = BitmapHeap(List.filled(region_size, u8(0)), 1)
  plain = PlainHeap { granule: 1, first: region_size - heap.capacity(), end: region_size }
  var trial = Trial { heap, plain }
  for round in 0..rounds {
    size_bits = 4 + 2 * round
    trial.leave_holes(edges, 4 << size_bits)
    for call in 0..calls_per_round {
      trial.call_at_random(size_bits, if call / 500 % 2 == 0 { 65 } else { 30 })
      check("the longest run", trial.heap.longest_free(), trial.plain.longest_free())
      trial.check_next_blocks()
    }

    check("what's free", trial.heap.free_bytes(), trial.plain.free_bytes())
    for block in copy trial.plain.blocks {
      check("a block's size", trial.heap.size_of(block.offset), block.size)
      trial.free(block.offset)
      trial.check_next_blocks()
    }

    trial.loose.clear()
    check("an empty heap's longest run", trial.heap.longest_free(), trial.heap.capacity())
  }
}

// The edges are between nodes of each level.
pub fn compare_trees() {
  run(4 << 24, [(2 << 24) - (1 << 18), 2 << 24, (5 << 23) + 4096, 3 << 24, (7 << 23) + 64])
  run((1 << 30) + (2 << 24) + 77, [
    (1 << 29) + 4096,
    63 << 24,
    1 << 30,
    (1 << 30) + (1 << 18),
    65 << 24,
  ])
}
