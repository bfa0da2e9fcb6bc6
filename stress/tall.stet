// Makes the same random calls on a BitmapHeap and a PlainHeap, with trees of four and five levels.
// Each has code of its own, and is too large for a test that isn't optimized. This needs 1.2 GiB.
import random { Rng }
import /test/helpers { dirty_region }
import /test/pair { Pair }

const rounds = 6
const calls_per_round = 4000

// Fills an empty heap, apart from a hole of up to `reach` granules on each side of each edge.
fn leave_holes(edit pair: Pair, edit rng: Rng, edges: [Int], reach: Int) {
  var holes: List<Int> = [], at = pair.plain.first
  for edge in edges {
    (start, end) = (edge - rng.between(1, reach), edge + rng.between(1, reach))
    _ = pair.allocate(start - at)
    holes.push(pair.allocate(end - start) else panic("the hole doesn't fit"))
    at = end
  }

  _ = pair.allocate(pair.plain.end - at - rng.between(1, reach))
  for hole in holes { pair.free(hole) }
}

// `loose` has the blocks that may be freed or resized.
fn call_at_random(
  edit pair: Pair,
  edit loose: List<Int>,
  edit rng: Rng,
  size_bits: Int,
  percent_allocating: Int,
) {
  size = 1 + rng.below(1 << rng.below(size_bits + 1))
  order = [0, 0, rng.below(8), rng.below(32)][rng.below(4)]
  if loose.is_empty() or rng.below(100) < percent_allocating {
    if pair.allocate(size, 1 << order) is some(offset) { loose.push(offset) }
    return
  }

  place = rng.below(loose.size)
  block = loose[place]
  match rng.below(4) {
    0 => if pair.plain.size_of(block) is some(held) and size <= held {
      pair.shrink(block, size)
    } else {
      pair.extend(block, size)
    }
    1 => loose[place] = pair.resize(block, size, 1 << order)
    else => pair.free(loose.swap_remove(place))
  }
}

// Asks from the region's start, from around a block's, and from anywhere.
fn compare_next_blocks(pair: Pair, loose: [Int], edit rng: Rng) {
  near = if loose.is_empty() { pair.plain.first } else { loose[rng.below(loose.size)] }
  for from in [0, near + rng.between(-1, 1), rng.below(pair.plain.end)] {
    pair.compare_next_block(from)
  }
}

fn run(region_size: Size, edges: [Int]) {
  var pair = Pair(dirty_region(region_size), 1), rng = random.new(1)
  for round in 0..rounds {
    size_bits = 4 + 2 * round
    leave_holes(edit pair, edit rng, edges, 4 << size_bits)
    var loose = List<Int>()
    for call in 0..calls_per_round {
      percent_allocating = if call / 500 % 2 == 0 { 65 } else { 30 }
      call_at_random(edit pair, edit loose, edit rng, size_bits, percent_allocating)
      pair.compare_longest_free()
      compare_next_blocks(pair, loose, edit rng)
    }

    pair.compare()
    for block in copy pair.plain.blocks {
      pair.compare_size(block.offset)
      pair.free(block.offset)
      compare_next_blocks(pair, loose, edit rng)
    }

    pair.compare()
  }
}

// The edges are between nodes of each level.
pub fn compare_trees() {
  run(4 << 24, [(2 << 24) - (1 << 18), 2 << 24, (5 << 23) + 4096, 3 << 24, (7 << 23) + 64])
  run((1 << 30) + (2 << 24) + 77, [
    (1 << 29) + 4096,
    63 << 24,
    1 << 30,
    (1 << 30) + (1 << 18),
    65 << 24,
  ])
}
