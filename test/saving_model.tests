// Saves and opens generated heaps and forms, and compares them with a PlainHeap's.

import bitmapheap { BitmapHeap }
import random { Rng }
import ./pair { Pair, noise }
import ./plain { Block, PlainHeap, with_checksum }

// Its bitmaps may begin and end anywhere in a byte or a word, and it may be empty or full.
fn random_pair(edit rng: Rng) -> Pair {
  granule = [1, 3, 8, 50, 200][rng.below(5)]
  region_size = rng.between(400, 3000)
  region = noise(edit rng, region_size)
  var pair = Pair(region, granule, pattern: noise(edit rng, region_size))

  largest = granule << rng.below(9)
  percent_freeing = rng.below(50)
  for _ in 0..rng.below(1 << rng.below(9)) {
    if not pair.plain.blocks.is_empty() and rng.below(100) < percent_freeing {
      pair.free(pair.pick(rng.below(pair.plain.blocks.size)))
    } else {
      size = rng.between(1, largest)
      _ = pair.allocate(size, if rng.below(4) == 0 { 1 << rng.below(8) } else { 1 })
    }
  }

  pair
}

test "a heap saves as the plain one does, which knows nothing of its history" (seed: u32) {
  var rng = random.new(seed)
  pair = random_pair(edit rng)
  expect pair.heap.save() == pair.plain.save(pair.region_size, block => pair.bytes_of(block))
}

// The blocks that a form's bitmaps have, read a bit at a time and with no checks.
fn marked_blocks(saved: [u8], granules: Int, granule: Int) -> List<Block> {
  var blocks: List<Block> = []
  for index in 0..granules {
    if is_set(saved, 8 * (20 + granules.ceil_div(8)) + index) {
      blocks.push(Block { offset: index * granule, size: granule })
    } else if is_set(saved, 8 * 20 + index) and edit blocks.last() is some(last) {
      last.size = (index + 1) * granule - last.offset
    }
  }

  blocks
}

fn is_set(bytes: [u8], bit: Int) -> Bool { ((bytes[bit / 8] >> (bit % 8)) & 1) == 1 }

// Flips up to three granules' bits, in either bitmap or both, and mostly near the ends of the part
// that blocks can have. The contents and the checksum are made to match, so only the bits are
// wrong.
fn forge(pair: Pair, edit rng: Rng) -> List<u8> {
  granule = pair.plain.granule
  size = (pair.plain.end / granule).ceil_div(8)
  var form = copy pair.heap.save()[..20 + 2 * size]
  for _ in 0..rng.below(4) {
    near = [pair.plain.first / granule, pair.plain.end / granule, rng.below(8 * size)][rng.below(3)]
    index = (near + rng.between(-2, 2)).floor_mod(8 * size)
    maps = rng.between(1, 3)
    if maps != 1 { form[20 + index / 8] ^= u8(1) << (index % 8) }
    if maps != 2 { form[20 + size + index / 8] ^= u8(1) << (index % 8) }
  }

  form.append(noise(edit rng, form[20..20 + size].sum(byte => byte.count_ones()) * granule))
  with_checksum(form)
}

test "a forged form opens just if a plain heap saves as it, and has that heap's blocks" (
  seed: u32,
) {
  var rng = random.new(seed)
  pair = random_pair(edit rng)
  (region_size, granule) = (pair.region_size, pair.plain.granule)
  forged = forge(pair, edit rng)
  blocks = marked_blocks(forged, region_size / granule, granule)
  plain = PlainHeap { ..pair.plain, blocks: blocks.filter(it => it.offset >= pair.plain.first) }

  var at = 20 + 2 * (region_size / granule).ceil_div(8)
  resaved = plain.save(region_size, block => {
    at += block.size
    copy (forged.slice(at - block.size, at) else [])
  })

  if resaved != forged {
    expect BitmapHeap.open(forged, noise(edit rng, region_size)) fails :damaged
    return
  }

  heap = BitmapHeap.open(forged, noise(edit rng, region_size))
  expect heap.save() == forged and heap.free_bytes() == plain.free_bytes()
  for offset in 0..region_size by granule { expect heap.size_of(offset) == plain.size_of(offset) }
  expect plain.save(region_size, block => copy (heap.bytes(block.offset) else [])) == forged
}

test "a form with any byte replaced is refused, or opens as a heap that saves as it" (
  seed: u32,
  byte: u8,
) {
  var rng = random.new(seed)
  pair = random_pair(edit rng)
  var form = pair.heap.save()
  form.truncate(form.size - 4)
  form[rng.below(min(form.size, 1 << rng.between(4, 12)))] = byte
  form = with_checksum(form)
  heap = BitmapHeap.open(form, noise(edit rng, pair.region_size)) catch _ { return }
  expect heap.save() == form
}
