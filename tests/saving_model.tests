// Compares the saved forms of generated heaps with a PlainHeap's.

import bitmapheap { BitmapHeap }
import random { Rng }
import ./plain { Block, PlainHeap }

// A heap whose blocks have the bytes that `image` has at their offsets.
type Sample { heap: BitmapHeap, plain: PlainHeap, image: List<u8> }

fn noise(edit rng: Rng, size: Size) -> List<u8> { List.filled_by(size, _ => u8(rng.below(256))) }

// Its bitmaps may begin and end anywhere in a byte or a word, and it may be empty or full.
fn Sample.new(edit rng: Rng) -> Sample {
  granule = [1, 3, 8, 50, 200][rng.below(5)]
  region_size = rng.between(400, 3000)
  heap = BitmapHeap(noise(edit rng, region_size), granule)
  end = region_size / granule * granule
  plain = PlainHeap { granule, first: end - heap.capacity(), end }
  var sample = Sample { heap, plain, image: noise(edit rng, region_size) }

  largest = granule << rng.below(9)
  percent_freeing = rng.below(50)
  for _ in 0..rng.below(1 << rng.below(9)) {
    if not sample.plain.blocks.is_empty() and rng.below(100) < percent_freeing {
      sample.free(sample.plain.blocks[rng.below(sample.plain.blocks.size)].offset)
    } else {
      sample.allocate(
        rng.between(1, largest),
        if rng.below(4) == 0 { 1 << rng.below(8) } else { 1 },
      )
    }
  }

  sample
}

fn Sample.allocate(edit self, size: Int, alignment: Int) {
  offset = @plain.allocate(size, alignment) else return
  expect @heap.allocate(size, alignment) == offset
  edit block = @heap.bytes(offset) else panic("the block isn't live")
  block.copy_from(@image[offset..offset + block.size])
}

fn Sample.free(edit self, offset: Int) {
  expect @plain.free(offset)
  @heap.free(offset)
}

fn Sample.bytes_of(self, block: Block) -> List<u8> {
  copy @image[block.offset..block.offset + block.size]
}

test "a heap saves as the plain one does, which knows nothing of its history" (seed: u32) {
  var rng = random.new(seed)
  sample = Sample(edit rng)
  expect sample.heap.save() == sample.plain.save(sample.image.size, block => sample.bytes_of(block))
}
