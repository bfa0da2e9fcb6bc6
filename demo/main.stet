// Keeps short words in a heap, with no header on any of them, and shows where each one goes.
import bitmapheap { BitmapHeap, Refusal }

fn store(edit heap: BitmapHeap, word: Str, alignment: Int = 1) -> Size {
  offset = heap.allocate(word.size, alignment)
  write(edit heap, offset, word)
  offset
}

// A block is rounded up to whole granules, so dots fill whatever the word leaves.
fn write(edit heap: BitmapHeap, offset: Int, word: Str) {
  edit block = heap.bytes(offset) else fail Refusal.not_a_block
  block.fill('.')
  block[..word.size].copy_from(word.bytes)
}

fn show(heap: BitmapHeap, event: Str, offset: Int) {
  block = heap.bytes(offset) else fail Refusal.not_a_block
  Console.print("{event.pad_end(10)}{block.size} bytes at {offset}: {block.utf8_lossy()}")
}

fn main() {
  var heap = BitmapHeap(List.filled(4096, u8(0)), granule: 4)
  Console.print("{heap.capacity()} of 4096 bytes can be allocated")

  gull = store(edit heap, "kittiwake")
  show(heap, "stored", gull)
  tern = store(edit heap, "tern")
  show(heap, "stored", tern)
  puffin = store(edit heap, "puffin", alignment: 64)
  show(heap, "aligned", puffin)

  heap.extend(tern, 11)
  write(edit heap, tern, "arctic tern")
  show(heap, "extended", tern)

  heap.shrink(gull, 3)
  show(heap, "shrunk", gull)
  auk = store(edit heap, "auk")
  show(heap, "reused", auk)

  heap.free(tern)
  heap.free(tern) catch e { Console.print("freeing {tern} twice is refused: {e}") }
}
