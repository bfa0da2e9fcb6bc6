# bitmapheap
An allocator for tiny blocks, with no header on any of them. It divides a region of bytes into equal granules, and keeps two bits for each at the region's front: whether it's occupied, and whether a block starts there. Every request gets the lowest aligned run that fits, and a block is known by its offset alone.

Add it to your project with `stet add PATH/TO/THIS/FOLDER local/bitmapheap`.

```stet
import local/bitmapheap { BitmapHeap }

fn main() {
  var heap = BitmapHeap(List.filled(1 << 20, u8(0)), granule: 8)
  block = heap.allocate(20, alignment: 64)
  if edit heap.bytes(block) is some(bytes) { bytes[..5].copy_from("hello".bytes) }
  Console.print("{heap.size_of(block) else 0}")  // 24

  heap.extend(block, 100)  // Now it's 104 bytes, at the same offset.
  heap.shrink(block, 5)  // Now it's 8.
  heap.free(block)
  heap.free(block) catch e { Console.print("{e}") }  // no live block starts at that offset
}
```

| Call | What it does | It fails with |
|-|-|-|
| `BitmapHeap(region, granule)` | Takes over a `List<u8>`. A granule can be any number of bytes. | `bad_granule`, `too_small` |
| `allocate(size, alignment = 1)` | Returns a new block's offset from the region's start. That's a multiple of the granule and of `alignment`, which has to be a power of two. | `no_room`, `bad_size`, `bad_alignment` |
| `free(offset)` | Frees a block. | `not_a_block` |
| `shrink(offset, size)` | Cuts a block down to `size` bytes. | `not_a_block`, `bad_size` |
| `extend(offset, size)` | Grows a block to `size` bytes in all, without moving it. | `not_a_block`, `bad_size`, `no_room` |
| `size_of(offset)` | Returns a block's size, which is its request rounded up to whole granules, or none. | |
| `bytes(offset)` | Returns a block's bytes, to read or write in place, or none. | |
| `capacity()`, `free_bytes()`, `longest_free()` | Return the bytes that blocks can have, those that are free, and the longest free run. | |

A new block isn't cleared. An offset that you've freed may be given out again, and then it's that block's offset.

demo/main.stet is a longer example. Build it with `stet build demo/main.stet -o tmp/demo`, and run `tmp/demo`.

## Space and time
The region holds everything but one record of under 500 bytes. Besides the two bitmaps, its front has a tree with a byte for each 64 granules, which leads a short request straight to its word, and a summary of the longest, leading and trailing free runs of each 4096 granules. In all, a large heap spends about 2.3 bits on each granule, or 1.8% with granules of 16 bytes. The smallest spends 168 bytes. layout.stet has the details.

A block's size isn't stored, so a call that's given an offset reads a word of each bitmap for every 64 granules in the block, though the ends of up to eight large blocks that have been resized are remembered. Aligned requests are slower among gaps that are long enough but badly placed, since a summary can't rule those out.

These are nanoseconds for each call, with granules of 16 bytes, on one core of a busy 2 GHz Xeon (the best of three runs), and they include the benchmark's own work. bench/load.stet keeps a heap 85% full of small objects. Its calls take 55 on 1 MiB, 127 on 64 MiB and 177 on 512 MiB. In bench/main.stet the heap is filled halfway, and then blocks are freed and replaced at random:

| Blocks | Fill 16 MiB | Replace | Fill 1 GiB | Replace |
|-|-:|-:|-:|-:|
| 16 bytes | 28 | 110 | 41 | 200 |
| 1 to 128 bytes | 39 | 67 | 48 | 200 |
| 1 to 4096 bytes | 180 | 160 | 270 | 550 |
| 16 bytes, aligned to 64 | 49 | 270 | 55 | 600 |
| 1 to 128 bytes, aligned to 1 to 128 | 115 | 250 | 160 | 810 |

To time your machine, build with `stet build bench/main.stet -o tmp/bench`, and run `tmp/bench 16384`. The number is the region's size in KiB.

## What's proved
- `free` is refused exactly when the offset isn't the first byte of a granule whose start bit is set. `shrink` and `extend` refuse such an offset too, and `size_of` returns none for just those. That the start bits are those of the live blocks is only tested.
- A `free`, `shrink` or `extend` that's refused changes nothing at all.
- `allocate`, `free`, `shrink` and `extend` change no byte past the region's front, and allocate no other memory. That every block lies past the front is only tested.
- A size is converted to the fewest granules that hold it. That the block then has that many is only tested.
- The word arithmetic marks exactly the bits of a word at which a long enough gap begins, counting those past its end as free, and exactly those that are aligned.

## What's only tested
That each request gets the lowest aligned run that fits, that blocks never overlap, that they keep their sizes, that a refused `allocate` leaves them alone, and that all that's freed can be used again. These are tested by making generated calls on both the heap and a plain list of blocks (tests/), and with known answers on heaps of 64 MiB (test/) and 9 GiB (slow/). The summaries are compared with a count of their bits.

Indexes and sums that aren't proved safe are checked at run time. It isn't proved that those checks never fail.
