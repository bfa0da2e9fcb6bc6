# bitmapheap
An allocator for tiny blocks, with no header on any of them. It divides a region of bytes into equal granules, and keeps two bits for each at the region's front: whether it's occupied, and whether a block starts there. Every request gets the lowest aligned run that fits, and a block is known by its offset alone.

Add it to your project with `stet add PATH/TO/THIS/FOLDER local/bitmapheap`.

```stet
import local/bitmapheap { BitmapHeap }

fn main() {
  var heap = BitmapHeap(List.filled(1 << 20, u8(0)), granule: 8)
  block = heap.allocate(20, alignment: 64)
  if edit heap.bytes(block) is some(bytes) { bytes[..5].copy_from("hello".bytes) }
  Console.print("{heap.size_of(block) else 0}")  // 24

  heap.extend(block, 100)  // Now it's 104 bytes, at the same offset.
  heap.shrink(block, 5)  // Now it's 8.
  heap.free(block)
  heap.free(block) catch e { Console.print("{e}") }  // no live block starts at that offset
}
```

| Call | What it does | It fails with |
|-|-|-|
| `BitmapHeap(region, granule)` | Takes over a `List<u8>`. A granule can be any number of bytes. | `bad_granule`, `too_small` |
| `allocate(size, alignment = 1)` | Returns a new block's offset from the region's start. That's a multiple of the granule and of `alignment`, which has to be a power of two. | `no_room`, `bad_size`, `bad_alignment` |
| `free(offset)` | Frees a block. | `not_a_block` |
| `shrink(offset, size)` | Cuts a block down to `size` bytes. | `not_a_block`, `bad_size` |
| `extend(offset, size)` | Grows a block to `size` bytes in all, without moving it. | `not_a_block`, `bad_size`, `no_room` |
| `resize(offset, size, alignment = 1)` | Gives a block any size and alignment, moves it if need be, and returns its offset afterwards. | `not_a_block`, `bad_size`, `bad_alignment`, `no_room` |
| `size_of(offset)` | Returns a block's size, which is its request rounded up to whole granules, or none. | |
| `bytes(offset)` | Returns a block's bytes, to read or write in place, or none. | |
| `next_block(offset)` | Returns the lowest live block's start at or after any offset, or none. A walk may free each block as it goes, but may meet one that it moves again: see [Resizing](#resizing). | |
| `save()` | Returns the heap's saved form, as a `List<u8>`. | |
| `BitmapHeap.open(saved, region)` | Takes over a region of the saved size, and returns a heap with the saved granule, blocks and contents. | `damaged`, `wrong_size` |
| `capacity()`, `free_bytes()`, `longest_free()` | Return the bytes that blocks can have, those that are free, and the longest free run. | |

A new block isn't cleared. An offset that you've freed may be given out again, and then it's that block's offset.

This saves a heap, opens it in another region and walks its blocks. The saved form is plain bytes, to store or send as you like.

```stet
import local/bitmapheap { BitmapHeap }

fn main() {
  var heap = BitmapHeap(List.filled(4096, u8(0)), granule: 4)
  for word in ["tern", "shearwaters!", "skua"] {
    if edit heap.bytes(heap.allocate(word.size)) is some(bytes) { bytes.copy_from(word.bytes) }
  }

  saved = heap.save()
  opened = BitmapHeap.open(saved, List.filled(4096, u8(0)))

  var from = 0
  while opened.next_block(from) is some(block) {
    if opened.bytes(block) is some(bytes) { Console.print("{block}: {bytes.utf8_lossy()}") }
    from = block + 1
  }
}
```

It prints `352: tern`, `356: shearwaters!` and `368: skua`.

demo/main.stet is a longer example. Build it with `stet build demo/main.stet -o tmp/demo`, and run `tmp/demo`.

## Choosing a region's size
**A larger region can hold less,** since the heap's tables grow in steps. With granules of 16, a region of 65,551 bytes has a capacity of 64,416, and one of 65,552 has 63,968.

A region of this many bytes or more always has at least the `capacity` that you want. The division may round down.

    capacity + capacity / (2 * granule) + 2 * granule + 512

For a capacity of 64,416 and granules of 16, that's 66,973. Each block takes its size rounded up to whole granules, so count it that way.

## Resizing
`resize` leaves a block where it is if its offset is a multiple of `alignment`, and shrinking or extending can give it that size, even if there's room lower down. Otherwise the block moves to the lowest aligned run that fits, counting its own granules as room, so the new place may overlap the old one. **After a move, the old offset is no longer the block's,** so use the one that's returned.

```stet
import local/bitmapheap { BitmapHeap }

fn main() {
  var heap = BitmapHeap(List.filled(4096, u8(0)), granule: 4)
  var name = heap.allocate(4)  // It's at 352.
  if edit heap.bytes(name) is some(bytes) { bytes.copy_from("tern".bytes) }
  _ = heap.allocate(4)  // Now it has a neighbor, so it can't be extended.

  name = heap.resize(name, 8)
  if edit heap.bytes(name) is some(bytes) { bytes[4..].copy_from("lets".bytes) }
  if heap.bytes(name) is some(bytes) { Console.print("{name}: {bytes.utf8_lossy()}") }
}
```

It prints `360: ternlets`.

- The block begins with the bytes that it had, as many as the smaller of its two rounded sizes. Any further bytes aren't cleared.
- A block doesn't remember its alignment, so pass that each time.
- A refusal is the first in the table's list that applies. After any of them, even `no_room`, the block is still at its old offset, with its size and its bytes.

**A walk may meet a block again if `resize` moves it,** since its new place may be further on. To resize each block just once, list the offsets first. Resizing one block never moves another, so each offset in the list is right until its turn.

```stet
import local/bitmapheap { BitmapHeap }

fn main() {
  var heap = BitmapHeap(List.filled(4096, u8(0)), granule: 4)
  for _ in 0..3 { _ = heap.allocate(4) }

  var blocks = List<Int>(), from = 0
  while heap.next_block(from) is some(block) {
    blocks.push(block)
    from = block + 1
  }

  for block in blocks {
    if heap.size_of(block) is some(size) { Console.print("{heap.resize(block, 2 * size)}") }
  }
}
```

It prints `364`, `352` and `372`, and each block has 8 bytes. Doubling them during the walk would leave sizes of 8, 16 and 32.

## The saved form
It has these parts, with no padding between them. Numbers are unsigned, lowest byte first.

1. The four ASCII bytes `HBH1`.
2. The region's size in bytes and then the granule's, in 8 bytes each.
3. A bitmap with a bit for each whole granule of the region, counted from offset 0, lowest bit first, and filled out to a whole byte with zeros. A bit is set only if its granule is in a live block, so the front's are clear.
4. A bitmap of the same shape, set where a live block starts.
5. All the bytes of each live block, in order of offset.
6. The CRC-32, as in gzip, of all that comes before, in 4 bytes.

Free space is never written out. But a block is saved whole, with any bytes that you haven't written since it was allocated or grew, and those may have been a freed block's. Clear them if the form goes to someone else.

`open` takes bytes from anyone, and refuses with the first of these that applies:

1. `damaged`, if there are fewer than 24 bytes, or the first four or the checksum are wrong.
2. `wrong_size`, if the region's size isn't exactly the saved one.
3. `damaged`, if saving no heap could have written these bytes.

## Space and time
The region holds everything but one record of under 500 bytes. Besides the two bitmaps, its front has a tree with a byte for each 64 granules, which leads a short request straight to its word, a summary of the longest, leading and trailing free runs of each 4096 granules, and a directory of where blocks start. In all, a large heap spends about 2.3 bits on each granule, or 1.8% with granules of 16 bytes. The smallest spends 168 bytes. layout.stet has the details.

Two kinds of use are slow. The times are for granules of 16 bytes.
- **Many calls on large blocks.** A block's size isn't stored, so a call that's given a block's offset reads a word of each bitmap for every 64 granules in the block. `bytes` takes 1 µs on a block of 1 MiB and 60 µs on one of 64 MiB, so call it outside your loop. A block is *large* if it has 512 granules or more, which is 8 KiB here. Once a large block has been resized in place, its end is remembered, so long as no more than eight large blocks are live. A step of its growth then takes the same time however long it is, and whatever other blocks come and go. Growing eight buffers in turn to 16 MiB, 64 bytes at a time, takes 0.07 s, but growing nine takes 18 s.
- **Aligned requests that keep getting shorter.** A summary can't rule out a gap that's long enough but badly placed. A search remembers where it failed, but a shorter request has to read those gaps again. Filling 1 GiB with blocks of up to 32 KiB, aligned to 64 KiB, takes 0.04 s smallest first and 1 s largest first.

A `resize` that stays takes as long as `shrink` or `extend`. One that moves frees, allocates and copies the bytes once, which takes about 55 ns for a block of 16 bytes and 7 ms for one of 63 MiB. One that's refused with `no_room` frees the block and makes it again, so its time grows with the block too.

`next_block` reads at most about 80 words, however much free space it passes, and however large the live blocks that it passes. Emptying 32 MiB of 16-byte blocks, by freeing `next_block(0)` until there's none, takes 0.2 s.

`save` and `open` take time in proportion to the saved form's length, and a whole walk in proportion to the number of blocks. With 2 million blocks of 16 bytes in 64 MiB, saving takes 0.04 s, opening 0.2 s and a walk 0.03 s.

These are nanoseconds for each call, with granules of 16 bytes, on one core of a busy 2 GHz Xeon (the best of three runs), and they include the benchmark's own work. bench/load.stet keeps a heap 85% full of small objects. Its calls take 55 on 1 MiB, 127 on 64 MiB and 177 on 512 MiB. In bench/main.stet the heap is filled halfway, and then blocks are freed and replaced at random:

| Blocks | Fill 16 MiB | Replace | Fill 1 GiB | Replace |
|-|-:|-:|-:|-:|
| 16 bytes | 28 | 110 | 41 | 200 |
| 1 to 128 bytes | 39 | 67 | 48 | 200 |
| 1 to 4096 bytes | 180 | 160 | 270 | 550 |
| 16 bytes, aligned to 64 | 49 | 270 | 55 | 600 |
| 1 to 128 bytes, aligned to 1 to 128 | 115 | 250 | 160 | 810 |

To time your machine, build with `stet build bench/main.stet -o tmp/bench`, and run `tmp/bench 16384`. The number is the region's size in KiB.

## What's proved
These hold for a heap of any size and granule, after any series of calls and writes. Unless one says otherwise, they're about calls that return, and not those that panic. The *front* is the start of the region, where the heap keeps its bitmaps and summaries. The claims are in bitmapheap.stet, resizing.stet, saving.stet and laws.stet, and the steps that prove them are mostly in proofs/.

- **Lowest fit.** `allocate` returns a multiple of the granule and the alignment, and no lower such offset had room. It's refused with `no_room` only if none had.
- **No overlap.** No two blocks share a byte, and each lies between the front and the region's end. This rests on a check that's made on every call: see below.
- **Sizes.** A new heap has no blocks. `allocate`, `shrink` and `extend` give one block its request rounded up to whole granules, and `free` removes one. Every other block keeps its offset and its size, and `size_of` reports just those blocks.
- **Refusals.** `free`, `shrink` and `extend` fail with `not_a_block` exactly when no live block starts at the offset. Every other refusal of those three and of `allocate` has its exact condition too, so a valid call with room for it isn't refused.
- **A refusal does no harm.** A `free`, `shrink` or `extend` that's refused changes nothing at all. A refused `allocate` or `resize` leaves every block with its offset, size and bytes.
- **Your bytes.** `allocate`, `free`, `shrink`, `extend` and `longest_free` write only in the front, and `longest_free` moves or resizes no block. `bytes` lends exactly the block that `size_of` reports, and nothing that you write there changes any block's size or breaks any of these rules.
- **Nothing is lost.** Past the front, there's room in whichever whole granules no block has, and `free_bytes` is their total size.
- **Where a resize puts a block.** The block gets the size that you asked for, rounded up, at a multiple of the alignment. It stays if it's aligned and can be shrunk or extended. Otherwise it goes to the lowest aligned place that no other block is in, and its old offset has no block. Each refusal has its exact condition, so it's `no_room` only if there's no such place.
- **A resize keeps your bytes.** Wherever the block ends up, it begins with the bytes that it had, up to the smaller of its two sizes. No other block's offset, size or bytes change.
- **No other memory.** `allocate`, `free`, `shrink`, `extend` and `resize` allocate none. The compiler checks that in this package's own build, but not again in your program, or for JavaScript.
- **Saving.** `save` writes just the form that's given above.
- **The round trip.** What `save` wrote always opens with a region of the same size, whatever that holds. The new heap has the same granule and front, and every block at its offset with its size and its bytes, and no other block.
- **Any bytes are safe to open.** `open` always ends, and never panics unless memory runs out. It refuses, or returns a heap that keeps all of these rules and saves as just those bytes. The refusal is `wrong_size` exactly when there are 24 bytes or more, the first four and the checksum are right, and the size differs.
- **A region's size.** A region that's at least as large as the rule above says always makes a heap, with at least the capacity that you wanted.
- **Walking.** `next_block` returns the lowest live block at or after the offset, and none only if there isn't one. It always ends, and never panics.

The proofs cover all that the heap remembers for speed: a remembered size always agrees with the bitmaps, and no shortcut in a search hides a free run or a block. Your own project's first `stet prove` checks about a hundred of these claims again, which takes a minute or two.

## What's checked at run time
It isn't proved that the tree or a summary never *overstates* a free run. So each `allocate`, and each `resize` that moves, checks in the bitmap that its new block's granules are free, and panics if they aren't. Such a bug would stop the call, and couldn't give you a block that overlaps another or isn't the lowest.

Indexes and sums that aren't proved safe are checked at run time too. Except in making a heap, `open` and `next_block`, it isn't proved that these checks never fail. Only `open` and `next_block` are proved to end.

## What's only tested
- That the tree and the summaries are exact, so that `allocate` and `resize` don't panic and `longest_free` is right. After each of a series of generated calls, all that a heap remembers is compared with its blocks, on trees of up to four levels.
- That a search remembers each stretch where it failed. No claim limits how long a call takes.
- That `next_block` is quick. It's proved that the directory which leads it marks just the stretches in which a block starts, but its time is only tested (test/stress.sh).
- That growing a large block in small steps is quick. It's proved that the heap's list of large blocks drops one only when it's told to, or to make room for a ninth. That each resize in place adds its block to the list is only tested, and so is the time (test/stress.sh).
- That a `resize` that moves doesn't clear the rest of the block.
- Just how large the front is, and so exactly what `capacity` returns and which regions are `too_small`.
- That an opened heap's summaries are exact too, so that it answers every later call as the saved one would have, and that two heaps with the same blocks and contents save alike.
- That the built code agrees with a plain list of blocks, on generated calls, with trees of up to five levels (test/). Heaps of 32 MiB to 1 GiB (stress/) and 9 GiB (slow/) are checked against known answers.
- That a project which imports the package can build and prove the examples above. The gate doesn't run slow/importer.sh, so run it after changing a proof.
