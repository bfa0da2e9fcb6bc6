# bitmapheap
bitmapheap is an allocator for programs that keep a great many tiny blocks of bytes. You give it one region of memory, and it hands out pieces of that region. A block has no header, so it costs only its size, rounded up to whole *granules*, whose size you choose. The heap keeps its own records at the region's start, which is called the *front*. That takes about 2% of a large region with granules of 16 bytes.

You know a block by its offset in the region, and each request gets the lowest aligned place that fits. You can resize blocks, walk through them, and save a whole heap as bytes.

## Getting started
Add it to your project with `stet add PATH/TO/THIS/FOLDER local/bitmapheap`. This program makes a heap of 1 MiB, and then allocates a block, writes in it, reads it and frees it.

```stet
import local/bitmapheap { BitmapHeap }

fn main() {
  var heap = BitmapHeap(List.filled(1 << 20, u8(0)), granule: 8)
  block = heap.allocate(20)
  Console.print("{heap.size_of(block) else 0}")

  if edit heap.bytes(block) is some(bytes) { bytes[..5].copy_from("hello".bytes) }
  if heap.bytes(block) is some(bytes) { Console.print(bytes[..5].utf8_lossy()) }

  heap.free(block)
  heap.free(block) catch e { Console.print("{e}") }
}
```

It prints `24`, `hello` and `no live block starts at that offset`. demo/main.stet is a longer example, which you can run with `stet run demo/main.stet`.

## The calls
| Call | What it does | It fails with |
|-|-|-|
| `BitmapHeap(region, granule)` | Takes over a `List<u8>`. A granule can be any number of bytes. | `bad_granule`, `too_small` |
| `allocate(size, alignment = 1)` | Returns a new block's offset. That's a multiple of the granule and of `alignment`, which has to be a power of two. | `bad_size`, `bad_alignment`, `no_room` |
| `free(offset)` | Frees a block. | `not_a_block` |
| `shrink(offset, size)` | Cuts a block down to `size` bytes. | `not_a_block`, `bad_size` |
| `extend(offset, size)` | Grows a block to `size` bytes in all, without moving it. | `not_a_block`, `bad_size`, `no_room` |
| `resize(offset, size, alignment = 1)` | Gives a block any size and alignment, moves it if need be, and returns its offset afterwards. | `not_a_block`, `bad_size`, `bad_alignment`, `no_room` |
| `size_of(offset)` | Returns a block's size, or none. | |
| `bytes(offset)` | Returns a block's bytes, to read or write in place, or none. | |
| `next_block(offset)` | Returns the lowest live block's start at or after any offset, or none. | |
| `save()` | Returns the heap's saved form, as a `List<u8>`. | |
| `BitmapHeap.open(saved, region)` | Takes over a region of the saved size, and returns a heap with the saved granule, blocks and contents. | `damaged`, `wrong_size` |
| `capacity()`, `free_bytes()`, `longest_free()` | Return the bytes that blocks can have, those that are free, and the longest free run. | |

A call fails with the first refusal in its row that applies, except that `open` has its own order, given below. A refusal leaves every block as it was.

- **New bytes aren't cleared,** whether a block is allocated or grows.
- **An old offset may be given out again.** If you use one after its block has been freed or moved, you may reach another block, with no refusal.
- **It's the offset that's aligned,** and not the machine address.

## Resizing
`resize` leaves a block where it is if it's aligned and can be shrunk or extended there. Otherwise it moves the block to the lowest aligned place that fits, which may overlap the old one, and keeps as many of its bytes as both sizes have. **Use the offset that it returns.** A block doesn't remember its alignment, so pass that each time.

A walk may free each block as it goes, but **it may meet a block again if `resize` moves it** further on. To resize each block just once, list the offsets first.

```stet
import local/bitmapheap { BitmapHeap }

fn main() {
  var heap = BitmapHeap(List.filled(4096, u8(0)), granule: 4)
  for _ in 0..3 { _ = heap.allocate(4) }

  var blocks = List<Int>(), from = 0
  while heap.next_block(from) is some(block) {
    blocks.push(block)
    from = block + 1
  }

  for block in blocks { Console.print("{block} is now at {heap.resize(block, 8)}") }
}
```

It prints `352 is now at 364`, `356 is now at 352` and `360 is now at 372`.

## Saving
This saves a heap and opens it in another region, where its block has the same offset.

```stet
import local/bitmapheap { BitmapHeap }

fn main() {
  var heap = BitmapHeap(List.filled(4096, u8(0)), granule: 4)
  block = heap.allocate(4)
  if edit heap.bytes(block) is some(bytes) { bytes.copy_from("tern".bytes) }

  opened = BitmapHeap.open(heap.save(), List.filled(4096, u8(0)))
  if opened.bytes(block) is some(bytes) { Console.print("{block}: {bytes.utf8_lossy()}") }
}
```

It prints `352: tern`. The saved form has these parts, with no padding between them. Numbers are unsigned, lowest byte first.

1. The four ASCII bytes `HBH1`.
2. The region's size in bytes and then the granule's, in 8 bytes each.
3. A bitmap with a bit for each whole granule of the region, counted from offset 0, lowest bit first, and filled out to a whole byte with zeros. A bit is set only if its granule is in a live block, so the front's are clear.
4. A bitmap of the same shape, set where a live block starts.
5. All the bytes of each live block, in order of offset.
6. The CRC-32, as in gzip, of all that comes before, in 4 bytes.

Free space is never written out. But **a block is saved whole,** with any bytes that you haven't written, and those may have been a freed block's. Clear them if the form goes to someone else.

`open` takes bytes from anyone, and refuses with the first of these that applies:

1. `damaged`, if there are fewer than 24 bytes, or the first four or the checksum are wrong.
2. `wrong_size`, if the region's size isn't exactly the saved one.
3. `damaged`, if saving no heap could have written these bytes.

## Choosing a region's size
The region holds all of a heap but one record of under 500 bytes. The front takes about 2.3 bits for each granule of a large heap, and never less than 168 bytes. It grows in steps, so **a larger region can hold less.** With granules of 16, a region of 65,551 bytes has a capacity of 64,416, and one of 65,552 has 63,968.

A region of this many bytes or more always has at least the `capacity` that you want. The division may round down.

    capacity + capacity / (2 * granule) + 2 * granule + 512

For a capacity of 64,416 and granules of 16, that's 66,973. Count each block's size rounded up to whole granules.

## Speed
These times are for granules of 16 bytes, on one core of a 2 GHz Xeon. With small blocks in a heap that's 85% full, a call takes about 55 ns in 1 MiB, 95 ns in 64 MiB and 115 ns in 512 MiB. To time your own machine, build with `stet build bench/load.stet -o tmp/load`, and run `tmp/load 64 5`.

`next_block` is quick however much space it passes. `save` and `open` take time in proportion to the saved form's length. A `resize` takes about as long as shrinking or extending if the block stays, and as freeing, allocating and copying it if it moves.

Three kinds of use are slow.
- **Many calls on one large block.** A block's size isn't stored, so a call has to measure it, and that includes a `resize` that's refused. `bytes` takes 60 µs on a block of 64 MiB, so call it outside your loop.
- **Growing more than eight large blocks.** A block is *large* if it has 512 granules or more. Once one has been resized in place, it needn't be measured again, so long as no more than eight are live. Growing eight buffers in turn to 16 MiB, 64 bytes at a time, takes 0.1 s, but growing nine takes 20 s.
- **Aligned requests that keep getting shorter.** Filling 1 GiB with blocks of up to 32 KiB, aligned to 64 KiB, takes 0.05 s smallest first and 0.9 s largest first.

## What's proved
These hold for a heap of any size and granule, after any series of calls and writes. Unless one says otherwise, they're about calls that return, and not those that panic. The claims are in bitmapheap.stet, resizing.stet, saving.stet and laws.stet.

- `allocate` returns the lowest aligned offset that has room, and it's refused with `no_room` only if there's none. `resize` places a block as described above.
- No two blocks share a byte, and each lies between the front and the region's end. This rests on a check that's made on every call, as the next section says.
- A new heap has no blocks. A block has the size that you last asked for, rounded up. No call changes another block's offset, size or bytes, and a block that's resized keeps as many of its bytes as both sizes have.
- Freeing or resizing is refused with `not_a_block` exactly when no live block starts at the offset. A valid call with room for it isn't refused, and a refusal leaves every block as it was.
- `bytes` lends exactly the block, and nothing that you write there can upset the heap.
- Every whole granule that's past the front and in no block can be allocated, and `free_bytes` is their total size.
- `next_block` returns the lowest live block at or after the offset, and none only if there isn't one. It always ends, and never panics.
- `save` writes just the form that's given above. That always opens in a region of the same size, with every block at its offset, with its size and its bytes, and no other block.
- `open` always ends, and never panics unless memory runs out. It refuses, or returns a heap that keeps all of these rules and saves as just those bytes.
- A region that meets the rule above always makes a heap with the capacity that you wanted.
- `allocate`, `free`, `shrink`, `extend` and `resize` allocate no other memory. The compiler checks that in this package's own build, but not again in your program, or for JavaScript.

Your own project's first `stet prove` checks about a hundred of these claims again, which takes a few minutes.

## What's checked at run time
It isn't proved that the heap's search never picks granules that are in use. So each `allocate`, and each `resize` that moves, checks that its new block's granules are free, and panics if they aren't. Such a bug would stop the call, and couldn't give you a wrong block.

Indexes and sums that aren't proved safe are checked at run time too. Only making a heap, `open` and `next_block` are proved never to fail those checks, and only the last two are proved to end.

## What's only tested
- It's only tested that allocating, resizing and the remaining calls don't panic, and that `longest_free` is right. The tests compare generated calls with a plain list of blocks, in heaps of up to 1 GiB, and audit all that a heap remembers after each call in smaller ones. A heap of 9 GiB is checked against known answers.
- No claim limits how long a call takes. test/stress.sh limits the time of long loops that grow, walk and save blocks.
- The front's exact size is only tested, and so are what `capacity` returns and which regions are `too_small`.
- It's only tested that an opened heap answers every later call as the saved one would have, apart from uncleared bytes, and that two heaps with the same blocks and contents save alike.
- It's only tested that a `resize` that moves leaves the rest of the block uncleared.
- slow/importer.sh tests that a project which imports the package can build, run and prove the examples above.
