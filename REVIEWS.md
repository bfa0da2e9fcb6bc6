# Reviews

## 2027-01-07, at 4de3fde
I found no wrong answer, lost byte or panic, and one bug in speed.

### Bug: with only two large blocks, growing one takes minutes
```stet
var heap = BitmapHeap(List.filled(576 << 20, u8(0)), granule: 16)
hole = heap.allocate(16384)
buffer = heap.allocate(64)
heap.free(hole)
for size in 64..=(512 << 20) by 64 {
  heap.extend(buffer, size)
  scratch = heap.allocate(16384)
  heap.shrink(scratch, 10000)
  heap.free(scratch)
}
```
This grows one buffer by 64 bytes for each message, and trims and frees a scratch block for each.

- **The right answer** is a few seconds, in proportion to the steps. README.md says that the ends of up to eight large blocks that have been resized in place are remembered, and warns of nine. No more than two are ever live here.
- **The built program** takes 280 s, and the time is quadratic: 18 s for a buffer of 128 MiB. It's as slow with `resize` in place of `extend` (68 s for 256 MiB). With 8000 in place of 10000, the whole loop takes 5.8 s. The answers are right.

### For the owner to decide
README.md names each of these. I tried them, and they could hurt a user.
- **A saved form can hold freed data.** With granules of 16, write `password=hunter2` in a block, free it, allocate 2 bytes and write `hi`. The saved form has `hissword=hunter2`.
- **A stale offset can free someone else's block.** A block at 192 is moved to 224 by `resize`, and the next allocation gets 192. Freeing the old offset then frees that one, with no refusal.
- **A resize can lose a block's alignment.** A block that was allocated at 192 with an alignment of 64, and resized without one, moved to 336.
- **Nine growing buffers are 180 times as slow as eight.** Growing them in turn to 16 MiB, 64 bytes at a time, took 16 s against 0.09 s.

### What I tried
All of it ran in a built project that imports the package.
- 69 million random calls on 5,800 heaps, against a list of blocks that I wrote for this review. The heaps had up to 2^25 granules of 1 to 100 bytes, and often ended beside the edge of a word or a node. Sizes were often within a granule of a gap's, and alignments went up to 2^62. That made 6 million moves and 6 million refused resizes. I compared offsets, sizes, contents, walks, `longest_free` and `free_bytes`, and went on with heaps that had been saved and opened.
- Saved forms with flipped bits or changed lengths, and a correct checksum. None panicked. The 10,000 that opened saved as the same bytes, and gave out their longest run.
- Every region of under 9,000 bytes with eight sizes of granule, and the least and greatest Ints as offsets, sizes, alignments and granules.
- A block of over 4 GiB, slid down over itself, saved and opened. Its bytes were kept, and the checksum agrees with zlib's.
- Times for filling 1 GiB at several sizes and alignments, with and without frees in between, and for buffers that leapfrog each other by `resize`. None grew badly. Ever shorter aligned requests took about the 1 s that README.md gives.
- slow/importer.sh, which passes.

## 2027-01-07, at 761f078
This second review looked where the first didn't. I found no wrong answer, lost byte or panic, and one more bug in speed. The code hasn't changed since the first, so its bug is still open.

### Bug: emptying a heap by freeing its lowest block takes minutes
```stet
var heap = BitmapHeap(List.filled(64 << 20, u8(0)), granule: 16)
while heap.free_bytes() > 0 { _ = heap.allocate(16) }
while heap.next_block(0) is some(block) { heap.free(block) }
```
No call clears a heap or gives its region back, and this is the shortest way to free every block.

- **The right answer** is under a second. Freeing the same 4.1 million blocks in the same order, with `next_block(block + 1)`, takes 0.14 s. README.md says that a walk may free each block as it goes, and that two kinds of use are slow. This is neither, and nothing warns that one `next_block` can be slow. The time that it gives is only for a whole walk.
- **The built program** takes about 130 s, and the time is quadratic: 0.45 s for 4 MiB, 7.6 s for 16 MiB and 30 s for 32 MiB. The answers are right.
- Asking whether a block is the last is slow too. In a new heap of 1 GiB, allocating 16 bytes and calling `next_block(block + 1)`, 10,000 times, takes 11 s.

### For the owner to decide
- **A walk that resizes can meet a block twice.** In 4,096 bytes with granules of 4, allocate three blocks of 4, and walk them as README.md does, doubling each with `resize`. The walk makes six visits, and leaves sizes of 32, 8 and 16. Each call keeps its rules, since a block that moves up is ahead of the walk again. README.md says that a walk may free, and nothing about resizing.
- **A larger region can hold less.** With granules of 16, a region of 65,552 bytes has 448 fewer bytes of capacity than one of 65,551. README.md says that the front's size is only tested, and has no formula, so a user who sizes a region can't count on one that's a little larger. The saved form fixes that size.

### What I tried
Unless a line says otherwise, it ran in a built project that imports the package.
- **Other builds.** The same 720,000 random calls, checked against a list of blocks, in a plain build, a release, `--dev`, `--min`, `--no-avx512`, JavaScript and Wasm. All gave the same offsets and saved forms' checksums.
- **The edges of JavaScript's and Wasm's numbers.** Heaps of up to 2047 MiB in both, and 3000 MiB in Wasm, with offsets, sizes and alignments such as 2^31, 2^32, 2^53 + 1 and 2^62. They agree with the native build. JavaScript runs out of memory at 3000 MiB, as Stet's manual says. One Wasm run crashed node 22, but is right with node's `--no-turbo-fast-api-calls`, so I put that down to node.
- **Every hole** with both ends within 135 granules of the edge of a node, at each of three levels, and with the region's end there too. I asked each for just what fits and for one granule more, at alignments of 1 to 512. That made 10 million calls.
- **44 million more random calls,** with granules of up to a million bytes, in a region that began as all ones. A third of the heaps went thousands of calls with no `longest_free` to refresh their summaries. Some went on as a copy, while the original was overwritten and emptied.
- **Saved forms** inside another heap's block, twice over, and cut at every length. A form of 1 MiB opens in a region of 4 GiB in 0.5 ms.
- **Overlapping moves** of 360 MiB, up and down by as little as one byte. They keep their bytes, and take about 0.1 s either way.
- `stet release` of the importer, and in a clone, `stet release` of the package, the demo and bench/main.stet. All pass.
