# Reviews

## 2027-01-07, at 4de3fde
I found no wrong answer, lost byte or panic, and one bug in speed.

### Bug: with only two large blocks, growing one takes minutes
```stet
var heap = BitmapHeap(List.filled(576 << 20, u8(0)), granule: 16)
hole = heap.allocate(16384)
buffer = heap.allocate(64)
heap.free(hole)
for size in 64..=(512 << 20) by 64 {
  heap.extend(buffer, size)
  scratch = heap.allocate(16384)
  heap.shrink(scratch, 10000)
  heap.free(scratch)
}
```
This grows one buffer by 64 bytes for each message, and trims and frees a scratch block for each.

- **The right answer** is a few seconds, in proportion to the steps. README.md says that the ends of up to eight large blocks that have been resized in place are remembered, and warns of nine. No more than two are ever live here.
- **The built program** takes 280 s, and the time is quadratic: 18 s for a buffer of 128 MiB. It's as slow with `resize` in place of `extend` (68 s for 256 MiB). With 8000 in place of 10000, the whole loop takes 5.8 s. The answers are right.

### For the owner to decide
README.md names each of these. I tried them, and they could hurt a user.
- **A saved form can hold freed data.** With granules of 16, write `password=hunter2` in a block, free it, allocate 2 bytes and write `hi`. The saved form has `hissword=hunter2`.
- **A stale offset can free someone else's block.** A block at 192 is moved to 224 by `resize`, and the next allocation gets 192. Freeing the old offset then frees that one, with no refusal.
- **A resize can lose a block's alignment.** A block that was allocated at 192 with an alignment of 64, and resized without one, moved to 336.
- **Nine growing buffers are 180 times as slow as eight.** Growing them in turn to 16 MiB, 64 bytes at a time, took 16 s against 0.09 s.

### What I tried
All of it ran in a built project that imports the package.
- 69 million random calls on 5,800 heaps, against a list of blocks that I wrote for this review. The heaps had up to 2^25 granules of 1 to 100 bytes, and often ended beside the edge of a word or a node. Sizes were often within a granule of a gap's, and alignments went up to 2^62. That made 6 million moves and 6 million refused resizes. I compared offsets, sizes, contents, walks, `longest_free` and `free_bytes`, and went on with heaps that had been saved and opened.
- Saved forms with flipped bits or changed lengths, and a correct checksum. None panicked. The 10,000 that opened saved as the same bytes, and gave out their longest run.
- Every region of under 9,000 bytes with eight sizes of granule, and the least and greatest Ints as offsets, sizes, alignments and granules.
- A block of over 4 GiB, slid down over itself, saved and opened. Its bytes were kept, and the checksum agrees with zlib's.
- Times for filling 1 GiB at several sizes and alignments, with and without frees in between, and for buffers that leapfrog each other by `resize`. None grew badly. Ever shorter aligned requests took about the 1 s that README.md gives.
- slow/importer.sh, which passes.
