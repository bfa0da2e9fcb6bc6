# Notes

## Open questions about the spec
- **What does a request for no bytes get?** It would round up to no granules, which the bitmaps can't record, and one granule would break the rule on sizes. So it's refused, and so is shrinking a block to nothing.
- **Aligned to what?** Callers only see offsets, so it's the offset from the region's first byte that is aligned, and not the machine address.
- **May `extend` move a block?** The spec doesn't say. It never does, so an offset stays good until it's freed, and `extend` is refused if the granules after the block aren't free.
- **How fast does a call on a large block have to be?** The spec is about tiny blocks and allows nothing per block, so a large one is measured from the bitmaps, in time that grows with its size. README.md has the times. Avoiding that would take another table in the front, of which groups have a block's start or end.

## Rules that must always hold
1. No byte is in two of my blocks at once, and no block reaches into the bitmaps or past the region's end.
2. I get the lowest aligned run that fits, even if it crosses a word, and I'm told that there's no room only if none fits.
3. Freeing or resizing an offset that isn't a live block's start is refused.
4. A block's size is always what I last asked for, rounded up to whole granules, whatever happens to its neighbors.
5. A call that's refused leaves every block as it was.
6. The heap never writes in my blocks, and nothing that I write in them can upset it.
7. All that I free can be used again: a block costs nothing but its granules.

## Other rules
- Bytes at the region's end that don't make a whole granule are never used, and nor is the rest of the granule in which the front ends.
- `shrink` and `extend` compare whole granules. Asking either for the granules that a block already has succeeds, and asking `shrink` for more or `extend` for fewer is `bad_size`.
- If both the offset and the size are wrong, the refusal is `not_a_block`.
- A size or an alignment that's too large for the region is `no_room`.
