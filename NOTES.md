# Notes

## Open questions about the spec
None.

## Rules that must always hold
1. No byte is in two of my blocks at once, and no block reaches into the bitmaps or past the region's end.
2. A block that's allocated or moved gets the lowest aligned run that fits, even if it crosses a word, and I'm told that there's no room only if none fits.
3. Freeing or resizing an offset that isn't a live block's start is refused.
4. A block's size is always what I last asked for, rounded up to whole granules, whatever happens to its neighbors.
5. A call that's refused leaves every block as it was.
6. The heap never writes in my blocks, except to copy a block's own bytes when `resize` moves it, and nothing that I write in them can upset it.
7. All that I free can be used again: a block costs nothing but its granules.
8. Saving and then opening gives me back every block, at its offset, with its size and its bytes, and no other block.
9. Whatever bytes I open, I get a refusal or a heap that keeps every rule and saves as just those bytes. It never panics.
10. Wherever a resize puts my block, it begins with the bytes that it had, up to the smaller of its two sizes.
11. Resizing one block never changes another's offset, size or bytes.
12. With no more than eight large blocks live, growing one in small steps takes time in proportion to the steps.
13. The next block is always the lowest live one at or after my offset, and finding it doesn't take time in proportion to the free space that it passes.
14. Any region that's at least as large as README.md's rule says has the capacity that I wanted.

## Other rules
- A request for no bytes is `bad_size`, and so is shrinking or resizing a block to nothing.
- It's the offset from the region's first byte that is aligned, and not the machine address.
- Bytes at the region's end that don't make a whole granule are never used, and nor is the rest of the granule in which the front ends.
- `shrink` and `extend` compare whole granules. Asking either for the granules that a block already has succeeds, and asking `shrink` for more or `extend` for fewer is `bad_size`.
- If several arguments are wrong, the refusal is the first that applies of `not_a_block`, `bad_size` and `bad_alignment`.
- A `resize` that has to move, and finds no room even with the block's own granules, is `no_room`. The block isn't left freed: it keeps its offset, size and bytes, by rule 5.
- A `resize` that stays takes about as long as shrinking or extending, and one that moves about as long as freeing, allocating and copying the bytes once.
- A size or an alignment that's too large for the region is `no_room`.
- Two heaps of one size and granule, with the same blocks and contents, save alike whatever their history.
- An opened heap answers every later call as the saved one would have, except for the uncleared bytes that `allocate`, `extend` or `resize` gives a block.
- A saved form with a block in the front is `damaged`. So the front's size is part of the format, and can't grow without refusing forms that were saved earlier.
- Saving and opening take time in proportion to the saved form's length, even if the form is refused.
