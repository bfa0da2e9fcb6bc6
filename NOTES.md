# Notes

## Open questions about the spec
None.

## Rules that must always hold
1. No byte is in two of my blocks at once, and no block reaches into the front or past the region's end.
2. A block that's allocated or moved gets the lowest aligned run that fits, even if it crosses a word, and I'm told that there's no room only if none fits.
3. Freeing or resizing an offset that isn't a live block's start is refused.
4. A block has the size that I last asked for, rounded up to whole granules. Only my own writes to it, and a call on it that succeeds, change its offset, size or bytes. Wherever a resize puts it, it begins with the bytes that it had, up to the smaller of its two sizes.
5. Nothing that I write in my blocks can upset the heap.
6. All that I free can be used again: a block costs nothing but its granules.
7. Saving and then opening gives me back every block, at its offset, with its size and its bytes, and no other block.
8. Whatever bytes I open, I get a refusal or a heap that keeps every rule and saves as just those bytes. It never panics.
9. With no more than eight large blocks live, growing one in small steps takes time in proportion to the steps.
10. The next block is always the lowest live one at or after my offset, and finding it doesn't take time in proportion to the free space that it passes.
11. Any region that's at least as large as README.md's rule says has the capacity that I wanted.

## Other rules
- Bytes at the region's end that don't make a whole granule are never used, and nor is the rest of the granule in which the front ends.
- A size under one byte is `bad_size`. So is asking `shrink` for more granules than a block has, or `extend` for fewer. Asking either for the granules that it already has succeeds.
- A size or an alignment that's too large for the region is `no_room`.
- A saved form with a block in the front is `damaged`. So the front's size is part of the format, and can't grow without refusing forms that were saved earlier.
- Refusing a saved form takes no longer than in proportion to its length, however large the region.
