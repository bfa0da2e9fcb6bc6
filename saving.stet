// Saves a heap as bytes.

part of bitmapheap

// The heap's saved form, which has its blocks and their bytes, and none of its free space.
pub fn BitmapHeap.save(self) -> List<u8> {
  occupied = saved_bitmap(@layout, index => granules.occupied_word(@front(), @layout, index))
  starts = saved_bitmap(@layout, index => granules.start_word(@front(), @layout, index))
  saved_form.write(@region, @layout.granule, occupied, starts)
}

// One of the bitmaps, without the bits that it has for the front and past the last granule.
fn saved_bitmap(layout: Layout, word_at: fn(Count) -> u64) -> List<u8> {
  first = layout.first_usable()
  List.filled_by(saved_form.bitmap_size(layout.granules), at => {
    usable = bits_below(layout.granules - 8 * at) & ~bits_below(first - 8 * at)
    u8.wrap(word_at(at / 8) >> (8 * (at % 8))) & usable
  })
}

// The bits of a byte whose numbers are less than `end`.
inline fn bits_below(end: Int) -> u8 { u8((1 << end.clamp(0, 8)) - 1) }
