// Saves a heap as bytes, and opens it again.

part of bitmapheap

// Why a saved form couldn't be opened.
pub type BadSavedForm = damaged | wrong_size

BadSavedForm is Shown {
  fn text(self) -> Text {
    match self {
      :damaged => "the bytes aren't a saved heap, or have been damaged"
      :wrong_size => "the region isn't the size of the one that was saved"
    }
  }
}

// The heap's saved form, which has its blocks and their bytes, and none of its free space.
pub fn BitmapHeap.save(self) -> List<u8> {
  occupied = saved_bitmap(@layout, index => granules.occupied_word(@front(), @layout, index))
  starts = saved_bitmap(@layout, index => granules.start_word(@front(), @layout, index))
  saved_form.write(@region, @layout.granule, occupied, starts)
}

// Takes over a region, whatever it holds, and gives it the blocks of a saved form. The region has
// to be the size of the one that was saved.
pub fn BitmapHeap.open(saved: [u8], take region: List<u8>) -> BitmapHeap fails BadSavedForm {
  if not saved_form.is_intact(saved) { fail :damaged }
  if not saved_form.has_region_size(saved, region.size) { fail :wrong_size }

  // The bitmaps are found before the heap is made, so that a short form can't cost a large front.
  parts = saved_form.parts(saved, region.size) else fail :damaged
  var heap = BitmapHeap(region, parts.granule) catch _ { fail :damaged }
  if not heap.make_blocks(parts) or not parts.unpack(edit heap.region) { fail :damaged }
  heap
}

// Gives a new heap the blocks in a form's bitmaps. Returns false if no heap could have those bits.
fn BitmapHeap.make_blocks(edit self, parts: Parts) -> Bool {
  first = @layout.first_usable()
  var from = 0
  while parts.next_marked(from) is some(start) {
    end = parts.block_end(start) else return false
    if start < first or end > @layout.granules { return false }
    @make_block(start, end)
    from = end
  }

  true
}

// Makes a block of the free granules `start..end`.
fn BitmapHeap.make_block(edit self, start: Count, end: Count) {
  _ = blocks.make_block(edit @region[..@layout.front_size], @layout, start, end - start)
  @free_granules -= end - start
}

// One of the bitmaps, without the bits that it has for the front and past the last granule.
fn saved_bitmap(layout: Layout, word_at: fn(Count) -> u64) -> List<u8> {
  first = layout.first_usable()
  List.filled_by(saved_form.bitmap_size(layout.granules), at => {
    usable = bits_below(layout.granules - 8 * at) & ~bits_below(first - 8 * at)
    u8.wrap(word_at(at / 8) >> (8 * (at % 8))) & usable
  })
}

// The bits of a byte whose numbers are less than `end`.
inline fn bits_below(end: Int) -> u8 { u8((1 << end.clamp(0, 8)) - 1) }
