// Saves a heap as bytes, and opens it again.

part of bitmapheap

// Why a saved form couldn't be opened.
pub type BadSavedForm = damaged | wrong_size

BadSavedForm is Shown {
  fn text(self) -> Text {
    match self {
      :damaged => "the bytes aren't a saved heap, or have been damaged"
      :wrong_size => "the region isn't the size of the one that was saved"
    }
  }
}

// The heap's saved form, which has its blocks and their bytes, and none of its free space.
pub fn BitmapHeap.save(self) -> List<u8> {
  claim @saves_as(result)

  (occupied, starts) = @saved_bitmaps()
  saved_form.write(@region, @layout.granule, occupied, starts)
}

// Takes over a region, whatever it holds, and gives it the blocks of a saved form. The region has
// to be the size of the one that was saved.
pub fn BitmapHeap.open(saved: [u8], take region: List<u8>) -> BitmapHeap fails BadSavedForm {
  spec size = (old region).size
  claim (fails :wrong_size) == (saved_form.is_sealed(saved) and saved.load_le64(4) != size)
  claim if saved_form.is_well_formed(saved, size) { succeeds }
  claim if succeeds { result.region.size == size and result.saves_as(saved) }
  claim never panics
  claim terminates

  if not saved_form.is_intact(saved) { fail :damaged }
  if not saved_form.has_region_size(saved, region.size) { fail :wrong_size }

  // The bitmaps are found before the heap is made, so that a short form can't cost a large front.
  parts = saved_form.parts(saved, region.size) else fail :damaged
  var heap = BitmapHeap(region, parts.granule) catch _ { fail :damaged }
  prove heap.layout.granules == size / parts.granule
  prove heap.layout.first_usable() == first_usable_in(size, parts.granule)
  prove if saved_form.is_well_formed(saved, size) {
    saved_form.marks_blocks(
      parts.occupied,
      parts.starts,
      heap.layout.first_usable(),
      heap.layout.granules,
    )
  }

  if not heap.make_blocks(parts) or not heap.fill_blocks(parts) { fail :damaged }
  heap
}

// Gives a new heap the blocks in a form's bitmaps. Returns false if no heap could have those bits.
fn BitmapHeap.make_blocks(edit self, parts: Parts) -> Bool {
  spec occupied = parts.occupied
  spec starts = parts.starts
  proved require starts.size == occupied.size, @has_bits([], [])
  claim if saved_form.marks_blocks(occupied, starts, @layout.first_usable(), @layout.granules) {
    result
  }

  claim @region.size == old @region.size and (if result { @has_bits(occupied, starts) })

  first = @layout.first_usable()
  var from = 0
  while parts.next_marked(from) is some(start) {
    invariant 0 <= from <= @layout.granules
    invariant from == 0 or not is_set(occupied, from) or is_set(starts, from)
    invariant every granule: Size {
      is_live(@layout, @maps(), granule) == (granule < from and is_set(occupied, granule))
    }

    invariant every granule in 0..@layout.granules {
      has_start(@maps(), granule) == (granule < from and is_set(starts, granule))
    }

    end = parts.block_end(start) else return false
    prove is_set(occupied, end - 1)
    if start < first or end > @layout.granules { return false }
    @make_block(start, end)
    from = end
  }

  true
}

// Copies a form's contents into its blocks. Returns false if there are too few bytes or too many.
fn BitmapHeap.fill_blocks(edit self, parts: Parts) -> Bool {
  proved require parts.granule == @layout.granule, @has_bits(parts.occupied, parts.starts)
  claim @region.size == old @region.size and @maps() == (old self).maps()
  claim result
    == (parts.contents.size == saved_form.packed_size(parts.granule, parts.occupied, @region.size))
  claim if result {
    parts.contents == packed(@region, parts.granule, parts.occupied, @region.size)
  }

  prove every offset in 0..@layout.front_size {
    not saved_form.is_kept(parts.granule, parts.occupied, offset)
  }

  spec front = @region[..@layout.front_size]
  is_filled = parts.unpack(edit @region)
  prove @region[..@layout.front_size] == front
  is_filled
}

// The two bitmaps, without the bits that they have for the front and past the last granule.
fn BitmapHeap.saved_bitmaps(self) -> (List<u8>, List<u8>) {
  claim result.0.size == (@layout.granules + 7) / 8 and result.1.size == result.0.size
  claim @has_bits(result.0, result.1)

  first = @layout.first_usable()
  size = saved_form.bitmap_size(@layout.granules)
  var occupied = List.filled(size, u8(0)), starts = List.filled(size, u8(0))
  for at in 0..size {
    // Both bitmaps are right up to this byte.
    invariant every granule in 0..8 * at {
      is_set(occupied, granule) == is_live(@layout, @maps(), granule)
        and is_set(starts, granule) == (granule < @layout.granules and has_start(@maps(), granule))
    }

    pair = granules.load(@front(), @layout, at / 8)
    low = (first - 8 * at).clamp(0, 8)
    high = (@layout.granules - 8 * at).clamp(0, 8)
    occupied[at] = masked_byte(pair.occupied, at % 8, low, high)
    starts[at] = masked_byte(pair.starts, at % 8, 0, high)
  }

  (occupied, starts)
}

// The bits `low..high` of one of a word's bytes.
inline fn masked_byte(word: u64, at: Int, low: Int, high: Int) -> u8 {
  require 0 <= at < 8, 0 <= low <= 8, 0 <= high <= 8
  claim every bit in 0..8 {
    saved_form.has(result, bit) == (low <= bit < high and words.has(word, 8 * at + bit))
  } by bits

  u8.wrap(word >> (8 * at)) & u8((1 << high) - 1) & ~u8((1 << low) - 1)
}

// The claims above are written in terms of these definitions, which are never compiled.

// Whether these bytes are the heap's saved form, as README.md gives it.
pub spec fn BitmapHeap.saves_as(self, saved: [u8]) -> Bool {
  occupied = occupied_in(saved, @layout.granules)
  saved_form.is_framed(saved, @region.size, @layout.granule)
    and @has_bits(occupied, starts_in(saved, @layout.granules))
    and contents_in(saved, @layout.granules)
      == packed(@region, @layout.granule, occupied, @region.size)
}

// Whether two bitmaps mark just the granules that are in live blocks, and those that start them.
spec fn BitmapHeap.has_bits(self, occupied: [u8], starts: [u8]) -> Bool {
  (every granule: Size {
    is_set(occupied, granule) == is_live(@layout, @maps(), granule)
  })
    and (every granule: Size {
      is_set(starts, granule) == (granule < @layout.granules and has_start(@maps(), granule))
    })
}
