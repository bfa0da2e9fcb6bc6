// Why a saved form stands for one heap's blocks and bytes, and a heap has just one saved form.

part of bitmapheap

proof fn saves_well_formed(heap: BitmapHeap, saved: [u8]) {
  require heap.saves_as(saved)
  claim saved_form.is_well_formed(saved, heap.region.size)

  unfold meaning.occupied_granules_have_owners(heap.layout, heap.maps())
  prove saved_form.marks_blocks(
    occupied_in(saved, heap.layout.granules),
    starts_in(saved, heap.layout.granules),
    heap.layout.first_usable(),
    heap.layout.granules,
  )
}

proof fn saved_alike(a: BitmapHeap, b: BitmapHeap, saved: [u8]) {
  require a.saves_as(saved), b.saves_as(saved)
  claim a.layout.granule == b.layout.granule and a.region.size == b.region.size
  claim a.layout.front_size == b.layout.front_size
  claim a.has_blocks_of(b) and a.has_bytes_of(b)

  granule = a.layout.granule
  occupied = occupied_in(saved, a.layout.granules)
  prove b.has_bits(occupied, starts_in(saved, a.layout.granules))
  meaning.same_bits(a.layout, a.maps(), b.layout, b.maps())

  saved_form.packs_alike(a.region, b.region, granule, occupied, a.region.size)
  prove every offset: Int, at: Int {
    if offset <= at < offset + a.size_at(offset) { a.region.get(at) == b.region.get(at) }
  } by {
    meaning.is_inside(a.layout, a.maps(), offset)
    meaning.block_is_live(a.layout, a.maps(), offset, at)
    prove saved_form.is_kept(granule, occupied, at)
  }
}

proof fn has_one_form(heap: BitmapHeap, a: [u8], b: [u8]) {
  require heap.saves_as(a), heap.saves_as(b)
  claim a == b

  granules = heap.layout.granules
  saved_form.same_bits(occupied_in(a, granules), occupied_in(b, granules))
  saved_form.same_bits(starts_in(a, granules), starts_in(b, granules))
  saved_form.same_parts(a, b, heap.region.size, heap.layout.granule)
}
