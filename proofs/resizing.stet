// Why a block that's freed, allocated again and copied has moved, and has disturbed no other.

part of bitmapheap

// Whether two heaps differ in nothing but the tables at their fronts.
spec fn BitmapHeap.differs_in_front(self, other: BitmapHeap) -> Bool {
  @layout == other.layout
    and @region.size == other.region.size
    and @past_front() == other.past_front()
}

// Once a block is freed, there's room wherever none of the others is.
proof fn room_once_freed(before: BitmapHeap, freed: BitmapHeap, block: Int, asked: Int) {
  spec size = before.rounded(asked)

  require freed.differs_in_front(before), freed.has_resized(before, block, 0), asked >= 1

  claim every place: Int {
    freed.has_room(place, size) == before.has_room_without(block, place, size)
  } by {
    // This keeps the proof quick in a program that imports the package, where none is saved.
    whole(before.layout.granules_for(asked), before.layout.granule)
    if 0 <= place <= before.region.size
        and size <= before.region.size
        and place % before.layout.granule == 0 {
      room_is_where_no_block_is(freed, place, size)
    }
  }
}

// A change to the front leaves the bytes wherever a block was.
proof fn kept_bytes(before: BitmapHeap, after: BitmapHeap) {
  require after.differs_in_front(before)

  claim every block: Int {
    after.has_copy_of(before, block, block, before.size_at(block))
  } by {
    meaning.is_inside(before.layout, before.maps(), block)
  }
}

// The first `kept` bytes of a block have been copied to `to`, where there was room for them.
proof fn copied(before: BitmapHeap, after: BitmapHeap, from: Int, to: Int, kept: Int, size: Int) {
  require before.has_room_without(from, to, size), 0 <= kept <= size
  require every at: Int {
    if at >= before.layout.front_size and not (to <= at < to + kept) {
      after.region.get(at) == before.region.get(at)
    }
  }

  claim every other: Int {
    other == from or after.has_copy_of(before, other, other, before.size_at(other))
  } by {
    meaning.is_inside(before.layout, before.maps(), other)
  }
}
