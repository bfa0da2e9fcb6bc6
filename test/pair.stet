// Makes the same calls on a BitmapHeap and a PlainHeap, and checks that the answers are the same.

import bitmapheap { BitmapHeap, Refusal }
import random { Rng }
import ./helpers { check, dirty_region, live_bytes }
import ./plain { Block, PlainHeap }

pub type Pair {
  pub readonly heap: BitmapHeap,
  pub readonly plain: PlainHeap,
  pub readonly region_size: Size,
  // Each live block holds what it would if this were repeated across the whole region. That shows
  // if anything else writes in a block, or if a byte is copied to the wrong position.
  pattern: List<u8>,
}

pub fn noise(edit rng: Rng, size: Size) -> List<u8> {
  List.filled_by(size, _ => u8(rng.below(256)))
}

// Its length is prime, so that blocks at aligned offsets don't hold the same bytes.
const usual_pattern: List<u8> = {
  var rng = random.new(1)
  noise(edit rng, 4099)
}

pub fn Pair.new(take region: List<u8>, granule: Int, pattern: [u8] = usual_pattern) -> Pair {
  region_size = region.size
  heap = BitmapHeap(region, granule)
  end = region_size / granule * granule
  plain = PlainHeap { granule, first: end - heap.capacity(), end }
  Pair { heap, plain, region_size, pattern }
}

// Returns the block's offset, or none if there's no room.
pub fn Pair.allocate(edit self, size: Int, alignment: Int = 1) -> Int? {
  offset = some(@heap.allocate(size, alignment)) catch :no_room { none }
  check("a block of {size} aligned to {alignment}", offset, @plain.allocate(size, alignment))
  @paint(try offset, 0)
  offset
}

pub fn Pair.free(edit self, offset: Int) {
  expected: Refusal? = if @plain.free(offset) { none } else { :not_a_block }
  check_refusal("freeing {offset}", expected, () => @heap.free(offset))
  @compare_size(offset)
}

pub fn Pair.shrink(edit self, offset: Int, size: Int) {
  expected: Refusal? = match @plain.size_of(offset) {
    none => :not_a_block
    some(held) if size > held => :bad_size
    some(_) => if @plain.resize_in_place(offset, size) { none } else { panic("it didn't shrink") }
  }

  check_refusal("shrinking {offset} to {size}", expected, () => @heap.shrink(offset, size))
  @compare_size(offset)
}

pub fn Pair.extend(edit self, offset: Int, size: Int) {
  held = @plain.size_of(offset) else 0
  expected: Refusal? = if held == 0 {
    :not_a_block
  } else if size.round_up(@plain.granule) < held {
    :bad_size
  } else if @plain.resize_in_place(offset, size) {
    none
  } else {
    :no_room
  }

  check_refusal("extending {offset} to {size}", expected, () => @heap.extend(offset, size))
  @compare_size(offset)
  if expected is none { @paint(offset, held) }
}

// Returns the block's offset afterwards, which is the same if the call is refused.
pub fn Pair.resize(edit self, offset: Int, size: Int, alignment: Int) -> Int {
  held = @plain.size_of(offset) else {
    check_refusal("resizing {offset}", :not_a_block, () => {
      _ = @heap.resize(offset, size, alignment)
    })

    @compare_size(offset)
    return offset
  }

  placed = some(@heap.resize(offset, size, alignment)) catch :no_room { none }
  check("{offset} resized to {size}", placed, @plain.resize(offset, size, alignment))
  @compare_size(offset)

  now = placed else offset
  kept = if placed is none { held } else { min(held, size.round_up(@plain.granule)) }
  @check_pattern(live_bytes(@heap, now)[..kept], painted_at: offset)
  @paint(now, 0)
  now
}

// The plain heap carries on as it was, so every later call has to be answered as before.
pub fn Pair.reopen(edit self) {
  @heap = BitmapHeap.open(@heap.save(), dirty_region(@region_size))
}

// One of the live blocks' offsets, or 0 if there are none.
pub fn Pair.pick(self, number: Int) -> Int {
  if @plain.blocks.is_empty() { 0 } else { @plain.blocks[number % @plain.blocks.size].offset }
}

// What a live block should hold.
pub fn Pair.bytes_of(self, block: Block) -> List<u8> {
  List.filled_by(block.size, at => @pattern[(block.offset + at) % @pattern.size])
}

pub fn Pair.compare_size(self, offset: Int) {
  check("the size at {offset}", @heap.size_of(offset), @plain.size_of(offset))
}

pub fn Pair.compare_next_block(self, from: Int) {
  check("the next block from {from}", @heap.next_block(from), @plain.next_block(from))
}

pub fn Pair.compare_longest_free(edit self) {
  check("the longest run", @heap.longest_free(), @plain.longest_free())
}

// Compares all that the heaps can be asked, with every block's bytes.
pub fn Pair.compare(edit self) {
  check("what's free", @heap.free_bytes(), @plain.free_bytes())
  @compare_longest_free()

  var from = 0
  for block in @plain.blocks {
    check("the next block", @heap.next_block(from), block.offset)
    check("a block's size", @heap.size_of(block.offset), block.size)
    bytes = live_bytes(@heap, block.offset)
    check("the size of a block's bytes", bytes.size, block.size)
    @check_pattern(bytes, painted_at: block.offset)
    from = block.offset + 1
  }

  check("the block after the last", @heap.next_block(from), none)
}

// Frees everything, and expects the heap to be in one piece again.
pub fn Pair.finish(edit self) {
  @compare()
  while not @plain.blocks.is_empty() { @free(@pick(@plain.blocks.size / 2)) }
  check("a block of the whole capacity", @heap.allocate(@heap.capacity()), @plain.first)
}

// Gives a block its part of the pattern, from the position `from` in it.
fn Pair.paint(edit self, offset: Int, from: Int) {
  edit block = live_bytes(edit @heap, offset)
  var at = from
  while at < block.size {
    piece = piece_of(@pattern, offset + at, block.size - at)
    block[at..at + piece.size].copy_from(piece)
    at += piece.size
  }
}

fn Pair.check_pattern(self, bytes: [u8], painted_at: Int) {
  var at = 0
  while at < bytes.size {
    piece = piece_of(@pattern, painted_at + at, bytes.size - at)
    if not bytes[at..].starts_with(piece) {
      panic("the bytes written at {painted_at} have changed")
    }

    at += piece.size
  }
}

// Up to `limit` bytes of the pattern from an offset in the region, as far as its next repeat.
fn piece_of(pattern: [u8], offset: Int, limit: Int) -> [u8] {
  pattern[offset % pattern.size..].first_items(limit)
}

fn check_refusal(what: Str, expected: Refusal?, call: fn() fails Refusal) {
  call() catch refusal {
    if refusal != expected { panic("{what} is wrongly refused: {refusal}") }
    return
  }

  if expected is some(refusal) { panic("{what} should be refused: {refusal}") }
}
