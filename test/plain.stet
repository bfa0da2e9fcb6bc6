// A slow and obvious heap, written from the spec's words. It keeps a list of its blocks, counts in
// bytes, and shares no code with the package.

import crc

pub data Block { offset: Int, size: Int }

// It gives out the bytes `first..end`. Its blocks are in order of their offsets.
pub data PlainHeap { granule: Int, first: Int, end: Int, blocks: List<Block> = [] }

pub fn PlainHeap.allocate(edit self, size: Int, alignment: Int) -> Int? {
  rounded = size.round_up(@granule)
  step = @granule * alignment / @granule.gcd(alignment)
  for place in 0..=@blocks.size {
    gap = @gap_before(place)
    offset = gap.offset.round_up(step)
    if offset + rounded <= gap.offset + gap.size {
      @blocks.insert(place, Block { offset, size: rounded })
      return offset
    }
  }

  none
}

pub fn PlainHeap.free(edit self, offset: Int) -> Bool {
  place = @place_of(offset) else return false
  _ = @blocks.remove(place)
  true
}

// Gives a live block a new size, if there's room for that where it is.
pub fn PlainHeap.resize_in_place(edit self, offset: Int, size: Int) -> Bool {
  place = @live_place(offset)
  rounded = size.round_up(@granule)
  if rounded > @blocks[place].size + @gap_before(place + 1).size { return false }
  @blocks[place].size = rounded
  true
}

// Returns a live block's offset afterwards, or none if there's no room, which changes nothing.
pub fn PlainHeap.resize(edit self, offset: Int, size: Int, alignment: Int) -> Int? {
  if offset % alignment == 0 and @resize_in_place(offset, size) { return offset }

  var trial = copy self
  _ = trial.blocks.remove(@live_place(offset))
  moved = try trial.allocate(size, alignment)
  self = trial
  moved
}

pub fn PlainHeap.size_of(self, offset: Int) -> Int? { @blocks[try @place_of(offset)].size }

pub fn PlainHeap.next_block(self, offset: Int) -> Int? {
  @blocks.first_where(block => block.offset >= offset)?.offset
}

pub fn PlainHeap.free_bytes(self) -> Int { @end - @first - @blocks.sum(block => block.size) }

pub fn PlainHeap.longest_free(self) -> Int {
  var longest = 0
  for place in 0..=@blocks.size { longest = max(longest, @gap_before(place).size) }
  longest
}

// Its saved form, if its region has `region_size` bytes and `bytes_of` gives what a block holds.
pub fn PlainHeap.save(self, region_size: Int, bytes_of: fn(Block) -> List<u8>) -> List<u8> {
  var occupied = List.filled((region_size / @granule).ceil_div(8), u8(0))
  var starts = copy occupied, contents = List<u8>()
  for block in @blocks {
    set_bit(edit starts, block.offset / @granule)
    for offset in block.offset..block.offset + block.size by @granule {
      set_bit(edit occupied, offset / @granule)
    }

    contents.append(bytes_of(block))
  }

  sizes = concat([u64(region_size).le_bytes(), u64(@granule).le_bytes()])
  with_checksum(concat(["HBH1", sizes, occupied, starts, contents]))
}

pub fn with_checksum(bytes: [u8]) -> List<u8> { concat([bytes, crc.crc32(0, bytes).le_bytes()]) }

fn set_bit(edit map: [u8], bit: Int) { map[bit / 8] |= u8(1) << (bit % 8) }

fn PlainHeap.place_of(self, offset: Int) -> Int? {
  @blocks.find_where(block => block.offset == offset)
}

fn PlainHeap.live_place(self, offset: Int) -> Int {
  @place_of(offset) else panic("the plain heap has no block at {offset}")
}

// The free bytes before the block at `place` in the list, or after the last block.
fn PlainHeap.gap_before(self, place: Int) -> Block {
  offset = if place == 0 { @first } else { @blocks[place - 1].offset + @blocks[place - 1].size }
  end = if place == @blocks.size { @end } else { @blocks[place].offset }
  Block { offset, size: end - offset }
}
