// Where things are in a region. Its front has the two bitmaps:
//
//   occupied  a bit for each granule, set if the granule can't be given out
//   starts    a bit for each granule, set if a live block begins there
//
// Granules are counted from the region's first byte, so that aligning a granule's number aligns
// its offset. Those under the front are occupied and belong to no block, and so are the spare bits
// in the last word.

import ./bitmap

pub type Granule = Int where it >= 1

pub type Layout {
  pub readonly granule: Granule,
  pub readonly granules: Size,
  pub readonly bitmap_size: Size,
  pub readonly front_size: Size,
}

pub fn Layout.new(region_size: Size, granule: Granule) -> Layout {
  granules = region_size / granule
  bitmap_size = bitmap.size_for(granules)
  Layout { granule, granules, bitmap_size, front_size: 2 * bitmap_size }
}

// The number of the first granule that a block can have.
pub fn Layout.first_usable(self) -> Size { @front_size.ceil_div(@granule) }

// How many granules it takes to hold `size` bytes.
pub inline fn Layout.granules_for(self, size: Int) -> Int {
  require size >= 1
  claim (result - 1) * @granule < size <= result * @granule

  @whole_granules(size - 1) + 1
}

// The number of the granule that begins at `offset`, if one does.
pub inline fn Layout.granule_at(self, offset: Int) -> Size? {
  claim if result is some(index) { index < @granules and index * @granule == offset }
  claim if result is none {
    offset % @granule != 0 or offset < 0 or offset / @granule >= @granules
  }

  if offset < 0 { return none }
  index = @whole_granules(offset)
  if index < @granules and index * @granule == offset { index } else { none }
}

// A granule's offset is a multiple of `alignment` just when its number is a multiple of 2^result.
// The granule's own size provides some of the factors of two, and its number has to have the rest.
pub inline fn Layout.order_for(self, alignment: Int) -> Int {
  require alignment.is_power_of_two()

  max(u64(alignment).trailing_zeros() - u64(@granule).trailing_zeros(), 0)
}

inline fn Layout.whole_granules(self, size: Int) -> Int {
  require size >= 0
  claim result == size / @granule

  size / @granule
}
