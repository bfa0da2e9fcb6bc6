// Where things are in a region. Its front has, in order:
//
//   occupied   a bit for each granule, set if the granule can't be given out
//   starts     a bit for each granule, set if a live block begins there
//   summaries  a tree of nodes, a level at a time. Level 0 has a node for each group of 512
//              granules, each level above has one for every 8 below, and the last has only the root
//
// Granules are counted from the region's first byte, so that aligning a granule's number aligns
// its offset. Those under the front are occupied and belong to no block, and so are the spare bits
// in the last word.

import ./bitmap

pub const group_words = 8
pub const group_granules = group_words * 64
pub const fan_out = 8

// The root of a tree this high covers more granules than a Size can count.
const max_levels = 17

pub type Granule = Int where it >= 1
pub type Level = Int where 0 <= it < max_levels

// A level's nodes: how many there are, and the offset of the first.
pub data Row { nodes: Size, offset: Size }

pub type Layout {
  pub readonly granule: Granule,
  pub readonly granules: Size,
  pub readonly bitmap_size: Size,
  pub readonly rows: [Row; max_levels],
  pub readonly root_level: Level,
  pub readonly front_size: Size,
}

pub fn Layout.new(region_size: Size, granule: Granule) -> Layout {
  granules = region_size / granule
  bitmap_size = bitmap.size_for(granules)

  var rows = [Row { nodes: 0, offset: 0 }; max_levels], level: Level = 0
  var offset = 2 * bitmap_size
  loop {
    nodes = granules.ceil_div(span(level))
    rows[level] = Row { nodes, offset }
    offset += nodes * node_size(level)
    if nodes <= 1 { break }
    level += 1
  }

  Layout { granule, granules, bitmap_size, rows, root_level: level, front_size: offset }
}

// A node of this level covers 2^result granules.
pub inline fn span_order(level: Level) -> Int { 9 + 3 * level }

pub inline fn span(level: Level) -> Int { 1 << span_order(level) }

// A node has three lengths. Most nodes are groups, whose lengths fit in 16 bits.
inline fn node_size(level: Level) -> Size {
  if level == 0 { 3 * 2 } else { 3 * 8 }
}

pub inline fn Layout.node_offset(self, level: Level, node: Size) -> Size {
  @rows[level].offset + node * node_size(level)
}

// The node after the last child of a node of `level`. The last node of a level may have fewer.
pub inline fn Layout.children_end(self, level: Level, node: Size) -> Size {
  min((node + 1) * fan_out, @rows[level - 1].nodes)
}

// The number of the first granule that a block can have.
pub fn Layout.first_usable(self) -> Size { @front_size.ceil_div(@granule) }

// How many granules it takes to hold `size` bytes.
pub inline fn Layout.granules_for(self, size: Int) -> Int {
  require size >= 1
  claim (result - 1) * @granule < size <= result * @granule

  @whole_granules(size - 1) + 1
}

// The number of the granule that begins at `offset`, if one does.
pub inline fn Layout.granule_at(self, offset: Int) -> Size? {
  claim if result is some(index) { index < @granules and index * @granule == offset }
  claim if result is none {
    offset % @granule != 0 or offset < 0 or offset / @granule >= @granules
  }

  if offset < 0 { return none }
  index = @whole_granules(offset)
  if index < @granules and index * @granule == offset { index } else { none }
}

// A granule's offset is a multiple of `alignment` just when its number is a multiple of 2^result.
// The granule's own size provides some of the factors of two, and its number has to have the rest.
pub inline fn Layout.order_for(self, alignment: Int) -> Int {
  require alignment.is_power_of_two()

  max(u64(alignment).trailing_zeros() - u64(@granule).trailing_zeros(), 0)
}

inline fn Layout.whole_granules(self, size: Int) -> Int {
  require size >= 0
  claim result == size / @granule

  size / @granule
}
