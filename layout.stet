// Where things are in a region. Its front has, in order:
//
//   occupied   a bit for each granule, set if the granule can't be given out
//   starts     a bit for each granule, set if a live block begins there
//   leading    for each node of the tree, how many granules are free at its start
//   longest    the same, for its longest free run
//   trailing   the same, for those that are free at its end
//   misses     for each alignment and each node above level 0, a request that didn't fit there
//
// Granules are counted from the region's first byte, so that aligning a granule's number aligns
// its offset. Those under the front are occupied and belong to no block, and so are the spare bits
// in the last group. The occupied bitmap comes first, so code that has the whole front reads it as
// that bitmap.
//
// Level 0 of the tree has a node for each group of 512 granules, and each level above has one for
// each family of 8 below. A level is padded to whole families with nodes that have nothing free.
// A length is a u32, so that a family's lengths fill one vector.

import ./bitmap

pub const group_words = 8
pub const group_granules = group_words * 64
pub const fan_out = 8

// A node of the highest level covers 2^30 granules, so that two lengths can be added in a u32. A
// larger heap just has more than one family at that level.
const max_levels = 8

pub type Granule = Int where it >= 1
pub type Level = Int where 0 <= it < max_levels

// An alignment of 2^order granules.
pub type Order = Int where 0 <= it <= 62

// A number of granules, words or nodes, or of bytes at the front. A List holds at most 2^48 bytes.
pub type Count = Int where 0 <= it <= 1 << 48

pub type Layout {
  pub readonly granule: Granule,
  pub readonly granules: Count,
  pub readonly starts_offset: Count,
  pub readonly tree_offset: Count,
  misses_offset: Count,
  pub readonly front_size: Count,
  pub readonly top_level: Level,
  // With any higher order, only granule 0 is aligned, and the front has that.
  pub readonly max_order: Order,
  // How many nodes there are below each level, and in all.
  nodes_below: [Count; max_levels],
  nodes: Count,
  upper_nodes: Count,
}
  claim @starts_offset <= @tree_offset <= @front_size

pub fn Layout.new(region_size: Count, granule: Granule) -> Layout {
  granules = region_size / granule
  starts_offset = bitmap.size_for(granules.round_up(group_granules))
  tree_offset = starts_offset + bitmap.size_for(granules)

  var nodes_below = [Count(0); max_levels], nodes = 0, level: Level = 0
  loop {
    families = granules.ceil_div(span(level) * fan_out)
    nodes_below[level] = nodes
    nodes += families * fan_out
    if families <= 1 or level == max_levels - 1 { break }
    level += 1
  }

  upper_nodes = if level == 0 { 0 } else { nodes - nodes_below[1] }
  max_order = u64(granules / 2).bit_width()
  misses_offset = tree_offset + 3 * 4 * nodes
  Layout {
    granule,
    granules,
    starts_offset,
    tree_offset,
    misses_offset,
    front_size: misses_offset + 2 * max_order * upper_nodes,
    top_level: level,
    max_order,
    nodes_below,
    nodes,
    upper_nodes,
  }
}

// How many granules a node of this level covers.
pub inline fn span(level: Level) -> Int { group_granules << (3 * level) }

pub inline fn node_over(granule: Count, level: Level) -> Count {
  (granule / group_granules) >> (3 * level)
}

pub type Length = leading | longest | trailing

pub inline fn Layout.length_offset(self, length: Length, level: Level, node: Count) -> Int {
  @tree_offset + 4 * (Int(length) * @nodes + @nodes_below[level] + node)
}

pub inline fn Layout.miss_offset(self, order: Order, level: Level, node: Count) -> Int {
  require 1 <= order <= @max_order, level >= 1

  @misses_offset + 2 * ((order - 1) * @upper_nodes + @nodes_below[level] - @nodes_below[1] + node)
}

// The number of the first granule that a block can have.
pub fn Layout.first_usable(self) -> Size { @front_size.ceil_div(@granule) }

// How many granules it takes to hold `size` bytes.
pub inline fn Layout.granules_for(self, size: Int) -> Int {
  require size >= 1
  claim (result - 1) * @granule < size <= result * @granule

  (size - 1) / @granule + 1
}

// The number of the granule that begins at `offset`, if one does.
pub inline fn Layout.granule_at(self, offset: Int) -> Size? {
  claim (result is not none)
    == (offset >= 0 and offset % @granule == 0 and offset / @granule < @granules)
  claim if result is some(index) { index * @granule == offset }

  if offset < 0 { return none }
  index = offset / @granule
  if index < @granules and index * @granule == offset { index } else { none }
}

// A granule's offset is a multiple of `alignment` just when its number is a multiple of 2^result.
// The granule's own size provides some of the factors of two, and its number has to have the rest.
pub inline fn Layout.order_for(self, alignment: Int) -> Int {
  require alignment.is_power_of_two()

  max(u64(alignment).trailing_zeros() - u64(@granule).trailing_zeros(), 0)
}
