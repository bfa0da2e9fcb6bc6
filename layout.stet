// Where things are in a region. Its front has, in order:
//
//   reach      for each node of the tree, a byte that says how long its short free runs are
//   stale      for each upper node, a bit that's set if its summary is out of date
//   missed     for each upper node, a byte that says which of its misses are in force
//   bitmaps    for each 64 granules, a word of `occupied` bits and then a word of `starts` bits
//   leading    for each upper node, how many granules are free at its start
//   longest    the same, for its longest free run
//   trailing   the same, for those that are free at its end
//   directory  for each upper node, a word with a bit for each child in which a block starts
//   misses     for each upper node and each alignment, a request that didn't fit there
//
// Granules are counted from the region's first byte, so that aligning a granule's number aligns
// its offset. Those under the front are occupied and belong to no block. So are the spare bits in
// the last word, and a whole word after it, so that any word's next one can be read.
//
// Level 0 of the tree has a node for each word of 64 granules, and each level above has an "upper
// node" for each family of 64 below. The nodes of level 1 are called groups. The top level has one
// family. In the tables of bytes and bits, a level is padded to whole families with nodes that have
// nothing free.
//
// All of this is free to change, since a saved form has none of these tables. But they have to fit
// in the size that frozen_front.stet gives the front, which isn't. With 8 groups they can fill it
// to the last byte, so there's no room for another table.

part proofs/layout

import ./frozen_front { front_for, front_size_for }

pub const fan_out = 64
pub const group_granules = 64 * fan_out

// That's enough for 2^48 granules.
const max_levels = 7

// A larger granule wouldn't fit in any region.
pub type Granule = Int where 1 <= it <= 1 << 48
pub type Level = Int where 0 <= it < max_levels

// An alignment of 2^order granules.
pub type Order = Int where 0 <= it <= 62

// A number of granules, words or nodes, or of bytes at the front. A List holds at most 2^48 bytes.
pub type Count = Int where 0 <= it <= 1 << 48

pub type Layout {
  pub readonly granule: Granule,
  // The granule is a multiple of 2^granule_order bytes, and is nearly always just that.
  granule_order: Order,
  is_shifted: Bool,
  pub readonly granules: Count,
  pub readonly words: Count,
  pub readonly bitmaps_offset: Count,
  // The number that word 0's stale flag would have, among all the bits of the front.
  stale_origin: Size,
  lengths_offset: Count,
  directory_offset: Count,
  misses_offset: Count,
  pub readonly front_size: Count,
  pub readonly top_level: Level,
  // With any higher order, only granule 0 is aligned, and the front has that.
  pub readonly max_order: Order,
  // How many nodes there are below each level, with their padding.
  padded_below: [Count; max_levels],
  // How many upper nodes there are below each level, and in all, with no padding.
  upper_below: [Count; max_levels],
  upper_nodes: Count,
  // How many of those are groups.
  groups: Count,
  missed_offsets: [Count; max_levels],
}
  // With these, one test of a word's number shows that all that's kept for it is inside the front.
  where granules <= 64 * words,
    bitmaps_offset + 16 * (words + 1) <= front_size,
    bitmaps_offset + words + fan_out <= front_size,
    every level in 0..max_levels { padded_below[level] <= bitmaps_offset },
    every level in 0..max_levels { missed_offsets[level] <= bitmaps_offset }
  claim if @is_shifted { @granule == 1 << @granule_order }
  claim @granule % (1 << @granule_order) == 0 and @granule / (1 << @granule_order) % 2 == 1
  claim @words == (@granules + 63) / 64 and @words == nodes_in(@granules, 0)
  claim @granules >= 1 and nodes_in(@granules, @top_level) <= fan_out
  claim @max_order == u64(@granules / 2).bit_width()
  claim @front_size == front_for(@granules)
  // No table overlaps another, and no level of a table overlaps another level.
  claim rows_are_stacked(@granules, @top_level + 1, @padded_below, @stale_start())
  claim nodes_are_stacked(@granules, @top_level + 1, @upper_below, @upper_nodes)
  claim every level in 0..max_levels {
    @missed_offsets[level] == @missed_offsets[0] + @upper_below[level]
  }
  claim @stale_origin == 8 * @stale_start() - lanes_in(@granules, 0)
  claim 8 * @missed_offsets[0] == @stale_origin + @stale_start()
  claim @stale_start() <= @missed_offsets[0] and @missed_offsets[0] % 8 == 0
  claim @missed_offsets[0] + @upper_nodes <= @bitmaps_offset and @bitmaps_offset % 8 == 0
  claim @lengths_offset == @bitmaps_offset + 16 * (@words + 1)
  claim @directory_offset == @lengths_offset + 3 * 8 * @upper_nodes
  claim @misses_offset == @directory_offset + 8 * @upper_nodes
  claim @groups == (if @top_level == 0 { 0 } else { nodes_in(@granules, 1) })
    and @groups <= @upper_nodes
  claim @misses_offset + @max_order * (2 * @groups + 8 * (@upper_nodes - @groups)) <= @front_size

pub fn Layout.new(region_size: Count, granule: Granule) -> Layout {
  require region_size >= granule
  claim result.granule == granule and result.granules == region_size / granule
  claim never panics

  granules = region_size / granule
  words = granules.ceil_div(64)
  max_order = u64(granules / 2).bit_width()
  levels = count_levels(granules)
  upper_nodes = levels.upper_nodes

  // Level 0 has no stale flags.
  padded_words = words.round_up(fan_out)
  stale_offset = levels.padded_nodes
  missed_offset = stale_offset + (levels.padded_nodes - padded_words) / 8

  // Aligning the bitmaps keeps each pair of their words in one cache line.
  bitmaps_offset = (missed_offset + upper_nodes).round_up(16)
  lengths_offset = bitmaps_offset + 16 * (words + 1)
  directory_offset = lengths_offset + 3 * 8 * upper_nodes
  misses_offset = directory_offset + 8 * upper_nodes

  front_size = front_size_for(granules)
  proof misses_fit(granules, max_order, levels.groups, upper_nodes)
  prove misses_offset + max_order * miss_bytes(levels.groups, upper_nodes) <= front_size

  var missed_offsets = [Count(0); max_levels]
  for level, below in levels.upper_below { missed_offsets[level] = missed_offset + below }
  prove bitmaps_offset + 16 * (words + 1) <= front_size
  prove bitmaps_offset + words + fan_out <= front_size
  prove every level in 0..max_levels { levels.padded_below[level] <= bitmaps_offset }
  prove every level in 0..max_levels { missed_offsets[level] <= bitmaps_offset }

  Layout {
    granule,
    granule_order: u64(granule).trailing_zeros(),
    is_shifted: granule.is_power_of_two(),
    granules,
    words,
    bitmaps_offset,
    stale_origin: 8 * stale_offset - padded_words,
    lengths_offset,
    directory_offset,
    misses_offset,
    front_size,
    top_level: levels.top,
    max_order,
    padded_below: levels.padded_below,
    upper_below: levels.upper_below,
    upper_nodes,
    groups: levels.groups,
    missed_offsets,
  }
}

// The shape of the tree. Its numbers mean what a Layout's do.
data Levels {
  top: Level,
  padded_below: [Count; max_levels],
  padded_nodes: Count,
  upper_below: [Count; max_levels],
  upper_nodes: Count,
  groups: Count,
}

// Adds levels until one has just one family.
fn count_levels(granules: Count) -> Levels {
  require granules >= 1
  claim nodes_in(granules, result.top) <= fan_out
  claim rows_are_stacked(granules, result.top + 1, result.padded_below, result.padded_nodes)
  claim nodes_are_stacked(granules, result.top + 1, result.upper_below, result.upper_nodes)
  claim result.padded_nodes == fan_out * (result.upper_nodes + 1) and result.upper_below[0] == 0
  claim every level in 0..max_levels {
    result.padded_below[level] <= result.padded_nodes
      and result.upper_below[level] <= result.upper_nodes
  }

  claim result.groups == (if result.top == 0 { 0 } else { nodes_in(granules, 1) })
  claim are_mostly_groups(granules, result.groups, result.upper_nodes)
  claim never panics

  var padded_below = [Count(0); max_levels], upper_below = [Count(0); max_levels]
  var padded = 0, upper_nodes = 0, level: Level = 0
  loop {
    invariant padded >= 0 and padded % fan_out == 0 and upper_nodes >= 0 and upper_below[0] == 0
    invariant rows_are_stacked(granules, level, padded_below, padded)
    invariant nodes_are_stacked(granules, level, upper_below, upper_nodes)
    invariant has_counted_below(granules, level, padded, upper_nodes)
    invariant every at in 0..max_levels {
      padded_below[at] <= padded and upper_below[at] <= upper_nodes
    }

    nodes = granules.ceil_div(span(level))
    prove nodes == nodes_in(granules, level) by { cases level }
    proof narrows(granules, level)
    padded_below[level] = padded
    upper_below[level] = upper_nodes
    padded += nodes.round_up(fan_out)
    if level > 0 { upper_nodes += nodes }
    if nodes <= fan_out { break }
    level += 1
  }

  groups = if level == 0 { 0 } else { granules.ceil_div(group_granules) }
  Levels { top: level, padded_below, padded_nodes: padded, upper_below, upper_nodes, groups }
}

// How many granules a node of this level covers.
pub inline fn span(level: Level) -> Int { 64 << (6 * level) }

// How many nodes of this level have any granules in the family that begins with `first`.
pub inline fn Layout.family_size(self, level: Level, first: Count) -> Int {
  claim result == min(nodes_in(@granules, level) - first, fan_out)

  min(((@granules - 1) >> (6 * level + 6)) + 1 - first, fan_out)
}

pub inline fn Layout.reach_offset(self, level: Level, node: Count) -> Size {
  if level == 0 { node } else { @padded_below[level] + node }
}

// The number of an upper node's stale flag, among all the bits of the front.
pub inline fn Layout.stale_bit(self, level: Level, node: Count) -> Size {
  @stale_origin + @padded_below[level] + node
}

pub inline fn Layout.missed_offset_of(self, level: Level, node: Count) -> Size {
  @missed_offsets[level] + node
}

pub type Length = leading | longest | trailing

pub inline fn Layout.length_offset(self, length: Length, level: Level, node: Count) -> Int {
  @lengths_offset + 8 * (Int(length) * @upper_nodes + @upper_below[level] + node)
}

pub inline fn Layout.entry_offset(self, level: Level, node: Count) -> Int {
  @directory_offset + 8 * (@upper_below[level] + node)
}

// The bytes in a miss. A request that's searched for in a group is no longer than the group, so it
// fits in a u16.
pub inline fn miss_size(level: Level) -> Int {
  if level == 1 { 2 } else { 8 }
}

// The bytes that one order's misses take in this many upper nodes, of which the first are groups.
inline fn miss_bytes(groups: Int, upper_nodes: Int) -> Int {
  miss_size(1) * groups + miss_size(2) * (upper_nodes - groups)
}

// The same, for all the upper nodes before this one.
pub inline fn Layout.miss_bytes_before(self, level: Level, node: Count) -> Int {
  if level == 1 { miss_size(1) * node } else { miss_bytes(@groups, @upper_below[level] + node) }
}

// Where an upper node's misses begin. It has one for each order from 1 to `max_order`.
pub inline fn Layout.misses_offset_of(self, level: Level, node: Count) -> Int {
  @misses_offset + @max_order * @miss_bytes_before(level, node)
}

// The number of the first granule that a block can have.
pub fn Layout.first_usable(self) -> Size { @front_size.ceil_div(@granule) }

// A division takes many times as long as a shift.
inline fn Layout.whole_granules_in(self, bytes: Int) -> Int {
  require bytes >= 0

  if @is_shifted { bytes >> @granule_order } else { bytes / @granule }
}

// How many granules it takes to hold `size` bytes.
pub inline fn Layout.granules_for(self, size: Int) -> Int {
  require size >= 1
  claim (result - 1) * @granule < size <= result * @granule
  claim result * @granule == @rounded(size)

  @whole_granules_in(size - 1) + 1
}

// The number of the granule that begins at `offset`, if one does.
pub inline fn Layout.granule_at(self, offset: Int) -> Size? {
  claim (result is not none)
    == (offset >= 0 and offset % @granule == 0 and offset / @granule < @granules)
  claim if result is some(index) { index * @granule == offset }

  if offset < 0 { return none }
  index = @whole_granules_in(offset)
  if index < @granules and index * @granule == offset { index } else { none }
}

// A granule's offset is a multiple of `alignment` just when its number is a multiple of 2^result.
// The granule's own size provides some of the factors of two, and its number has to have the rest.
pub inline fn Layout.order_for(self, alignment: Int) -> Int {
  require alignment.is_power_of_two()
  claim 0 <= result <= 62

  max(u64(alignment).trailing_zeros() - @granule_order, 0)
}

// A size in bytes, rounded up to whole granules.
pub spec fn Layout.rounded(self, size: Int) -> Int {
  opaque
  (size + @granule - 1) / @granule * @granule
}

// The first granule that a block can have, in a region of this size.
pub spec fn first_usable_in(region_size: Int, granule: Granule) -> Int {
  front_for(region_size / granule).ceil_div(granule)
}

// The front's tables, as the list at the top of this file has them.

pub spec fn Layout.reaches(self, front: [u8]) -> [u8] { cut(front, 0, @stale_start()) }
pub spec fn Layout.stale(self, front: [u8]) -> [u8] { cut(front, @stale_start(), @missed_start()) }

pub spec fn Layout.missed(self, front: [u8]) -> [u8] {
  cut(front, @missed_start(), @bitmaps_offset)
}

pub spec fn Layout.bitmaps(self, front: [u8]) -> [u8] {
  cut(front, @bitmaps_offset, @lengths_offset)
}

pub spec fn Layout.lengths(self, front: [u8]) -> [u8] {
  cut(front, @lengths_offset, @directory_offset)
}

pub spec fn Layout.directory(self, front: [u8]) -> [u8] {
  cut(front, @directory_offset, @misses_offset)
}

pub spec fn Layout.misses(self, front: [u8]) -> [u8] { cut(front, @misses_offset, @front_size) }

// The reaches have a row for each upper node's children, and one for the top family.
pub spec fn Layout.stale_start(self) -> Int { fan_out * (@upper_nodes + 1) }
pub spec fn Layout.missed_start(self) -> Int { @missed_offsets[0] }
pub spec fn Layout.lengths_start(self) -> Int { @lengths_offset }
pub spec fn Layout.misses_start(self) -> Int { @misses_offset }

spec fn cut(front: [u8], start: Int, end: Int) -> [u8] {
  if 0 <= start <= end <= front.size { front[start..end] } else { [] }
}

pub type Table = reaches | stale_flags | bitmaps | summaries | directory | misses

// Whether no tables have changed but those that are named.
pub spec fn Layout.wrote_only(self, tables: [Table], before: [u8], after: [u8]) -> Bool {
  (tables.has(:reaches) or @reaches(after) == @reaches(before))
    and (tables.has(:stale_flags) or @stale(after) == @stale(before))
    and (tables.has(:bitmaps) or @bitmaps(after) == @bitmaps(before))
    and (tables.has(:summaries) or @lengths(after) == @lengths(before))
    and (tables.has(:directory) or @directory(after) == @directory(before))
    and (tables.has(:misses)
      or (@missed(after) == @missed(before) and @misses(after) == @misses(before)))
}

// How many nodes a level has, with no padding.
pub spec fn nodes_in(granules: Int, level: Int) -> Int {
  opaque
  if 0 <= level < max_levels {
    (granules + (64 << (6 * level)) - 1) / (64 << (6 * level))
  } else {
    0
  }
}

// The same, with its padding.
pub spec fn lanes_in(granules: Int, level: Int) -> Int {
  (nodes_in(granules, level) + 63) / 64 * 64
}

pub spec fn Layout.has_node(self, level: Int, node: Int) -> Bool {
  0 <= level <= @top_level and 0 <= node < nodes_in(@granules, level)
}

pub spec fn Layout.has_upper_node(self, level: Int, node: Int) -> Bool {
  level >= 1 and @has_node(level, node)
}

// Whether it's a node or padding.
pub spec fn Layout.has_lane(self, level: Int, node: Int) -> Bool {
  0 <= level <= @top_level and 0 <= node < lanes_in(@granules, level)
}

pub spec fn Layout.has_family(self, level: Int, first: Int) -> Bool {
  @has_node(level, first) and first % fan_out == 0
}

// A node's place in the tables that have padding.
pub spec fn Layout.lane_number(self, level: Level, node: Int) -> Int { @padded_below[level] + node }

pub spec fn Layout.flag_number(self, level: Level, node: Int) -> Int {
  @lane_number(level, node) - lanes_in(@granules, 0)
}

// An upper node's place in the others.
pub spec fn Layout.upper_number(self, level: Level, node: Int) -> Int { @upper_below[level] + node }

// Where one of an upper node's lengths is in their table.
pub spec fn Layout.length_place(self, length: Length, level: Level, node: Int) -> Int {
  8 * (Int(length) * @upper_nodes + @upper_number(level, node))
}

// The node of this level that has a granule.
pub spec fn node_at(level: Int, granule: Int) -> Int {
  opaque
  if 0 <= level < max_levels { granule / (64 << (6 * level)) } else { 0 }
}

// Whether the granules `start..end` are all in the nodes `first..=last` of a level.
pub spec fn are_within(start: Int, end: Int, level: Int, first: Int, last: Int) -> Bool {
  opaque
  every granule in start..end { first <= node_at(level, granule) <= last }
}

// A node's first granule.
pub spec fn edge(level: Int, node: Int) -> Int {
  opaque
  if 0 <= level < max_levels { node * (64 << (6 * level)) } else { 0 }
}

spec fn rows_are_stacked(
  granules: Int,
  levels: Int,
  offsets: [Count; max_levels],
  end: Int,
) -> Bool {
  opaque
  (levels == 0 or offsets[0] == 0)
    and (every level in 0..max_levels {
      if level < levels {
        offsets[level] % fan_out == 0
          and offsets[level] + lanes_in(granules, level) <= end
          and (every lower in 0..level {
            offsets[lower] + lanes_in(granules, lower) <= offsets[level]
          })
      }
    })
}

spec fn nodes_are_stacked(
  granules: Int,
  levels: Int,
  offsets: [Count; max_levels],
  end: Int,
) -> Bool {
  opaque
  every level in 1..max_levels {
    if level < levels {
      offsets[level] + nodes_in(granules, level) <= end
        and (every lower in 1..level {
          offsets[lower] + nodes_in(granules, lower) <= offsets[level]
        })
    }
  }
}
