// How the tree's levels fit together, and why no two things have the same place in the front.

part of layout

pub proof fn Layout.aligns(self, alignment: Int, start: Count) {
  require alignment.is_power_of_two()
  claim (start * @granule % alignment == 0) == (start % (1 << @order_for(alignment)) == 0)

  twos = u64(alignment).trailing_zeros()
  odd = @granule / (1 << @granule_order)
  prove alignment == 1 << twos and twos <= 62 by bits
  prove @granule == odd * (1 << @granule_order)
  odd_factor(start, odd, @order_for(alignment))
  if twos >= @granule_order {
    shift_of_sum(twos - @granule_order, @granule_order)
    scaled(start * odd, 1 << (twos - @granule_order), 1 << @granule_order)
  } else {
    shift_of_sum(@granule_order - twos, twos)
    scaled(start * odd * (1 << (@granule_order - twos)), 1, alignment)
  }
}

proof fn scaled(number: Int, divisor: Int, factor: Int) {
  require number >= 0, divisor >= 1, factor >= 1
  claim number * factor % (divisor * factor) == number % divisor * factor
}

proof fn odd_factor(number: Int, odd: Int, order: Int) {
  require number >= 0, odd % 2 == 1, 0 <= order <= 62
  decreases order
  claim (number * odd % (1 << order) == 0) == (number % (1 << order) == 0)

  if order > 0 {
    if number % 2 == 0 {
      odd_factor(number / 2, odd, order - 1)
      scaled(number / 2, 1 << (order - 1), 2)
    }
  }
}

// A level has a node for each family of the one below.
pub proof fn Layout.has_parents(self, level: Level) {
  require level < @top_level
  claim nodes_in(@granules, level + 1) == (nodes_in(@granules, level) + 63) / 64 by {
    unfold nodes_in(@granules, level)
    unfold nodes_in(@granules, level + 1)
  }
}

pub proof fn Layout.has_ancestor(self, level: Level, granule: Size) {
  require granule < 64 * @words, level <= @top_level
  claim @has_node(level, node_at(level, granule))
}

pub proof fn locate(level: Level, granule: Size) {
  spec node = node_at(level, granule)

  claim node == (granule / 64) >> (6 * level) and 0 <= node <= granule / 64

  claim level > 0 or node == granule / 64
  claim level + 1 == max_levels or node_at(level + 1, granule) == node / fan_out
}

// No other level has a lane in this one's row, of the reaches or of the stale flags.
pub proof fn Layout.places_lane(self, level: Level, node: Count) {
  spec number = @lane_number(level, node)

  require @has_lane(level, node)

  claim @reach_offset(level, node) == number
  claim number % fan_out == node % fan_out
    and number / fan_out * fan_out + fan_out <= @stale_start()
  claim level == 0 or @flag_number(level, 0) >= 0
  claim every other: Level {
    if other != level and other <= @top_level {
      @lane_number(other, lanes_in(@granules, other)) <= number - node
        or @lane_number(level, lanes_in(@granules, level)) <= @lane_number(other, 0)
    }
  }
}

// No other upper node has this one's place.
pub proof fn Layout.places_node(self, level: Level, node: Count) {
  require @has_upper_node(level, node)
  claim @upper_number(level, node) < @upper_nodes
  claim @missed_offset_of(level, node) == @missed_start() + @upper_number(level, node)
  claim every other: Level {
    if other != level and 1 <= other <= @top_level {
      @upper_number(other, nodes_in(@granules, other)) <= @upper_number(level, 0)
        or @upper_number(level, nodes_in(@granules, level)) <= @upper_number(other, 0)
    }
  }
}

pub proof fn Layout.is_counted(self, level: Level) {
  claim 0 <= nodes_in(@granules, level) <= @words <= 1 << 42
}

pub proof fn are_in_words(start: Size, end: Size, first: Count, last: Count) {
  require 64 * first <= start, end <= 64 * last + 64
  claim are_within(start, end, 0, first, last)
}

pub proof fn are_in_parents(start: Size, end: Size, level: Level, first: Count, last: Count) {
  require level >= 1, are_within(start, end, level - 1, first, last)
  claim are_within(start, end, level, first / fan_out, last / fan_out)
}

// A node's granules end where the next one's begin, and are those of a family on the level below.
pub proof fn spanned(level: Level, node: Int) {
  claim edge(level, node) == node * span(level)
    and edge(level, node + 1) == edge(level, node) + span(level)
  claim level > 0 or edge(level, node) == 64 * node
  claim level == 0
    or (edge(level - 1, node * fan_out) == edge(level, node)
      and edge(level - 1, node * fan_out + fan_out) == edge(level, node + 1))
}

pub proof fn divides_at(level: Level, node: Int) {
  claim every granule: Size {
    (node_at(level, granule) < node) == (granule < edge(level, node))
  }
}

// The top family has every granule.
pub proof fn Layout.is_under_top(self) {
  claim @has_family(@top_level, 0) and edge(@top_level, 0) == 0
  claim @granules
    <= 64 * @words
    <= edge(@top_level, nodes_in(@granules, @top_level))
    <= edge(@top_level, fan_out)
}

pub proof fn whole(count: Int, granule: Int) {
  require granule >= 1
  claim count * granule % granule == 0 and count * granule / granule == count
}

// Past granule 0, none is aligned to more than the highest order.
pub proof fn Layout.is_low_order(self, order: Order, granule: Count) {
  require 0 < granule < @granules, granule % (1 << order) == 0
  claim order <= @max_order
}

pub proof fn are_in_order(level: Level, lower: Int, higher: Int) {
  require lower <= higher
  claim edge(level, lower) <= edge(level, higher)
  claim edge(level, higher) - edge(level, lower) == (higher - lower) * span(level)
}

// What follows shows that the tables fit in the front, whatever the heap's size.

// Each level has a node for each family of the one below, and the highest has just one family.
proof fn narrows(granules: Count, level: Level) {
  claim if level + 1 < max_levels {
    nodes_in(granules, level + 1) == (nodes_in(granules, level) + 63) / 64
  } else {
    nodes_in(granules, level) <= fan_out
  }
}

// Whether the levels above the groups have few nodes, if the highest so far has `top` of them. Each
// has at most a 32nd of the one below.
spec fn has_few_upper_nodes(granules: Int, upper_nodes: Int, top: Int) -> Bool {
  groups = nodes_in(granules, 1)
  2 <= groups <= upper_nodes
    and top >= 0
    and 31 * (upper_nodes - groups) + top <= groups
    and (groups > fan_out or (upper_nodes == groups and top == groups))
}

// What `count_levels` has counted when it comes to a level.
spec fn has_counted_below(granules: Int, level: Int, padded: Int, upper_nodes: Int) -> Bool {
  nodes = nodes_in(granules, level)
  if level == 0 {
    padded == 0 and upper_nodes == 0
  } else {
    padded >= lanes_in(granules, 0)
      and padded == fan_out * (upper_nodes + nodes)
      and has_few_upper_nodes(granules, upper_nodes + nodes, nodes)
  }
}

// Whether a whole tree has no upper nodes, or few besides its groups.
spec fn are_mostly_groups(granules: Int, groups: Int, upper_nodes: Int) -> Bool {
  if granules <= group_granules {
    groups == 0 and upper_nodes == 0
  } else {
    groups == (granules + 4095) / 4096
      and groups <= upper_nodes <= if groups <= fan_out { groups } else { groups + groups / 31 }
  }
}

// The misses fit in the part of the front that grows with the highest order.
proof fn misses_fit(granules: Count, max_order: Order, groups: Int, upper_nodes: Int) {
  spec least = frozen_front.least_branches(frozen_front.leaf_families(granules))

  require are_mostly_groups(granules, groups, upper_nodes)

  claim max_order * (2 * groups + 8 * (upper_nodes - groups)) <= 2 * max_order * least
}

// A region of README.md's rule's size has room for its front and for what's wanted.
pub proof fn leaves_room(region_size: Count, granule: Granule, wanted: Size) {
  spec granules = region_size / granule
  spec usable = granules - first_usable_in(region_size, granule)

  require region_size >= wanted + wanted / (2 * granule) + 2 * granule + 512

  claim usable >= 1 and usable * granule >= wanted

  needed = max(wanted.ceil_div(granule), 1)
  prove wanted <= needed * granule <= wanted + granule

  // The other granules have half a byte for each that's needed, and 512 more.
  prove (granules - needed) * granule >= needed / 2 + 512

  // That covers a third of a byte for every granule, including themselves.
  prove front_for(granules) <= granules / 3 + 340 <= (granules - needed) * granule
}
