// Finds the lowest run of free granules that fits a request.

import ./bitmap
import ./layout { Count, Layout, Level, Order, fan_out, group_granules, group_words, span }
import ./misses
import ./summaries { family_lengths, length_of }
import ./words { all_ones, multiples_of, run_starts }

// A request for `count` granules, the first of which has a number that's a multiple of 2^`order`.
pub data Request { count: Count, order: Order } where count >= 1

// The first granule from `start` on where the request could begin.
inline fn Request.aligned(self, start: Size) -> Int {
  step = 1 << @order
  (start + step - 1) & ~(step - 1)
}

// What the last search learned: no fit for `request` starts below `group`. Nor then does one for a
// request that's at least as long and as aligned, so a fit for that in `group` is its lowest.
pub type Bookmark { request: Request, group: Count }

pub inline fn Bookmark.new(request: Request, lowest_fit: Count) -> Bookmark {
  Bookmark { request, group: lowest_fit / group_granules }
}

// Returns the lowest fit if it's known to be in the marked group. This doesn't read the tree.
pub simd fn Bookmark.find(self, front: [u8], layout: Layout, request: Request) -> Count? {
  // The tree rules out a long run faster than its bits do.
  if request.count > group_granules { return none }
  if request.count < @request.count or request.order < @request.order { return none }
  find_in_group(front, layout, request, @group)
}

// Granules from `start` on have been freed. Any fit that this made includes one of them.
pub inline fn Bookmark.note_release(edit self, start: Count) {
  @group = min(@group, max(start - @request.count + 1, 0) / group_granules)
}

// Returns the first granule of the lowest run that fits. It edits the front only to record misses.
pub inline fn find(edit front: [u8], layout: Layout, request: Request) -> Count? {
  var first: Count = 0
  while first * span(layout.top_level) < layout.granules {
    found = find_in_family(edit front, layout, request, layout.top_level, first)
    if found is not none { return found }
    first += fan_out
  }

  none
}

// Searches the family of nodes that begins with `first`, for a fit that starts in one of them.
simd fn find_in_family(
  edit front: [u8],
  layout: Layout,
  request: Request,
  level: Level,
  first: Count,
) -> Count? {
  decreases level

  var candidates = promising_nodes(front, layout, request, level, first)
  while candidates != 0 {
    node = first + candidates.trailing_zeros()
    candidates &= candidates - 1

    // A fit that's all inside a node is lower than one that crosses its end.
    if length_of(front, layout, :longest, level, node) >= request.count {
      if level == 0 {
        if find_in_group(front, layout, request, node) is some(start) { return start }
      } else if not misses.rules_out(front, layout, level, node, request.order, request.count) {
        inside = find_in_family(edit front, layout, request, level - 1, node * fan_out)
        if inside is not none { return inside }
        misses.record(edit front, layout, level, node, request.order, request.count)
      }
    }

    crossing = find_across_end(front, layout, request, level, node)
    if crossing is not none { return crossing }
  }

  none
}

// Returns a bit for each node of a family in which a fit may start. It ignores the alignment.
inline fn promising_nodes(
  front: [u8],
  layout: Layout,
  request: Request,
  level: Level,
  first: Count,
) -> u32 {
  longest = family_lengths(front, layout, :longest, level, first)
  joined = summaries.joined_lengths(front, layout, level, first)

  // A run that covers a whole node may go on through any number of others.
  needed = u32(min(request.count, span(level)))
  var bits: u32 = 0
  for i in 0..fan_out {
    bits |= if max(longest[i], joined[i]) >= needed { u32(1) << i } else { 0 }
  }

  bits
}

// Tries the free run at the end of a node, with as much of the next nodes as it covers.
inline fn find_across_end(
  front: [u8],
  layout: Layout,
  request: Request,
  level: Level,
  node: Count,
) -> Count? {
  var next = node + 1
  node_end = next * span(level)
  start = request.aligned(node_end - length_of(front, layout, :trailing, level, node))
  if start >= node_end or start + request.count > layout.granules { return none }

  while next * span(level) < start + request.count {
    needed = min(start + request.count - next * span(level), span(level))
    if length_of(front, layout, :leading, level, next) < needed { return none }
    next += 1
  }

  start
}

// Searches the bits of one group for a fit that starts in it.
inline fn find_in_group(front: [u8], layout: Layout, request: Request, group: Count) -> Count? {
  occupied = bitmap.load_words<group_words>(front, group * group_words)
  var not_full: u64 = 0
  for i in 0..group_words {
    not_full |= if occupied[i] != all_ones { u64(1) << i } else { 0 }
  }

  while not_full != 0 {
    found = find_in_word(front, layout, request, group * group_words + not_full.trailing_zeros())
    if found is not none { return found }
    not_full &= not_full - 1
  }

  none
}

// Returns the lowest fit that starts in one word, even if it ends in another.
inline fn find_in_word(front: [u8], layout: Layout, request: Request, index: Count) -> Count? {
  word = bitmap.word(front, index)
  base = index * 64
  if request.count <= 64 {
    allowed = if request.order < 6 {
      multiples_of(request.order)
    } else {
      u64(request.aligned(base) == base)
    }

    fits = run_starts(~word, request.count) & allowed
    if fits != 0 { return base + fits.trailing_zeros() }
  }

  start = request.aligned(base + 64 - word.leading_zeros())
  if start >= base + 64 { return none }
  end = start + request.count
  if end <= layout.granules and bitmap.next_set(front, base + 64, end) == end {
    start
  } else {
    none
  }
}
