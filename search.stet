// Finds the lowest run of free granules that fits a request.

part proofs/search, proofs/long_search

import ./granules { occupied_word }
import ./layout {
  Count, Layout, Level, Order, are_in_order, divides_at, edge, fan_out, group_granules, node_at,
  span, spanned,
}
import ./long_runs { LongRuns }
import ./meaning
import ./misses
import ./occupancy { tables_track_bitmaps }
import ./reach
import ./runs { fits, is_aligned, room }
import ./summaries { Family, family_of, length_of, lengths }
import ./words { all_ones, bits_from, gap_starts, has, multiples_of }

// A request for `count` granules, the first of which has a number that's a multiple of 2^`order`.
pub data Request { count: Count, order: Order } where count >= 1

// Whether the request could begin at this granule.
pub spec fn Request.allows(self, start: Int) -> Bool { is_aligned(@order, start) }

// Whether no fit begins at any of the granules `start..end`.
pub spec fn Request.has_no_fit(self, maps: [u8], start: Int, end: Int) -> Bool {
  runs.has_no_fit(maps, @count, @order, start, end)
}

// Whether a search of the granules `start..end` has passed over no fit.
pub spec fn Request.finds(self, maps: [u8], start: Int, end: Int, found: Count?) -> Bool {
  match found {
    some(granule) => @allows(granule) and @has_no_fit(maps, start, granule)
    none => @has_no_fit(maps, start, end)
  }
}

// The same, for a search that leaves out any fit that goes past `end`.
spec fn Request.finds_inside(self, maps: [u8], start: Int, end: Int, found: Count?) -> Bool {
  @finds(maps, start, end - @count + 1, found) and (found is none or (found else 0) + @count <= end)
}

// The first granule from `start` on where the request could begin.
inline fn Request.aligned(self, start: Size) -> Int {
  claim @allows(result) and (result == start) == @allows(start)
  claim result >= start and (every granule in start..result { not @allows(granule) })

  step = 1 << @order
  proof runs.rounded_up(@order, start)
  (start + step - 1) & ~(step - 1)
}

// The word in which a request last fitted. Until something is freed, no request that's as long and
// as aligned can fit below it. There's no such word while `word` is 0.
pub type LastFit { pub readonly request: Request, pub readonly word: Count }

pub fn LastFit.new() -> LastFit { LastFit { request: Request { count: 1, order: 0 }, word: 0 } }

// Whether the request still has no fit below the word.
pub spec fn LastFit.hides_no_fit(self, layout: Layout, maps: [u8]) -> Bool {
  @word < layout.words and @request.has_no_fit(maps, 0, 64 * @word)
}

pub inline fn LastFit.forget(edit self) { @word = 0 }

// Does what `find` does. A series of aligned requests goes on from word to word, and doesn't pass
// again over all of the gaps that it has left.
pub inline fn LastFit.find(
  edit self,
  edit front: [u8],
  layout: Layout,
  request: Request,
) -> Count? {
  proved require tables_track_bitmaps(layout, front), request.order <= layout.max_order
  proved require @hides_no_fit(layout, layout.bitmaps(front))
  claim if result is some(start) {
    @word == start / 64 and @request == request
  } else {
    identical(self, old self)
  }

  claim tables_track_bitmaps(layout, front)
    and layout.wrote_only([:stale_flags, :summaries, :misses], old front, front)
  claim request.finds(layout.bitmaps(front), 0, layout.granules, result)

  may_resume =
    @word > 0 and @request.count <= request.count <= reach.long and @request.order <= request.order
  proof if may_resume { runs.aligned_less(@request.order, request.order) }
  nearby = if may_resume { find_in_words(front, layout, request, @word) } else { none }
  start = try (nearby else find(edit front, layout, request))
  (@request, @word) = (request, start / 64)
  start
}

// Returns the first granule of the lowest run that fits. It edits the front only to record misses
// and to bring the summaries up to date.
inline fn find(edit front: [u8], layout: Layout, request: Request) -> Count? {
  proved require tables_track_bitmaps(layout, front), request.order <= layout.max_order
  claim tables_track_bitmaps(layout, front)
    and layout.wrote_only([:stale_flags, :summaries, :misses], old front, front)
  claim request.finds(layout.bitmaps(front), 0, layout.granules, result)

  proof layout.is_under_top()
  if request.count > reach.long {
    summaries.catch_up(edit front, layout)
    proof is_inside_top(layout, front, request)
    return find_long(edit front, layout, request, layout.top_level, 0)
  }

  find_short(edit front, layout, request, layout.top_level, 0)
}

// Searches the family that begins with `first`, for a short fit that starts in one of its nodes.
// The three lowest levels are written out, so that a heap of up to 2^24 granules makes no calls.
inline fn find_short(
  edit front: [u8],
  layout: Layout,
  request: Request,
  level: Level,
  first: Count,
) -> Count? {
  require request.count <= reach.long
  proved require can_search(layout, front, request), layout.has_family(level, first)
  claim layout.wrote_only([:misses], old front, front) and misses.hide_no_fit(layout, front)
  claim request.finds(
    layout.bitmaps(front),
    edge(level, first),
    edge(level, first + fan_out),
    result,
  )

  match level {
    0 => find_in_words(front, layout, request, first)
    1 => find_in_groups(edit front, layout, request, first)
    2 => find_in_nodes(
      edit front,
      layout,
      request,
      2,
      first,
      (edit inner, shape, wanted, lower, below) => {
        if lower == 1 { find_in_groups(edit inner, shape, wanted, below) } else { never }
      },
    )
    else => find_high(edit front, layout, request, level, first)
  }
}

simd fn find_high(
  edit front: [u8],
  layout: Layout,
  request: Request,
  level: Level,
  first: Count,
) -> Count? {
  require request.count <= reach.long, level >= 1
  decreases level
  proved require can_search(layout, front, request), layout.has_family(level, first)
  claim layout.wrote_only([:misses], old front, front) and misses.hide_no_fit(layout, front)
  claim request.finds(
    layout.bitmaps(front),
    edge(level, first),
    edge(level, first + fan_out),
    result,
  )

  find_in_nodes(
    edit front,
    layout,
    request,
    level,
    first,
    (edit inner, shape, wanted, lower, below) => find_short(
      edit inner,
      shape,
      wanted,
      lower,
      below,
    ),
  )
}

inline fn find_in_groups(
  edit front: [u8],
  layout: Layout,
  request: Request,
  first: Count,
) -> Count? {
  require request.count <= reach.long
  proved require can_search(layout, front, request), layout.has_family(1, first)
  claim layout.wrote_only([:misses], old front, front) and misses.hide_no_fit(layout, front)
  claim request.finds(layout.bitmaps(front), edge(1, first), edge(1, first + fan_out), result)

  find_in_nodes(
    edit front,
    layout,
    request,
    1,
    first,
    (edit inner, shape, wanted, lower, below) => {
      if lower == 0 { find_in_words(inner, shape, wanted, below) } else { never }
    },
  )
}

// Tries each upper node of a family that may have a fit. `find_below` is given the level below
// and the node's first child. It captures nothing, since a proof would know nothing of that.
inline fn find_in_nodes(
  edit front: [u8],
  layout: Layout,
  request: Request,
  level: Level,
  first: Count,
  find_below: fn(edit [u8], Layout, Request, Level, Count) -> Count?,
) -> Count? {
  require level >= 1, request.count <= reach.long
  spec maps = layout.bitmaps(old front)
  proved require can_search(layout, front, request), layout.has_family(level, first)
  claim layout.wrote_only([:misses], old front, front) and misses.hide_no_fit(layout, front)
  claim request.finds(
    layout.bitmaps(front),
    edge(level, first),
    edge(level, first + fan_out),
    result,
  )

  var candidates = reach.at_least(front, layout, level, first, request.count)
  proof listed(layout, front, request, level, first, first, candidates)
  while candidates != 0 {
    invariant layout.wrote_only([:misses], old front, front) and misses.hide_no_fit(layout, front)

    // Every fit in the family begins in a node that's still to be tried.
    invariant are_candidates(layout, maps, request, level, first, first, candidates)

    node = first + candidates.trailing_zeros()
    proof {
      took_candidate(layout, maps, request, level, first, first, candidates)
      misses.ruled_out(layout, front, level, node, request.order, request.count)
    }

    candidates &= candidates - 1
    if misses.rules_out(front, layout, level, node, request.order, request.count) { continue }
    if find_below(edit front, layout, request, level - 1, node * fan_out) is some(start) {
      return start
    }

    misses.record(edit front, layout, level, node, request.order, request.count)
  }

  proof ran_out(layout, maps, request, level, first, first)
  none
}

// Tries the words from `lowest` to the end of its group.
inline fn find_in_words(front: [u8], layout: Layout, request: Request, lowest: Count) -> Count? {
  spec maps = layout.bitmaps(front)
  proved require can_search(layout, front, request),
    lowest < layout.words,
    request.count <= reach.long
  claim request.finds(maps, edge(0, lowest), edge(0, lowest / fan_out * fan_out + fan_out), result)

  first = lowest & ~(fan_out - 1)
  var candidates =
    reach.at_least(front, layout, 0, first, request.count) & bits_from(lowest % fan_out)
  proof {
    words.bitwise(
      reach.at_least(front, layout, 0, first, request.count),
      bits_from(lowest % fan_out),
    )
    listed(layout, front, request, 0, first, lowest, candidates)
  }

  while candidates != 0 {
    // Every fit from `lowest` on begins in a word that's still to be tried.
    invariant are_candidates(layout, maps, request, 0, first, lowest, candidates)

    index = first + candidates.trailing_zeros()
    proof took_candidate(layout, maps, request, 0, first, lowest, candidates)
    candidates &= candidates - 1
    if find_in_word(front, layout, request, index) is some(start) { return start }
  }

  proof ran_out(layout, maps, request, 0, first, lowest)
  none
}

// Returns the lowest short fit that starts in one word, even if it ends in the next.
inline fn find_in_word(front: [u8], layout: Layout, request: Request, index: Count) -> Count? {
  require request.count <= reach.long
  proved require front.size == layout.front_size, index < layout.words
  claim request.finds(layout.bitmaps(front), 64 * index, 64 * index + 64, result)

  base = index * 64
  aligned = if request.order < 6 {
    multiples_of(request.order)
  } else {
    u64(request.aligned(base) == base)
  }

  beyond = occupied_word(front, layout, index + 1).trailing_zeros()
  with_room = all_ones >> max(request.count - 1 - beyond, 0)
  fits = gap_starts(occupied_word(front, layout, index), request.count) & aligned & with_room
  proof {
    starts = gap_starts(occupied_word(front, layout, index), request.count)
    words.bitwise(starts, aligned)
    words.bitwise(starts & aligned, with_room)
    words.lowest_bit(fits)
    aligned_bits(request, index, aligned)
    fits_in_word(layout.bitmaps(front), request.count, index)
  }

  if fits != 0 { base + fits.trailing_zeros() } else { none }
}

// Searches the family that begins with `first`, for a long fit that's all inside it.
simd fn find_long(
  edit front: [u8],
  layout: Layout,
  request: Request,
  level: Level,
  first: Count,
) -> Count? {
  spec maps = layout.bitmaps(old front)
  decreases level
  proved require can_search(layout, front, request), layout.has_family(level, first)
  proved require request.count > reach.long,
    summaries.are_all_right(layout, maps, layout.lengths(front))
  claim layout.wrote_only([:misses], old front, front) and misses.hide_no_fit(layout, front)
  claim request.finds_inside(maps, edge(level, first), edge(level, first + fan_out), result)

  if level == 0 {
    return find_in_group(front, layout, request, first / fan_out)
  }

  spec family = family_of(layout, front, level, first)
  proof entered(layout, front, request, level, first)
  end = first + layout.family_size(level, first)
  var node = first
  while node < end {
    invariant layout.wrote_only([:misses], old front, front) and misses.hide_no_fit(layout, front)
    invariant first <= node <= end and has_passed(family, request, node)

    spec from = node
    node = next_promising(front, layout, request, level, node, end)
    proof {
      skipped(family, request, from, node)
      reached(family, request, node)
      misses.ruled_out(layout, front, level, node, request.order, request.count)
    }

    // A fit that's all inside a node is lower than one that crosses its end.
    if length_of(front, layout, :longest, level, node) >= request.count
        and not misses.rules_out(front, layout, level, node, request.order, request.count) {
      inside = find_long(edit front, layout, request, level - 1, node * fan_out)
      proof if inside is some(start) { found_inside(family, request, node, start) }
      if inside is not none { return inside }
      misses.record(edit front, layout, level, node, request.order, request.count)
    }

    crossing = find_across_end(front, layout, request, level, node, end)
    proof crossed(family, request, node, crossing)
    if crossing is not none { return crossing }
    node += 1
  }

  none
}

// The first of the nodes `first..end` in which a fit may start, or else the last of them. It
// ignores the alignment.
inline fn next_promising(
  front: [u8],
  layout: Layout,
  request: Request,
  level: Level,
  first: Count,
  end: Count,
) -> Count {
  require first < end <= first + fan_out
  spec table = layout.lengths(front)
  proved require front.size == layout.front_size, layout.has_upper_node(level, end - 1)
  claim first <= result < end
  claim every node in first..result { is_barren(layout, table, request, level, node) }

  longest = lengths(front, layout, :longest, level, first, end - 1)
  trailing = lengths(front, layout, :trailing, level, first, end - 1)
  next_leading = lengths(front, layout, :leading, level, first + 1, end)

  // A run that covers a whole node may go on through any number of others.
  needed = u64(min(request.count, span(level)))
  var promising = u64(1) << (end - 1 - first)
  for i in 0..end - 1 - first {
    invariant has(promising, end - 1 - first)
    invariant every node in first..first + i {
      has(promising, node - first) or is_barren(layout, table, request, level, node)
    }

    joined = trailing.load_le64(8 * i).saturating_add(next_leading.load_le64(8 * i))
    is_promising = max(longest.load_le64(8 * i), joined) >= needed
    proof words.shifted_in(promising, i, is_promising)
    promising |= u64(is_promising) << i
  }

  proof words.lowest_bit(promising)
  first + promising.trailing_zeros()
}

// Tries the free run at the end of a node, with as much of the nodes up to `end` as it covers.
inline fn find_across_end(
  front: [u8],
  layout: Layout,
  request: Request,
  level: Level,
  node: Count,
  end: Count,
) -> Count? {
  spec family = family_of(layout, front, level, node / fan_out * fan_out)
  proved require front.size == layout.front_size,
    family.is_ready(),
    level >= 1,
    node < end,
    end == family.end()
  proved require request.count > reach.long
  claim finds_across(family, request, node, result)

  var next = node + 1
  node_end = next * span(level)
  proof {
    spanned(level, next)
    spanned(level, end)
    crosses_from(family, request, node)
  }

  start = request.aligned(node_end - length_of(front, layout, :trailing, level, node))
  if start >= node_end or start + request.count > end * span(level) { return none }

  while next * span(level) < start + request.count {
    needed = min(start + request.count - next * span(level), span(level))
    proof crosses_into(family, request, node, next, start)
    if length_of(front, layout, :leading, level, next) < needed { return none }
    next += 1
  }

  start
}

inline fn find_in_group(front: [u8], layout: Layout, request: Request, group: Count) -> Count? {
  spec maps = layout.bitmaps(front)
  spec low = group * group_granules
  proved require reach.hides_no_run(layout, front), layout.has_family(0, group * fan_out)
  proved require request.count > reach.long
  claim request.finds_inside(maps, low, low + group_granules, result)

  var runs = LongRuns(front, layout, group)
  while runs.next(front, layout) is some((run_start, run_end)) {
    invariant runs.are_of(layout, maps, group) and runs.low() == low
    invariant every granule in low..low + group_granules - request.count + 1 {
      if fits(maps, request.count, request.order, granule) { runs.has_left(granule) }
    }

    start = request.aligned(run_start)
    if start + request.count <= run_end { return start }
  }

  none
}
