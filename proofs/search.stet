// Why a search for a short run passes over no fit.

part of search

spec fn can_search(layout: Layout, front: [u8], request: Request) -> Bool {
  occupancy.leads_to_runs(layout, front) and request.order <= layout.max_order
}

// Whether `candidates` has a bit for each node of a family in which a fit begins, from the node
// `lowest` on, and none for its padding.
spec fn are_candidates(
  layout: Layout,
  maps: [u8],
  request: Request,
  level: Int,
  first: Int,
  lowest: Int,
  candidates: u64,
) -> Bool {
  opaque
  (every bit in 0..fan_out {
    if has(candidates, bit) { layout.has_node(level, first + bit) }
  })
    and (every granule: Size {
      if lowest <= node_at(level, granule) < first + fan_out
          and runs.fits(maps, request.count, request.order, granule) {
        has(candidates, node_at(level, granule) - first)
      }
    })
}

proof fn listed(
  layout: Layout,
  front: [u8],
  request: Request,
  level: Level,
  first: Count,
  lowest: Count,
  candidates: u64,
) {
  spec (maps, reaches) = (layout.bitmaps(front), layout.reaches(front))

  require occupancy.leads_to_runs(layout, front), request.count <= reach.long
  require layout.has_family(level, first), first <= lowest
  require every node in first..first + fan_out {
    has(candidates, node - first)
      == (node >= lowest and reach.reach_at(layout, reaches, level, node) >= request.count)
  }

  claim are_candidates(layout, maps, request, level, first, lowest, candidates)

  prove every bit in 0..fan_out {
    if has(candidates, bit) { layout.has_node(level, first + bit) }
  }

  prove every granule: Size {
    min(room(maps, granule), reach.long)
      <= reach.reach_at(layout, reaches, level, node_at(level, granule))
  } by {
    reach.is_below(layout, reaches, level, granule)
  }
}

proof fn took_candidate(
  layout: Layout,
  maps: [u8],
  request: Request,
  level: Level,
  first: Count,
  lowest: Count,
  candidates: u64,
) {
  spec node = first + candidates.trailing_zeros()

  require are_candidates(layout, maps, request, level, first, lowest, candidates), candidates != 0
  require request.count <= reach.long

  claim layout.has_node(level, node)
    and request.has_no_fit(maps, edge(level, lowest), edge(level, node))
  claim if request.has_no_fit(maps, edge(level, node), edge(level, node + 1)) {
    are_candidates(layout, maps, request, level, first, lowest, candidates & (candidates - 1))
  }

  claim misses.is_miss(maps, level, node, request.order, request.count)
    == request.has_no_fit(maps, edge(level, node), edge(level, node + 1))
  claim if level == 0 {
    edge(0, node) == 64 * node and edge(0, node + 1) == 64 * node + 64
  } else {
    layout.has_family(level - 1, node * fan_out)
      and edge(level - 1, node * fan_out) == edge(level, node)
      and edge(level - 1, node * fan_out + fan_out) == edge(level, node + 1)
  }

  words.next_bit(candidates)
  if level > 0 { layout.has_parents(level - 1) }
  divides_at(level, lowest)
  divides_at(level, node)
  divides_at(level, node + 1)
}

proof fn ran_out(
  layout: Layout,
  maps: [u8],
  request: Request,
  level: Level,
  first: Count,
  lowest: Count,
) {
  require are_candidates(layout, maps, request, level, first, lowest, 0), first <= lowest
  claim request.has_no_fit(maps, edge(level, lowest), edge(level, first + fan_out))

  divides_at(level, lowest)
}

// A free run has no occupied bit in its first word, and ends by the first in the next.
pub proof fn fits_in_word(maps: [u8], count: Count, index: Count) {
  spec beyond = meaning.occupied_bits(maps, index + 1).trailing_zeros()
  spec lacking = max(count - 1 - beyond, 0)

  require 1 <= count <= reach.long

  claim every granule in 64 * index..64 * index + 64 {
    if room(maps, granule) >= count {
      words.has_gap(meaning.occupied_bits(maps, index), granule % 64, count)
        and has(all_ones >> lacking, granule % 64)
    }
  } by {
    runs.measure(maps, granule)
    runs.at_word_ends(maps, index + 1)
    prove every bit in granule % 64..min(granule % 64 + count, 64) {
      not has(meaning.occupied_bits(maps, index), bit)
    } by {
      prove not meaning.is_occupied(maps, 64 * index + bit)
    }
  }
}

proof fn aligned_bits(request: Request, index: Count, aligned: u64) {
  require if request.order < 6 {
    aligned == multiples_of(request.order)
  } else {
    aligned == u64(request.allows(index * 64))
  }

  claim every bit in 0..64 { has(aligned, bit) == request.allows(index * 64 + bit) }
}
