// Why a search for a long run passes over no fit.

part of search

// Whether no fit that's all inside a family begins below one of its nodes.
spec fn has_passed(family: Family, request: Request, node: Int) -> Bool {
  opaque
  request.has_no_fit(
    family.maps,
    family.low(),
    min(edge(family.level, node), last_start(family, request) + 1),
  )
}

spec fn last_start(family: Family, request: Request) -> Int {
  edge(family.level, family.end()) - request.count
}

// Whether the summaries show that no fit begins in a node.
spec fn is_barren(layout: Layout, table: [u8], request: Request, level: Level, node: Int) -> Bool {
  opaque
  needed = min(request.count, span(level))
  summaries.run_length_at(layout, table, :longest, level, node) < needed
    and summaries.run_length_at(layout, table, :trailing, level, node)
        + summaries.run_length_at(layout, table, :leading, level, node + 1)
      < needed
}

// Whether a search has passed over no fit that begins in a node, and ends later in its family.
spec fn finds_across(family: Family, request: Request, node: Int, found: Count?) -> Bool {
  end = edge(family.level, node + 1)
  start = max(edge(family.level, node), end - request.count + 1)
  request.finds(family.maps, start, min(end, last_start(family, request) + 1), found)
    and (found is none or (found else 0) <= last_start(family, request))
}

proof fn is_inside_top(layout: Layout, front: [u8], request: Request) {
  spec maps = layout.bitmaps(front)

  require reach.hides_no_run(layout, front)

  claim request.has_no_fit(
    maps,
    edge(layout.top_level, fan_out) - request.count + 1,
    layout.granules,
  )

  layout.is_under_top()
  prove every granule: Size {
    room(maps, granule) == 0 or granule + room(maps, granule) <= 64 * layout.words
  } by {
    reach.is_inside(layout, front, granule)
  }
}

proof fn entered(layout: Layout, front: [u8], request: Request, level: Level, first: Count) {
  spec family = family_of(layout, front, level, first)

  require reach.hides_no_run(layout, front), level >= 1, layout.has_family(level, first)
  require summaries.are_all_right(layout, family.maps, family.table)

  claim family.is_ready() and has_passed(family, request, first)

  summaries.opened(layout, front, level, first)
}

proof fn skipped(family: Family, request: Request, from: Count, to: Count) {
  require family.is_ready(), request.count > reach.long, family.first <= from <= to < family.end()
  require has_passed(family, request, from)
  require every node in from..to {
    is_barren(family.layout, family.table, request, family.level, node)
  }

  decreases to - from
  claim has_passed(family, request, to)

  if from < to {
    (low, high) = (edge(family.level, from), edge(family.level, from + 1))
    unfold is_barren(family.layout, family.table, request, family.level, from)
    prove every granule: Size {
      if low <= granule < high { room(family.maps, granule) < request.count }
    } by {
      family.meets(from, granule)
      if granule + room(family.maps, granule) > high { family.meets(from + 1, granule) }
    }

    skipped(family, request, from + 1, to)
  }
}

// A node's granules are those of its children, and no fit inside it is longer than its longest run.
proof fn reached(family: Family, request: Request, node: Count) {
  spec level = family.level
  spec (low, high) = (edge(level, node), edge(level, node + 1))
  spec is_miss = misses.is_miss(family.maps, level, node, request.order, request.count)

  require family.is_ready(),
    level >= 1,
    level <= family.layout.top_level,
    request.count > reach.long,
    family.first <= node < family.end()

  claim family.layout.has_family(level - 1, node * fan_out)
  claim edge(level - 1, node * fan_out) == low and edge(level - 1, node * fan_out + fan_out) == high
  claim is_miss == request.has_no_fit(family.maps, low, high - request.count + 1)
  claim is_miss or family.longest(node) >= request.count

  family.layout.has_parents(level - 1)
  prove every granule: Size {
    if low <= granule <= high - request.count and room(family.maps, granule) >= request.count {
      family.longest(node) >= request.count
    }
  } by {
    family.meets(node, granule)
  }
}

proof fn found_inside(family: Family, request: Request, node: Count, start: Count) {
  require family.first <= node < family.end(), has_passed(family, request, node)
  require request.finds_inside(
    family.maps,
    edge(family.level, node),
    edge(family.level, node + 1),
    start,
  )
  claim request.finds_inside(family.maps, family.low(), family.high(), start)
}

// A fit that crosses a node's end begins in its trailing run.
proof fn crosses_from(family: Family, request: Request, node: Count) {
  spec high = edge(family.level, node + 1)

  require family.is_ready(), request.count > reach.long, family.first <= node < family.end()

  claim every granule: Size {
    if edge(family.level, node) <= granule < high < granule + request.count
        and room(family.maps, granule) >= request.count {
      granule >= high - family.trailing(node)
    }
  } by {
    family.meets(node, granule)
  }
}

// It has the leading run of each later node that it reaches.
proof fn crosses_into(family: Family, request: Request, node: Count, next: Int, start: Size) {
  spec needed = min(start + request.count - next * span(family.level), span(family.level))

  require family.is_ready(), request.count > reach.long, family.first <= node < next
  require next * span(family.level) < start + request.count <= edge(family.level, family.end())

  claim next < family.end()
  claim family.leading(next) >= needed
    or request.has_no_fit(family.maps, start, edge(family.level, node + 1))

  are_in_order(family.level, node + 1, next)
  prove every granule: Size {
    if start <= granule < edge(family.level, node + 1)
        and room(family.maps, granule) >= request.count {
      family.leading(next) >= needed
    }
  } by {
    family.meets(next, granule)
  }
}

proof fn crossed(family: Family, request: Request, node: Count, found: Count?) {
  require request.count > reach.long,
    family.first <= node < family.end(),
    has_passed(family, request, node)
  require misses.is_miss(family.maps, family.level, node, request.order, request.count)
  require finds_across(family, request, node, found)
  claim if found is none {
    has_passed(family, request, node + 1)
  } else {
    request.finds_inside(family.maps, family.low(), family.high(), found)
  }

  unfold has_passed(family, request, node)
}
