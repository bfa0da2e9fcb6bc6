// Helpers for tests, which compare all that a front says about its free runs with its bits. A wrong
// reach, summary or miss may only change an answer many calls later, or for one rare request.

import ./directory
import ./granules { occupied_word }
import ./layout { Layout, Level, fan_out, span }
import ./misses
import ./reach
import ./stale_flags { get_bit }
import ./summaries { length_of }
import ./words { all_ones }

// The granules `start..end`.
pub data Run { start: Int, end: Int }

pub fn is_free(front: [u8], layout: Layout, granule: Size) -> Bool {
  require front.size == layout.front_size

  ((occupied_word(front, layout, granule / 64) >> (granule % 64)) & 1) == 0
}

pub fn free_runs(front: [u8], layout: Layout) -> List<Run> {
  require front.size == layout.front_size

  var runs: List<Run> = [], start = 0
  for index in 0..=layout.words {
    word = occupied_word(front, layout, index)
    if word == 0 { continue }
    if word == all_ones and start == index * 64 {
      start += 64
      continue
    }

    for granule in index * 64..(index + 1) * 64 {
      if is_free(front, layout, granule) { continue }
      if start < granule { runs.push(Run { start, end: granule }) }
      start = granule + 1
    }
  }

  runs
}

// The most granules that fit at a multiple of 2^`order` in `within`, though they may go past its
// end.
pub fn longest_fit(runs: [Run], within: Run, order: Int) -> Int {
  var longest = 0
  for run in runs {
    start = max(run.start, within.start).round_up(1 << order)
    if start < within.end { longest = max(longest, run.end - start) }
  }

  longest
}

// Checks every node of the tree, and its padding. It leaves stale summaries as they are.
pub fn check_tree(front: [u8], layout: Layout) {
  require front.size == layout.front_size

  runs = free_runs(front, layout)
  for level in 0..=layout.top_level {
    nodes = layout.granules.ceil_div(span(level))
    expected = reaches(runs, level, nodes.round_up(fan_out))
    at = layout.reach_offset(level, 0)
    expect front[at..at + expected.size] == expected[..]
    if level == 0 { continue }
    for node in 0..nodes { check_upper_node(front, layout, runs, level, node) }
  }
}

fn reaches(runs: [Run], level: Level, nodes: Size) -> List<u8> {
  var found = List.filled(nodes, u8(0))
  for run in runs {
    for node in run.start / span(level)..run.end.ceil_div(span(level)) {
      from = max(run.start, node * span(level))
      has_whole_word = from.round_up(64) + 64 <= min(run.end, (node + 1) * span(level))
      found[node] = max(found[node], u8(if has_whole_word { 65 } else { min(run.end - from, 64) }))
    }
  }

  found
}

fn check_upper_node(front: [u8], layout: Layout, all_runs: [Run], level: Level, node: Size) {
  require front.size == layout.front_size

  whole = Run { start: node * span(level), end: (node + 1) * span(level) }
  runs = all_runs.filter(run => run.start < whole.end and whole.start < run.end)

  // A short fit belongs to the node where it starts, and a long one to a node that has all of it.
  inside = cut_to(runs, whole)
  for order in 1..=layout.max_order {
    short = min(longest_fit(runs, whole, order), reach.long)
    count = max(short, longest_fit(inside, whole, order))
    expect not misses.rules_out(front, layout, level, node, order, count)
  }

  if get_bit(front, layout.stale_bit(level, node)) {
    expect level == layout.top_level or get_bit(front, layout.stale_bit(level + 1, node / fan_out))
    return
  }

  var leading = 0, longest = 0, trailing = 0
  for run in cut_to(runs.filter(run => run.end - run.start >= 64), whole) {
    longest = max(longest, run.end - run.start)
    if run.start == whole.start { leading = run.end - run.start }
    if run.end == whole.end { trailing = run.end - run.start }
  }

  expect length_of(front, layout, :leading, level, node) == leading
  expect length_of(front, layout, :longest, level, node) == longest
  expect length_of(front, layout, :trailing, level, node) == trailing
}

// Checks that the directory marks just the nodes that have one of these granules.
pub fn check_directory(front: [u8], layout: Layout, starts: [Int]) {
  require front.size == layout.front_size

  for level in 1..=layout.top_level {
    var expected = List.filled(layout.granules.ceil_div(span(level)), u64(0))
    for start in starts {
      expected[start / span(level)] |= u64(1) << (start % span(level) / span(level - 1))
    }

    for node, bits in expected { expect directory.entry(front, layout, level, node) == bits }
  }
}

fn cut_to(runs: [Run], whole: Run) -> List<Run> {
  runs.map(run => Run { start: max(run.start, whole.start), end: min(run.end, whole.end) })
}
