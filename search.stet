// Finds the lowest run of free granules that fits a request.

import ./bitmap
import ./layout { Layout, fan_out, group_words, span }
import ./summaries
import ./words { multiples_of, run_starts }

// A request for `count` granules, the first of which has a number that's a multiple of 2^`order`.
pub data Request { count: Size, order: Order } where count >= 1

pub type Order = Int where 0 <= it <= 62

// The first granule from `start` on where the request could begin.
inline fn Request.aligned(self, start: Size) -> Int {
  step = 1 << @order
  (start + step - 1) & ~(step - 1)
}

// Returns the first granule of the lowest run that fits. It goes through the tree from left to
// right, and only enters a node that has a run that's long enough.
pub fn find(front: [u8], layout: Layout, request: Request) -> Size? {
  var level = layout.root_level, node: Size = 0

  // Where the free run that reaches the current node begins.
  var run_start: Size = 0
  while node < layout.rows[level].nodes {
    summary = summaries.load(front, layout, level, node)
    base = node * span(level)
    start = request.aligned(run_start)
    if start + request.count <= base + summary.leading { return start }

    if summary.leading < span(level) {
      if summary.longest >= request.count {
        if level > 0 {
          level -= 1
          node *= fan_out
          continue
        }

        if scan_group(front[..layout.bitmap_size], node, request) is some(found) { return found }
      }

      run_start = base + span(level) - summary.trailing
    }

    // After a node's last child comes that node's next sibling. Only an alignment can lead here,
    // since otherwise a run that's long enough always fits.
    node += 1
    while node % fan_out == 0 {
      level += 1
      node /= fan_out
    }
  }

  none
}

// Searches one group's words of the occupied bitmap.
inline fn scan_group(occupied: [u8], group: Size, request: Request) -> Size? {
  first = group * group_words
  var run_start = first * 64
  for index in first..min(first + group_words, occupied.size / 8) {
    word = bitmap.word(occupied, index)
    base = index * 64
    start = request.aligned(run_start)
    if start + request.count <= base + word.trailing_zeros() { return start }
    if word == 0 { continue }

    // A longer or more aligned request could only begin at bit 0, which has just been tried.
    if request.count < 64 and request.order < 6 {
      fits = run_starts(~word, request.count) & multiples_of(request.order)
      if fits != 0 { return base + fits.trailing_zeros() }
    }

    run_start = base + 64 - word.leading_zeros()
  }

  none
}
