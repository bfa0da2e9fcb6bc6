import sim
import tasks

// Allocates from a heap whose tree says that just `start..end` is free. The granule at `hidden` is
// occupied behind its back, as it might be after a slip in the code that keeps the tree.
fn allocate_over(start: Count, end: Count, hidden: Count, request: Request) -> Count? {
  layout = Layout(8192, 1)
  var front = List.filled(layout.front_size, u8(0)), last = LastFit()
  occupancy.begin(edit front, layout)
  occupancy.release(edit front, layout, start, end)
  _ = summaries.longest_free(edit front, layout)

  word = granules.occupied_word(front, layout, hidden / 64)
  granules.set_occupied_word(edit front, layout, hidden / 64, word | (u64(1) << (hidden % 64)))
  allocate(edit front, layout, edit last, request)
}

test "a tree that overstates a run causes a panic, and not an overlap" {
  // The run crosses a word, crosses a group, or is long.
  (start, end) = each((120, 136), (4088, 4104), (1000, 1300))
  request = Request { count: end - start, order: 0 }
  expect allocate_over(start, end, 0, request) == start

  sim.allow_panics(1)
  hidden = min(end - 1, start + 150)
  expect tasks.isolated(() => allocate_over(start, end, hidden, request)) fails tasks.StopReport {
    ..,
  }
}
