import random
import ./audit { is_free }
import ./occupancy

// A front in which every granule is occupied.
fn full_front(layout: Layout) -> List<u8> {
  var front = List.filled(layout.front_size, u8(0))
  occupancy.begin(edit front, layout)
  front
}

// Checks the tree as it is, and again once no summary is stale.
fn check_tree(edit front: [u8], layout: Layout) {
  require front.size == layout.front_size

  audit.check_tree(front, layout)
  catch_up(edit front, layout)
  audit.check_tree(front, layout)
  if layout.top_level > 0 {
    expect front.load_le64(layout.stale_bit(layout.top_level, 0) / 8) == 0
  }
}

// Frees or occupies up to `limit` granules from `start`, as far as they're all the other way.
fn flip(edit front: [u8], layout: Layout, start: Count, limit: Int) {
  require front.size == layout.front_size

  was_free = is_free(front, layout, start)
  var end = start + 1
  while end < min(start + limit, layout.granules) and is_free(front, layout, end) == was_free {
    end += 1
  }

  if was_free {
    occupancy.occupy_within(edit front, layout, start, end)
  } else {
    occupancy.release(edit front, layout, start, end)
  }
}

test "each node's reach and summary are what counting its bits gives" (seed: u32) {
  var rng = random.new(seed)
  layout = Layout([100, 512, 1000, 4096, 4608, 9000, 16_384][rng.below(7)], 1)
  var front = full_front(layout)

  // Half of the changes are close to the edge of a group.
  for _ in 0..20 {
    for _ in 0..=rng.below(6) {
      near = rng.below(layout.granules).round_down([1, 64, 4096, 4096][rng.below(4)])
      start =
        (near + rng.between(-1, 1) * rng.below(1 << rng.below(8))).clamp(0, layout.granules - 1)
      flip(edit front, layout, start, 1 + rng.below(1 << rng.below(15)))
    }

    check_tree(edit front, layout)
  }
}

test "a run is summarized across the nodes of a higher level, as it turns long and then short" {
  edge = span(2)
  layout = Layout(edge + 9000, 1)
  var front = full_front(layout)
  for (start, limit) in [
    (edge - 60, 63),
    (edge + 3, 1),
    (edge - 60, 1),
    (5000, edge),
    (edge + 4, 9000),
  ] {
    flip(edit front, layout, start, limit)
    check_tree(edit front, layout)
  }
}

test "the longest run is the longer of one inside a word and one at the group's end" {
  inside = each(60..=62)
  at_end = each(60..=66)
  layout = Layout(8192, 1)
  var front = full_front(layout)
  occupancy.release(edit front, layout, 65, 65 + inside)
  occupancy.release(edit front, layout, 4096 - at_end, 4096)
  expect longest_free(edit front, layout) == max(inside, at_end)
  check_tree(edit front, layout)
}
