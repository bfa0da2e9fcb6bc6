// Bounds on the front's size. The lower shows that today's tables fit in it, and the upper that
// README.md's rule leaves room for it.

part of frozen_front

// How many families of 8 leaves there are.
pub spec fn leaf_families(granules: Int) -> Int { (granules + 4095) / 4096 }

// What `front_size_for` has counted before each pass, in a heap of this many families.
spec fn has_counted(families: Int, pass: Int, row: Int, branches: Int) -> Bool {
  row >= 0
    and row % 8 == 0
    and row <= 8 * families
    and branches <= (pass - 1) * (families + 7)
    and match pass {
      1 => row == 8 * families and branches == 0
      2 => families > 1 and row >= max(families, 8) and row <= families + 7 and branches >= row
      3 => 8 * row >= families and row <= families + 7 and branches >= max(families, 8) + row
      else => row <= families + 7 and branches >= least_branches(families)
    }
}

// It counts at least this many branches.
pub spec fn least_branches(families: Int) -> Int {
  if families <= 1 {
    0
  } else if families <= 8 {
    8
  } else if families <= 64 {
    families + 8
  } else {
    families + families / 8 + families / 64
  }
}

pub spec fn least_front(granules: Int, orders: Int) -> Int {
  families = leaf_families(granules)
  16 * ((granules + 63) / 64) + 96 * families + (12 + 2 * orders) * least_branches(families)
}

// The rest of this file shows that the front takes about a third of a byte for each granule at
// most.

// It counts at most this many branches.
spec fn most_branches(families: Int) -> Int {
  if families <= 1 {
    0
  } else if families <= 8 {
    8
  } else if families <= 64 {
    families + 15
  } else {
    8 * families / 7 + 56
  }
}

// Each pass counts a row an eighth as long as the last, and some padding.
spec fn has_counted_few(families: Int, pass: Int, row: Int, branches: Int) -> Bool {
  7 * branches + row <= 8 * families + 56 * (pass - 1)
    and branches <= most_branches(families)
    and (families > 64 or pass <= 2 or row <= 8)
    and (pass != 2 or branches == row)
}

// A family's share of the front is 1365 bytes. Its bitmaps take 1024, and its other tables 96.
proof fn branches_are_small(granules: Granules, orders: Int, branches: Int) {
  spec families = leaf_families(granules)

  require orders == u64(granules / 2).bit_width(), 0 <= branches <= most_branches(families)

  claim (12 + 2 * orders) * branches <= if families <= 1 { 0 } else { 245 * families - 80 }
}
