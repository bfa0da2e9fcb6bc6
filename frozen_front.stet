// The front's size. This is part of the saved form, and mustn't change: a heap's capacity, all of
// its offsets and which saved forms open depend on it.
//
// It's what the package's first tables took. Those no longer exist, so the leaves and branches
// that are counted here have nothing to do with the tree in layout.stet, and share no constant with
// it.

part proofs/frozen_front

// The first tree had a leaf for each 512 granules, and a branch for each 8 leaves or branches.
// Each of its rows was padded to a multiple of 8.
const leaf_granules = 512
const branching = 8

// No more rows of branches than this are counted, however large the heap.
const max_rows = 7

// Each leaf and branch had a summary, and each branch had a miss for each order of alignment.
const summary_bytes = 12
const miss_bytes = 2

pub type Granules = Int where 0 <= it <= 1 << 48

// The bytes that are set aside for the front.
pub fn front_size_for(granules: Granules) -> Int {
  claim never panics
  claim least_front(granules, u64(granules / 2).bit_width()) <= result <= 1 << 48
  claim granules == 0 or result >= 168
  claim result <= granules / 3 + 340

  leaves = granules.ceil_div(leaf_granules)
  var row = leaves.round_up(branching), branches = 0
  for pass in 1..=max_rows {
    invariant has_counted(leaf_families(granules), pass, row, branches)
    invariant has_counted_few(leaf_families(granules), pass, row, branches)

    if row <= branching { break }
    row = (row / branching).round_up(branching)
    branches += row
  }

  orders = u64(granules / 2).bit_width()
  prove least_branches(leaf_families(granules)) <= branches <= 1 << 38
  proof branches_are_small(granules, orders, branches)

  // The occupied bits were padded to whole leaves, and the start bits to whole words.
  bitmaps = leaves * leaf_granules / 8 + 8 * granules.ceil_div(64)
  bitmaps
    + summary_bytes * leaves.round_up(branching)
    + (summary_bytes + miss_bytes * orders) * branches
}

// The front's size depends on nothing but the number of granules.
pub spec fn front_for(granules: Int) -> Int {
  opaque
  if 0 <= granules <= 1 << 48 { front_size_for(granules) } else { 0 }
}
