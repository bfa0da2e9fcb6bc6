// Which regions make a heap, and how much they hold.

import ./helpers { heap_of }
import ./sample { text_at, write }

test "a region that can't hold a block is refused" {
  expect heap_of(1024, each(0, -8, Int.min_value())) fails :bad_granule
  expect heap_of(each(0, 7, 8, 16), 8) fails :too_small
  expect heap_of(1024, each(1024, Int.max_value())) fails :too_small
}

test "the smallest region that makes a heap has one granule" {
  (size, granule) = each((185, 1), (192, 16), (2000, 1000))
  expect heap_of(size, granule).capacity() == granule
  expect heap_of(size - 1, granule) fails :too_small
}

test "a large heap spends two bits on each granule, and under a third of a bit on the rest" {
  granules = 1 << 20
  granule = each(1, 8)
  bits_spent = 8 * (granules * granule - heap_of(granules * granule, granule).capacity())
  expect 2 * granules <= bits_spent < 2 * granules + granules / 3
}

fn capacity_of(size: Size, granule: Int) -> Size { heap_of(size, granule).capacity() }

// Every offset that a caller gets depends on where the front ends.
test capacity_of {
  512, 1      => 288
  513, 1      => 217
  4096, 1     => 2976
  4097, 1     => 2521
  32_768, 1   => 23_472
  32_769, 1   => 22_633
  262_144, 1  => 187_008
  262_145, 1  => 185_689
  100_000, 12 => 97_260
  1 << 20, 16 => 1_029_600
}

test "a larger region can hold less" {
  expect capacity_of(65_551, 16) == 64_416 and capacity_of(65_552, 16) == 63_968
}

// This is README.md's rule.
fn safe_size(capacity: Int, granule: Int) -> Size {
  capacity + capacity / (2 * granule) + 2 * granule + 512
}

test "each region from the rule's size up has the capacity that was wanted" {
  expect safe_size(64_416, 16) == 66_973
  for size in 66_973..75_000 { expect capacity_of(size, 16) >= 64_416 }
}

test "the rule's size is enough for any capacity and granule" (wanted: u16, extra: u8) {
  granule = each(1, 2, 3, 16, 1000, 100_000)
  expect capacity_of(safe_size(wanted, granule) + extra, granule) >= wanted
}

test "a copy of a heap has a region of its own" {
  var heap = heap_of(4096, 4)
  expect heap.allocate(4) == 352
  write(edit heap, 352, "tern")
  var copied = copy heap
  write(edit heap, 352, "skua")
  heap.free(352)
  expect text_at(copied, 352) == "tern"
  expect copied.allocate(4) == 356
  expect heap.allocate(4) == 352
}
