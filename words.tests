fn starts_in(free: u64, length: Int) -> u64 { gap_starts(~free, length) }

test starts_in {
  0b0111_0110, 1    => 0b0111_0110
  0b0111_0110, 2    => 0b0011_0010
  0b0111_0110, 3    => 0b0001_0000
  0b0111_0110, 4    => 0
  all_ones >> 1, 62 => 0b11
  all_ones >> 1, 63 => 1
  all_ones >> 1, 64 => 0
  bits_from(62), 64 => bits_from(62)
}

fn longest_run_by_bits(word: u64) -> Int {
  var longest = 0, run = 0
  for bit in 0..64 {
    run = if ((word >> bit) & 1) == 1 { run + 1 } else { 0 }
    longest = max(longest, run)
  }

  longest
}

test "longest_run measures a run of every length, wherever it is" {
  for first in 0..64 {
    for last in first..64 {
      expect longest_run(bits_from(first) & bits_through(last)) == last - first + 1
    }
  }
}

test "longest_run agrees with counting bit by bit" (word: u64) {
  expect longest_run(word) == longest_run_by_bits(word)
}
