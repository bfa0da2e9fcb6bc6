test run_starts {
  0b0111_0110, 1 => 0b0111_0110
  0b0111_0110, 2 => 0b0011_0010
  0b0111_0110, 3 => 0b0001_0000
  0b0111_0110, 4 => 0
  all_ones, 63   => 0b11
  all_ones, 64   => 1
}
