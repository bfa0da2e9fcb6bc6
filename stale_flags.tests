const bits = 256

test "set_bits sets its range and nothing else" {
  start = each(0, 1, 63, 64, 65, 127)
  for end in start + 1..=bits {
    var bytes = [u8(0); bits / 8]
    set_bits(edit bytes, start, end)
    for bit in 0..bits { expect get_bit(bytes, bit) == (start <= bit < end) }
  }
}
