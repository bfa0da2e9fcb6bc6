const bits = 256

test "fill changes its range and nothing else" {
  start = each(0, 1, 63, 64, 65, 127)
  value = each(true, false)
  for end in start + 1..=bits {
    var map = [if value { u8(0) } else { u8(0xff) }; bits / 8]
    fill(edit map, start, end, value)
    for bit in 0..bits { expect (get(map, bit) == value) == (start <= bit < end) }
  }
}
