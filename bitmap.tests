const bits = 256

test "fill changes its range and nothing else" {
  start = each(0, 1, 63, 64, 65, 127)
  value = each(true, false)
  for end in start + 1..=bits {
    var map = [if value { u8(0) } else { u8(0xff) }; bits / 8]
    fill(edit map, start, end, value)
    for bit in 0..bits { expect (get(map, bit) == value) == (start <= bit < end) }
  }
}

test "next_set agrees with looking at each bit" (set: List<u8>, start: u8, last: u8) {
  var map = [u8(0); bits / 8]
  for bit in set { put(edit map, bit, true) }
  end = Int(last) + 1
  expected = set.map(bit => Int(bit)).filter(bit => start <= bit < end).min() else end
  expect next_set(map, start, end) == expected
}
