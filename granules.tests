test "are_free and block_end agree with looking at each bit" (set: List<u8>, start: u8, last: u8) {
  layout = Layout(256, 1)
  var front = List.filled(layout.front_size, u8(0))
  occupy_all(edit front, layout)
  var marked = [false; 256]
  for bit in set { marked[bit] = true }

  for bit in 0..256 {
    if marked[bit] { _ = flip_start(edit front, layout, bit) }
  }

  next_start = set.map(bit => Int(bit)).filter(bit => bit > start).min() else 256
  expect block_end(front, layout, start) == next_start

  fill_words(edit front, layout, 0, 4, 0)
  for bit in set {
    word = occupied_word(front, layout, bit / 64) | (u64(1) << (bit % 64))
    set_occupied_word(edit front, layout, bit / 64, word)
  }

  (low, high) = (min(start, last), max(start, last))
  expect are_free(front, layout, low, Int(high) + 1) == not set.any(bit => low <= bit <= high)
}
