// Finds the lowest run of free granules that fits a request.

import ./bitmap
import ./words { run_starts }

// Searches the words `first..end` of the occupied bitmap for `count` free granules in a row.
pub fn scan(occupied: [u8], first: Size, end: Size, count: Size) -> Size? {
  require count >= 1

  // Where the free run that reaches the current word begins.
  var run_start = first * 64
  for index in first..end {
    word = bitmap.word(occupied, index)
    base = index * 64
    if run_start + count <= base + word.trailing_zeros() { return run_start }
    if word == 0 { continue }

    if count < 64 {
      fits = run_starts(~word, count)
      if fits != 0 { return base + fits.trailing_zeros() }
    }

    run_start = base + 64 - word.leading_zeros()
  }

  none
}
