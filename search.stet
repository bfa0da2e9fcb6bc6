// Finds the lowest run of free granules that fits a request.

import ./bitmap
import ./words { multiples_of, run_starts }

// A request for `count` granules, the first of which has a number that's a multiple of 2^`order`.
pub data Request { count: Size, order: Order } where count >= 1

pub type Order = Int where 0 <= it <= 62

// The first granule from `start` on where the request could begin.
inline fn Request.aligned(self, start: Size) -> Int {
  step = 1 << @order
  (start + step - 1) & ~(step - 1)
}

// Searches the words `first..end` of the occupied bitmap.
pub fn scan(occupied: [u8], first: Size, end: Size, request: Request) -> Size? {
  // Where the free run that reaches the current word begins.
  var run_start = first * 64
  for index in first..end {
    word = bitmap.word(occupied, index)
    base = index * 64
    start = request.aligned(run_start)
    if start + request.count <= base + word.trailing_zeros() { return start }
    if word == 0 { continue }

    // A longer or more aligned request could only begin at bit 0, which has just been tried.
    if request.count < 64 and request.order < 6 {
      fits = run_starts(~word, request.count) & multiples_of(request.order)
      if fits != 0 { return base + fits.trailing_zeros() }
    }

    run_start = base + 64 - word.leading_zeros()
  }

  none
}
