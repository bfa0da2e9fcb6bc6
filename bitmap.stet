// A bitmap is a slice of bytes that's read and written as little-endian words of 64 bits.

import ./words { bits_from, bits_through }

pub inline fn word(map: [u8], index: Size) -> u64 { map.load_le64(index * 8) }

pub inline fn get(map: [u8], bit: Size) -> Bool { ((word(map, bit / 64) >> (bit % 64)) & 1) == 1 }

pub inline fn put(edit map: [u8], bit: Size, value: Bool) {
  put_masked(edit map, bit / 64, u64(1) << (bit % 64), value)
}

// Gives the bits `start..end` one value.
pub inline fn fill(edit map: [u8], start: Size, end: Size, value: Bool) {
  require start < end
  claim every at in 0..map.size { at >= start / 64 * 8 or map[at] == (old map)[at] }

  first = start / 64
  last = (end - 1) / 64
  head = bits_from(start % 64)
  tail = bits_through((end - 1) % 64)
  if first == last {
    put_masked(edit map, first, head & tail, value)
  } else {
    put_masked(edit map, first, head, value)
    map[(first + 1) * 8..last * 8].fill(if value { 0xff } else { 0 })
    put_masked(edit map, last, tail, value)
  }
}

inline fn put_masked(edit map: [u8], index: Size, mask: u64, value: Bool) {
  before = word(map, index)
  map.store_le64(index * 8, if value { before | mask } else { before & ~mask })
}
