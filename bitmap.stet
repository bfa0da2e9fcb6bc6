// A bitmap is a slice of bytes that's read and written as little-endian words of 64 bits.

import ./words { bits_from, bits_through, has }

pub spec fn word_at(map: [u8], index: Int) -> u64 {
  opaque
  if 0 <= index and 8 * index + 8 <= map.size { map.load_le64(8 * index) } else { 0 }
}

pub spec fn is_set(map: [u8], bit: Int) -> Bool { has(word_at(map, bit / 64), bit % 64) }

pub inline fn word(map: [u8], index: Size) -> u64 { map.load_le64(index * 8) }

pub inline fn get(map: [u8], bit: Size) -> Bool {
  claim result == is_set(map, bit)

  ((word(map, bit / 64) >> (bit % 64)) & 1) == 1
}

pub inline fn put(edit map: [u8], bit: Size, value: Bool) {
  put_masked(edit map, bit / 64, u64(1) << (bit % 64), value)
}

// Gives the bits `start..end` one value.
pub inline fn fill(edit map: [u8], start: Size, end: Size, value: Bool) {
  require start < end
  claim every bit: Size {
    is_set(map, bit) == if start <= bit < end { value } else { is_set(old map, bit) }
  }

  claim every at in 0..map.size {
    start / 64 <= at / 8 <= (end - 1) / 64 or map[at] == (old map)[at]
  }

  first = start / 64
  last = (end - 1) / 64
  head = bits_from(start % 64)
  tail = bits_through((end - 1) % 64)
  proof words.bitwise(head, tail)
  if first == last {
    put_masked(edit map, first, head & tail, value)
  } else {
    put_masked(edit map, first, head, value)
    fill_words(edit map, first + 1, last, value)
    put_masked(edit map, last, tail, value)
  }
}

inline fn fill_words(edit map: [u8], first: Size, end: Size, value: Bool) {
  claim every bit: Size {
    is_set(map, bit) == if first <= bit / 64 < end { value } else { is_set(old map, bit) }
  }

  claim every at in 0..map.size { first <= at / 8 < end or map[at] == (old map)[at] }

  map[first * 8..end * 8].fill(if value { 0xff } else { 0 })
  proof words.uniform()
}

inline fn put_masked(edit map: [u8], index: Size, mask: u64, value: Bool) {
  claim every bit: Size {
    is_set(map, bit)
      == if bit / 64 == index and has(mask, bit % 64) { value } else { is_set(old map, bit) }
  }

  claim every at in 0..map.size { at / 8 == index or map[at] == (old map)[at] }

  before = word(map, index)
  map.store_le64(index * 8, if value { before | mask } else { before & ~mask })
  proof {
    words.inverted(mask)
    words.bitwise(before, mask)
  }
}
