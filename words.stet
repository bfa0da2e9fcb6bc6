// Arithmetic on one word of a bitmap. Bit 0 stands for the first of the word's 64 granules.

pub const all_ones: u64 = 0xffff_ffff_ffff_ffff

pub type Bit = Int where 0 <= it < 64

pub spec fn has(word: u64, bit: Int) -> Bool {
  opaque
  0 <= bit < 64 and ((word >> bit) & 1) == 1
}

// The bits from `first` upward.
pub fn bits_from(first: Bit) -> u64 {
  claim every bit in 0..64 { has(result, bit) == (bit >= first) }

  all_ones <<% first
}

// The bits past `first`.
pub fn bits_above(first: Bit) -> u64 {
  claim every bit in 0..64 { has(result, bit) == (bit > first) }

  ~u64(1) <<% first
}

// The bits up to and including `last`.
pub fn bits_through(last: Bit) -> u64 {
  claim every bit in 0..64 { has(result, bit) == (bit <= last) }

  all_ones >> (63 - last)
}

const multiples: [u64; 6] = [
  all_ones,
  0x5555_5555_5555_5555,
  0x1111_1111_1111_1111,
  0x0101_0101_0101_0101,
  0x0001_0001_0001_0001,
  0x0000_0001_0000_0001,
]

// The bits whose numbers are multiples of 2^`order`.
pub inline fn multiples_of(order: Int) -> u64 {
  require 0 <= order < 6
  claim every bit in 0..64 { has(result, bit) == (bit % (1 << order) == 0) }

  multiples[order]
}

// Whether none of the `length` bits from `bit` on is set. Those past the word's end count as clear.
pub spec fn has_gap(word: u64, bit: Int, length: Int) -> Bool {
  every other in 0..64 { other < bit or other >= bit + length or not has(word, other) }
}

// Marks each bit at which `length` clear bits begin, if those past the word's end count as clear.
pub inline fn gap_starts(word: u64, length: Int) -> u64 {
  require 1 <= length <= 64
  claim every bit in 0..64 { has(result, bit) == has_gap(word, bit, length) } by bits

  // Each set bit is smeared over the `length - 1` below it. Most lengths need just two passes, and
  // the others get all six, since a loop's exit would be hard to predict.
  var blocked = smear(smear(word, length, 0), length, 1)
  if length > 4 {
    for pass in 2..6 { blocked = smear(blocked, length, pass) }
  }

  ~blocked
}

// Each pass covers half of the distance that's left.
inline fn smear(word: u64, length: Int, pass: Int) -> u64 {
  require 1 <= length <= 64, 0 <= pass < 6

  word | (word >> (((length - 1) + (1 << pass)) >> (pass + 1)))
}

// The length of the longest run of ones.
pub inline fn longest_run(word: u64) -> Int {
  // Few words have more runs than this, and a loop's exit would be hard to predict.
  var rest = word, longest = 0
  for _ in 0..3 { longest = max(longest, remove_lowest_run(edit rest)) }
  while rest != 0 { longest = max(longest, remove_lowest_run(edit rest)) }
  longest
}

// Clears the lowest run of ones, and returns its length.
pub inline fn remove_lowest_run(edit word: u64) -> Int {
  // Adding the run's lowest bit carries through the whole run.
  before = word
  word &= (word | (word -% 1)) +% 1
  (before ^ word).count_ones()
}

// What the operators do to each bit.
pub proof fn bitwise(a: u64, b: u64) {
  claim every bit in 0..64 { has(a | b, bit) == (has(a, bit) or has(b, bit)) } by bits
  claim every bit in 0..64 { has(a & b, bit) == (has(a, bit) and has(b, bit)) } by bits
}

pub proof fn inverted(word: u64) {
  claim every bit in 0..64 { has(~word, bit) == not has(word, bit) } by bits
}

pub proof fn flipped(word: u64, at: Bit) {
  claim every bit in 0..64 {
    has(word ^ (u64(1) << at), bit) == (has(word, bit) != (bit == at))
  } by bits
}

pub proof fn uniform() {
  claim every bit in 0..64 { has(all_ones, bit) } by bits
  claim every bit in 0..64 { not has(0, bit) } by bits
}

pub proof fn lowest_bit(word: u64) {
  claim (word == 0) == (word.trailing_zeros() == 64) by bits
  claim word == 0 or has(word, word.trailing_zeros()) by bits
  claim every bit in 0..64 { bit >= word.trailing_zeros() or not has(word, bit) } by bits
}

pub proof fn tested_bit(word: u64, at: Bit) {
  claim ((word & (u64(1) << at)) != 0) == has(word, at) by bits
}

// `ends | (0 -% ends)` has the bits from the lowest of `ends` upward.
pub proof fn kept_outside(word: u64, first: Bit, ends: u64) {
  claim every bit in 0..64 {
    has((word & ((u64(1) << first) - 1)) | (word & (ends | (0 -% ends))), bit)
      == (has(word, bit) and (bit < first or bit >= ends.trailing_zeros()))
  } by bits
}
