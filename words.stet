// Arithmetic on one word of a bitmap. Bit 0 stands for the first of the word's 64 granules.

part proofs/words

pub const all_ones: u64 = 0xffff_ffff_ffff_ffff

pub type Bit = Int where 0 <= it < 64

pub spec fn has(word: u64, bit: Int) -> Bool {
  opaque
  0 <= bit < 64 and ((word >> bit) & 1) == 1
}

// One of the little-endian words in some bytes, or 0 if they have no such word.
pub spec fn word_at(bytes: [u8], index: Int) -> u64 {
  opaque
  if 0 <= index and 8 * index + 8 <= bytes.size { bytes.load_le64(8 * index) } else { 0 }
}

// The bits from `first` upward.
pub fn bits_from(first: Bit) -> u64 {
  claim every bit in 0..64 { has(result, bit) == (bit >= first) }

  all_ones <<% first
}

// The bits past `first`.
pub fn bits_above(first: Bit) -> u64 {
  claim every bit in 0..64 { has(result, bit) == (bit > first) }

  ~u64(1) <<% first
}

// The bits up to and including `last`.
pub fn bits_through(last: Bit) -> u64 {
  claim every bit in 0..64 { has(result, bit) == (bit <= last) }

  all_ones >> (63 - last)
}

const multiples: [u64; 6] = [
  all_ones,
  0x5555_5555_5555_5555,
  0x1111_1111_1111_1111,
  0x0101_0101_0101_0101,
  0x0001_0001_0001_0001,
  0x0000_0001_0000_0001,
]

// The bits whose numbers are multiples of 2^`order`.
pub inline fn multiples_of(order: Int) -> u64 {
  require 0 <= order < 6
  claim every bit in 0..64 { has(result, bit) == (bit % (1 << order) == 0) }

  multiples[order]
}

// Whether none of the `length` bits from `bit` on is set. Those past the word's end count as clear.
pub spec fn has_gap(word: u64, bit: Int, length: Int) -> Bool {
  every other in 0..64 { other < bit or other >= bit + length or not has(word, other) }
}

// Marks each bit at which `length` clear bits begin, if those past the word's end count as clear.
pub inline fn gap_starts(word: u64, length: Int) -> u64 {
  require 1 <= length <= 64
  claim every bit in 0..64 { has(result, bit) == has_gap(word, bit, length) } by bits

  // Each set bit is smeared over the `length - 1` below it. Most lengths need just two passes, and
  // the others get all six, since a loop's exit would be hard to predict.
  var blocked = smear(smear(word, length, 0), length, 1)
  if length > 4 {
    for pass in 2..6 { blocked = smear(blocked, length, pass) }
  }

  ~blocked
}

// Each pass covers half of the distance that's left.
inline fn smear(word: u64, length: Int, pass: Int) -> u64 {
  require 1 <= length <= 64, 0 <= pass < 6

  word | (word >> (((length - 1) + (1 << pass)) >> (pass + 1)))
}

// Whether the bits `first..end` are all set.
pub spec fn has_ones(word: u64, first: Int, end: Int) -> Bool {
  opaque
  every bit in first..end { has(word, bit) }
}

pub spec fn has_run_of(word: u64, length: Int) -> Bool {
  opaque
  any first in 0..=64 { has_ones(word, first, first + length) }
}

// Whether no run of ones is longer than `length`.
pub spec fn has_no_run_over(word: u64, length: Int) -> Bool {
  opaque
  every first in 0..64 {
    every end in first..=64 {
      if has_ones(word, first, end) { end - first <= length }
    }
  }
}

// The length of the longest run of ones.
pub inline fn longest_run(word: u64) -> Int {
  claim 0 <= result <= 64 and has_run_of(word, result) and has_no_run_over(word, result)

  // Few words have more runs than this, and a loop's exit would be hard to predict.
  var rest = word, longest = 0
  for _ in 0..3 {
    proof measured_next(word, rest, longest)
    longest = max(longest, remove_lowest_run(edit rest))
  }

  while rest != 0 {
    invariant has_measured(word, rest, longest)

    longest = max(longest, remove_lowest_run(edit rest))
  }

  proof measured_all(word, longest)
  longest
}

// Clears the lowest run of ones, and returns its length.
pub inline fn remove_lowest_run(edit word: u64) -> Int {
  claim word == past_lowest_run(old word) and result == lowest_run(old word)

  // Adding the run's lowest bit carries through the whole run.
  before = word
  word &= (word | (word -% 1)) +% 1
  (before ^ word).count_ones()
}
