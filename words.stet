// Arithmetic on one word of a bitmap. Bit 0 stands for the first of the word's 64 granules.

pub const all_ones: u64 = 0xffff_ffff_ffff_ffff

pub type Bit = Int where 0 <= it < 64

pub spec fn has(word: u64, bit: Int) -> Bool { 0 <= bit < 64 and ((word >> bit) & 1) == 1 }

// The bits from `first` upward.
pub fn bits_from(first: Bit) -> u64 {
  claim every bit in 0..64 { has(result, bit) == (bit >= first) }

  all_ones <<% first
}

// The bits up to and including `last`.
pub fn bits_through(last: Bit) -> u64 {
  claim every bit in 0..64 { has(result, bit) == (bit <= last) }

  all_ones >> (63 - last)
}

const multiples: [u64; 6] = [
  all_ones,
  0x5555_5555_5555_5555,
  0x1111_1111_1111_1111,
  0x0101_0101_0101_0101,
  0x0001_0001_0001_0001,
  0x0000_0001_0000_0001,
]

// The bits whose numbers are multiples of 2^`order`.
pub inline fn multiples_of(order: Int) -> u64 {
  require 0 <= order < 6
  claim every bit in 0..64 { has(result, bit) == (bit % (1 << order) == 0) }

  multiples[order]
}

// Whether `length` ones in a row begin at `bit`, without leaving the word.
pub spec fn has_run(word: u64, bit: Int, length: Int) -> Bool {
  every other in 0..64 { other < bit or other >= bit + length or has(word, other) }
    and bit + length <= 64
}

// Marks each bit at which a run of `length` ones begins.
pub inline fn run_starts(word: u64, length: Int) -> u64 {
  require 1 <= length <= 64
  claim every bit in 0..64 { has(result, bit) == has_run(word, bit, length) } by bits

  // Two runs of `covered` ones that touch or overlap make a longer one, so each pass can double
  // it. A fixed number of passes costs less than a branch that depends on the length.
  var starts = word
  for pass in 0..6 {
    covered = 1 << pass
    starts &= starts >> (length - covered).clamp(0, covered)
  }

  starts
}

// The length of the longest run of ones that lies within any one of the words.
pub inline fn longest_run<n>(words: [u64; n]) -> Int {
  // `starts` marks where `length` ones begin. The length doubles while it can, and then grows by
  // halves, so a run of any length takes a few passes, and each pass does all the words at once.
  var starts = words, length = 1
  if not lengthen(edit starts, 0) { return 0 }
  while length < 64 and lengthen(edit starts, length) { length *= 2 }

  var more = length / 2
  while more > 0 {
    if lengthen(edit starts, more) { length += more }
    more /= 2
  }

  length
}

// Keeps only the marks that have another `distance` bits further on, unless that would leave none.
inline fn lengthen<n>(edit starts: [u64; n], distance: Bit) -> Bool {
  var longer = starts, any_left: u64 = 0
  for i in 0..n {
    longer[i] &= starts[i] >> distance
    any_left |= longer[i]
  }

  if any_left != 0 { starts = longer }
  any_left != 0
}
