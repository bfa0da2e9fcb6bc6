// Facts about one word, a bit at a time.

part of words

// What the operators do to each bit.
pub proof fn bitwise(a: u64, b: u64) {
  claim every bit in 0..64 { has(a | b, bit) == (has(a, bit) or has(b, bit)) } by bits
  claim every bit in 0..64 { has(a & b, bit) == (has(a, bit) and has(b, bit)) } by bits
}

pub proof fn inverted(word: u64) {
  claim every bit in 0..64 { has(~word, bit) == not has(word, bit) } by bits
}

pub proof fn flipped(word: u64, at: Bit) {
  claim every bit in 0..64 {
    has(word ^ (u64(1) << at), bit) == (has(word, bit) != (bit == at))
  } by bits
}

// What clearing a bit does, and setting it again.
pub proof fn with_bit(word: u64, at: Bit) {
  spec others = word & ~(u64(1) << at)

  claim every bit in 0..64 { has(others, bit) == (has(word, bit) and bit != at) } by bits
  claim every bit in 0..64 {
    has(others | (u64(1) << at), bit) == (has(word, bit) or bit == at)
  } by bits
}

pub proof fn uniform() {
  claim every bit in 0..64 { has(all_ones, bit) } by bits
  claim every bit in 0..64 { not has(0, bit) } by bits
}

pub proof fn lowest_bit(word: u64) {
  claim (word == 0) == (word.trailing_zeros() == 64) by bits
  claim word == 0 or has(word, word.trailing_zeros()) by bits
  claim every bit in 0..64 { bit >= word.trailing_zeros() or not has(word, bit) } by bits
}

// `ends | (0 -% ends)` has the bits from the lowest of `ends` upward.
pub proof fn kept_outside(word: u64, first: Bit, ends: u64) {
  claim every bit in 0..64 {
    has((word & ((u64(1) << first) - 1)) | (word & (ends | (0 -% ends))), bit)
      == (has(word, bit) and (bit < first or bit >= ends.trailing_zeros()))
  } by bits
}

pub proof fn highest_bit(word: u64) {
  claim (word == 0) == (word.leading_zeros() == 64) by bits
  claim word.bit_width() == 64 - word.leading_zeros() by bits
  claim word == 0 or has(word, 63 - word.leading_zeros()) by bits
  claim every bit in 0..64 { bit < 64 - word.leading_zeros() or not has(word, bit) } by bits
}

pub spec fn past_lowest_run(word: u64) -> u64 { word & ((word | (word -% 1)) +% 1) }

pub spec fn lowest_run(word: u64) -> Int { (word ^ past_lowest_run(word)).count_ones() }

pub proof fn removed_run(word: u64) {
  spec low = word.trailing_zeros()
  spec high = low + lowest_run(word)

  claim high <= 64 and not has(word, high) and (word == 0 or low < high)
  claim every bit in 0..64 {
    has(past_lowest_run(word), bit) == (has(word, bit) and bit >= high)
  }

  claim every bit in 0..64 { bit >= high or has(word, bit) == (bit >= low) }

  end = (~(word | (word -% 1))).trailing_zeros()
  prove not has(word, end) and (word == 0 or low < end) by bits
  prove every bit in 0..64 {
    has(past_lowest_run(word), bit) == (has(word, bit) and bit >= end)
  } by bits

  prove every bit in 0..64 { bit >= end or has(word, bit) == (bit >= low) } by bits
  if word != 0 {
    prove (word ^ past_lowest_run(word)) == ((all_ones <<% low) & (all_ones >> (64 - end))) by bits
    counted_run(low, end - 1)
  }

  prove high == end
}

proof fn counted_run(first: Bit, last: Bit) {
  require first <= last
  claim ((all_ones <<% first) & (all_ones >> (63 - last))).count_ones() == last + 1 - first by bits
}

// Whether the runs that have gone from `word` to leave `rest` had `longest` as their longest.
spec fn has_measured(word: u64, rest: u64, longest: Int) -> Bool {
  opaque
  0 <= longest <= 64
    and has_run_of(word, longest)
    and (every bit in 0..64 {
      if has(rest, bit) { has(word, bit) }
    })
    and (every first in 0..64 {
      every end in first..=64 {
        if has_ones(word, first, end) { end - first <= longest or has_ones(rest, first, end) }
      }
    })
}

proof fn measured_next(word: u64, rest: u64, longest: Int) {
  spec (low, length) = (rest.trailing_zeros(), lowest_run(rest))

  require has_measured(word, rest, longest)

  claim has_measured(word, past_lowest_run(rest), max(longest, length))

  removed_run(rest)
  prove has_ones(word, low, low + length)
  prove every first in 0..64 {
    every end in first..=64 {
      if has_ones(rest, first, end) {
        end - first <= length or has_ones(past_lowest_run(rest), first, end)
      }
    }
  }
}

proof fn measured_all(word: u64, longest: Int) {
  require has_measured(word, 0, longest)
  claim 0 <= longest <= 64 and has_run_of(word, longest) and has_no_run_over(word, longest)
}

// The step of a loop over the bits that are set.
pub proof fn next_bit(word: u64) {
  require word != 0
  claim word.trailing_zeros() < 64 and has(word, word.trailing_zeros()) by bits
  claim every bit in 0..64 { bit >= word.trailing_zeros() or not has(word, bit) } by bits
  claim every bit in 0..64 {
    has(word & (word - 1), bit) == (has(word, bit) and bit != word.trailing_zeros())
  } by bits
}

pub proof fn shifted_in(word: u64, at: Bit, is_set: Bool) {
  claim every bit in 0..64 {
    has(word | (u64(is_set) << at), bit) == (has(word, bit) or (is_set and bit == at))
  } by bits
}

pub proof fn first_bit(at: Bit) { claim has(u64(1) << at, at) by bits }
