// A bitboard, with one bit for each cell of a board that is w cells wide and h high.
//
// The cell at (x, y) is bit w * y + x. The size is known when the program is built, so the loops
// over words are unrolled, and a 9 by 9 board lives in two registers.

pub data Bits<w, h> { words: [u64; (w * h + 63) / 64] }

inline fn Bits.from_words(word_at: fn(Int) -> u64) -> Bits<w, h> {
  var words = [u64(0); (w * h + 63) / 64]
  for i in 0..words.size { words[i] = word_at(i) }
  Bits { words }
}

pub inline fn Bits.empty() -> Bits<w, h> { Bits<w, h>.from_words(_ => 0) }

pub inline fn Bits.single(bit: Int) -> Bits<w, h> {
  require 0 <= bit < w * h

  Bits<w, h>.from_words(i => u64(Int(i == bit >> 6)) << (bit & 63))
}

pub inline fn Bits.has(self, bit: Int) -> Bool {
  require 0 <= bit < w * h

  (@words[bit >> 6] >> (bit & 63)) & 1 == 1
}

pub inline fn Bits.add(edit self, bit: Int) {
  require 0 <= bit < w * h

  @words[bit >> 6] |= u64(1) << (bit & 63)
}

// This has no branch, for a condition that's hard to predict.
pub inline fn Bits.add_if(edit self, bit: Int, condition: Bool) {
  require 0 <= bit < w * h

  @words[bit >> 6] |= u64(Int(condition)) << (bit & 63)
}

pub inline fn Bits.remove(edit self, bit: Int) {
  require 0 <= bit < w * h

  @words[bit >> 6] &= ~(u64(1) << (bit & 63))
}

pub inline fn Bits.union(self, other: Bits<w, h>) -> Bits<w, h> {
  Bits<w, h>.from_words(i => @words[i] | other.words[i])
}

pub inline fn Bits.within(self, other: Bits<w, h>) -> Bits<w, h> {
  Bits<w, h>.from_words(i => @words[i] & other.words[i])
}

pub inline fn Bits.without(self, other: Bits<w, h>) -> Bits<w, h> {
  Bits<w, h>.from_words(i => @words[i] & ~other.words[i])
}

// These bits or none, with no branch.
pub inline fn Bits.only_if(self, condition: Bool) -> Bits<w, h> {
  mask = u64.wrap(-Int(condition))
  Bits<w, h>.from_words(i => @words[i] & mask)
}

pub inline fn Bits.is_empty(self) -> Bool {
  var all: u64 = 0
  for i in 0..@words.size { all |= @words[i] }
  all == 0
}

pub inline fn Bits.meets(self, other: Bits<w, h>) -> Bool { not @within(other).is_empty() }

pub inline fn Bits.count(self) -> Int { @words.sum(word => word.count_ones()) }

// Visits the bits that are set, from the lowest.
pub inline fn Bits.each(self, visit: fn(Int)) {
  for i in 0..@words.size {
    var rest = @words[i]
    while rest != 0 {
      visit(64 * i + rest.trailing_zeros())
      rest &= rest - 1
    }
  }
}

// Moves bit i to i + count. That can set spare bits past the last cell, so mask the result.
pub inline fn Bits.raised(self, count: Size) -> Bits<w, h> {
  Bits<w, h>.from_words(i => raised_word(i, count, at => @word_or_zero(at)))
}

// Moves bit i to i - count.
pub inline fn Bits.lowered(self, count: Size) -> Bits<w, h> {
  // Where count isn't a constant, this test lets the usual case keep its words in registers.
  if count < 64 {
    Bits<w, h>.from_words(i => low_word(@word_or_zero(i + 1), @words[i], count))
  } else {
    Bits<w, h>.from_words(i => lowered_word(i, count, at => @word_or_zero(at)))
  }
}

inline fn Bits.word_or_zero(self, i: Int) -> u64 {
  if 0 <= i < @words.size { @words[i] } else { 0 }
}

// Word i of a long number that has been shifted up by count bits.
pub inline fn raised_word(i: Int, count: Size, word_at: fn(Int) -> u64) -> u64 {
  high_word(word_at(i - count / 64), word_at(i - count / 64 - 1), count % 64)
}

// Word i of a long number that has been shifted down by count bits.
pub inline fn lowered_word(i: Int, count: Size, word_at: fn(Int) -> u64) -> u64 {
  low_word(word_at(i + count / 64 + 1), word_at(i + count / 64), count % 64)
}

// The high word of a pair that has been shifted up.
inline fn high_word(high: u64, low: u64, count: Int) -> u64 {
  require 0 <= count < 64

  if count == 0 { high } else { (high <<% count) | (low >> (64 - count)) }
}

// The low word of a pair that has been shifted down.
inline fn low_word(high: u64, low: u64, count: Int) -> u64 {
  require 0 <= count < 64

  if count == 0 { low } else { (low >> count) | (high <<% (64 - count)) }
}
