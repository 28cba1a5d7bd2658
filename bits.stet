// Bitboards for half of a board's cells, which is all that one step of a flood can reach.
//
// The cell at (x, y) has the number stride * y + x. The stride is odd, so the even and the odd
// numbers are the two colors of a checkerboard. Each color has a bitboard of its own, where a
// cell's bit is half of its number. So on a board of up to 11 by 11, a bitboard is a single word.
part proofs/bits

import ./rings { AnyInt, Ring }
import ./trips { Nodes }

pub inline fn stride<w>() -> Int { w | 1 }

// How many numbers two bitboards have room for.
pub inline fn number_count<w, h>() -> Int { 128 * (((w | 1) * h + 127) / 128) }

// Several bitboards, one in each lane of a vector. words[i][lane] is word i of a lane's.
pub data Bits<w, h, lanes> { words: [[u64; lanes]; ((w | 1) * h + 127) / 128] }

// A set of cells or of posts. Lane 0 has the even ones, and lane 1 the odd.
pub type Cells<w, h> = Bits<w, h, 2>

// Whether a lane has a bit, which may be any integer, since a lane is a ring.
pub spec fn Bits.holds(self, lane: Int, bit: Int) -> Bool {
  opaque
  0 <= lane < lanes
    and has_bit(@words[bit.floor_div(64).floor_mod(@words.size)][lane], bit.floor_mod(64))
}

pub spec fn Bits.has_any(self, lane: Int) -> Bool {
  any b: AnyInt { @holds(lane, b.n) }
}

pub spec fn Bits.is_blank(self) -> Bool {
  every lane in 0..lanes { not @has_any(lane) }
}

pub spec fn Bits.ring(self, lane: Int) -> Ring {
  opaque

  require 0 <= lane < lanes
  claim result.words.size == @words.size and result.mirror is none
  claim every b: AnyInt { result.has(b.n) == @holds(lane, b.n) }

  Ring { words: @words.map(word => word[lane]) }
}

pub spec fn nodes_of<w, h>(cells: Cells<w, h>) -> Nodes {
  Nodes { even: cells.ring(0), odd: cells.ring(1) }
}

// Where a bit is on the first time around the ring.
pub spec fn wrapped<w, h>(bit: Int) -> Int { bit.floor_mod(64 * (((w | 1) * h + 127) / 128)) }

pub inline fn Bits.from_words(word_at: fn(Int, Int) -> u64) -> Bits<w, h, lanes> {
  claim every i in 0..result.words.size {
    every lane in 0..lanes { result.words[i][lane] == word_at(i, lane) }
  }

  var words = [[u64(0); lanes]; ((w | 1) * h + 127) / 128]
  for i in 0..words.size {
    for lane in 0..lanes { words[i][lane] = word_at(i, lane) }
  }

  Bits { words }
}

pub inline fn Bits.empty() -> Bits<w, h, lanes> {
  claim every lane in 0..lanes {
    every b: AnyInt { not result.holds(lane, b.n) }
  }

  Bits<w, h, lanes>.from_words((_, _) => 0)
}

// One bit in each lane.
pub inline fn Bits.single(bit_in: fn(Int) -> u64) -> Bits<w, h, lanes> {
  claim every lane in 0..lanes {
    every b: AnyInt {
      if bit_in(lane) < 64 * result.words.size {
        result.holds(lane, b.n) == (wrapped<w, h>(b.n) == bit_in(lane))
      }
    }
  }

  Bits<w, h, lanes>.from_words((i, lane) => {
    bit = bit_in(lane)
    is_here = number_count<w, h>() == 128 or bit / 64 == u64(i)
    if is_here { u64(1) << Int(bit % 64) } else { 0 }
  })
}

// The set of one cell.
pub inline fn only<w, h>(number: Int) -> Cells<w, h> {
  require 0 <= number < number_count<w, h>()
  claim every lane in 0..2 {
    every b: AnyInt {
      result.holds(lane, b.n) == (lane == number % 2 and wrapped<w, h>(b.n) == number / 2)
    }
  }

  bit = Cells<w, h>.single(_ => u64(number / 2))
  Cells<w, h>.from_words((i, lane) => if u64(lane) == u64(number % 2) {
    bit.words[i][lane]
  } else {
    0
  })
}

pub inline fn Bits.has(self, lane: Int, bit: Int) -> Bool {
  require 0 <= lane < lanes, 0 <= bit < 64 * @words.size
  claim result == @holds(lane, bit)

  (@words[bit >> 6][lane] >> (bit & 63)) & 1 == 1
}

pub inline fn Bits.add(edit self, lane: Int, bit: Int) {
  require 0 <= lane < lanes, 0 <= bit < 64 * @words.size
  claim every other in 0..lanes {
    every b: AnyInt {
      @holds(other, b.n)
        == ((old self).holds(other, b.n) or (other == lane and wrapped<w, h>(b.n) == bit))
    }
  }

  @words[bit >> 6][lane] |= u64(1) << (bit & 63)
}

// One of four lanes.
pub type Lane = Int where 0 <= it < 4

// Each lane of the result is a copy of the one that it chooses.
pub inline fn Bits.picked<w, h, lanes, n>(self, choices: [Lane; n]) -> Bits<w, h, n> {
  claim every lane in 0..n {
    every b: AnyInt { result.holds(lane, b.n) == @holds(choices[lane], b.n) }
  }

  Bits<w, h, n>.from_words((i, lane) => @words[i][choices[lane]])
}

// One lane of each, side by side.
pub inline fn pair<w, h, n>(left: Bits<w, h, n>, right: Bits<w, h, n>, lane: Int) -> Bits<w, h, 2> {
  claim every b: AnyInt { result.holds(0, b.n) == left.holds(lane, b.n) }
  claim every b: AnyInt { result.holds(1, b.n) == right.holds(lane, b.n) }

  Bits<w, h, 2>.from_words((i, side) => if side == 0 {
    left.words[i][lane]
  } else {
    right.words[i][lane]
  })
}

pub inline fn Bits.union(self, other: Bits<w, h, lanes>) -> Bits<w, h, lanes> {
  claim every lane in 0..lanes {
    every b: AnyInt {
      result.holds(lane, b.n) == (@holds(lane, b.n) or other.holds(lane, b.n))
    }
  }

  Bits<w, h, lanes>.from_words((i, lane) => @words[i][lane] | other.words[i][lane])
}

pub inline fn Bits.within(self, other: Bits<w, h, lanes>) -> Bits<w, h, lanes> {
  claim every lane in 0..lanes {
    every b: AnyInt {
      result.holds(lane, b.n) == (@holds(lane, b.n) and other.holds(lane, b.n))
    }
  }

  Bits<w, h, lanes>.from_words((i, lane) => @words[i][lane] & other.words[i][lane])
}

pub inline fn Bits.without(self, other: Bits<w, h, lanes>) -> Bits<w, h, lanes> {
  claim every lane in 0..lanes {
    every b: AnyInt {
      result.holds(lane, b.n) == (@holds(lane, b.n) and not other.holds(lane, b.n))
    }
  }

  Bits<w, h, lanes>.from_words((i, lane) => @words[i][lane] & ~other.words[i][lane])
}

pub inline fn Bits.toggled(self, other: Bits<w, h, lanes>) -> Bits<w, h, lanes> {
  claim every lane in 0..lanes {
    every b: AnyInt {
      result.holds(lane, b.n) == (@holds(lane, b.n) != other.holds(lane, b.n))
    }
  }

  Bits<w, h, lanes>.from_words((i, lane) => @words[i][lane] ^ other.words[i][lane])
}

// This stores whole vectors, where an assignment stores halves that are slow to load as one.
pub inline fn Bits.toggle(edit self, other: Bits<w, h, lanes>) {
  claim self == (old self).toggled(other)

  for i in 0..@words.size {
    for lane in 0..lanes { @words[i][lane] ^= other.words[i][lane] }
  }
}

// This includes bits that stand for nothing on the board.
pub inline fn Bits.complement(self) -> Bits<w, h, lanes> {
  claim every lane in 0..lanes {
    every b: AnyInt { result.holds(lane, b.n) == (not @holds(lane, b.n)) }
  }

  Bits<w, h, lanes>.from_words((i, lane) => ~@words[i][lane])
}

// A word for each lane, which is 0 only if the lane is empty.
pub inline fn Bits.folded(self) -> [u64; lanes] {
  claim every lane in 0..lanes { (result[lane] != 0) == @has_any(lane) }

  var all = [u64(0); lanes]
  for i in 0..@words.size {
    invariant every k in 0..lanes {
      (all[k] == 0) == every j in 0..i { @words[j][k] == 0 }
    }

    for lane in 0..lanes { all[lane] |= @words[i][lane] }
  }

  proof empty_lanes(self)
  all
}

pub inline fn Bits.is_empty(self) -> Bool {
  claim result == @is_blank()

  folded = @folded()

  // Each of these forms is the one that compiles to a single test, at its width.
  if lanes <= 2 { return (folded[0] | folded[lanes - 1]) == 0 }
  var filled: u8 = 0
  for lane in 0..lanes {
    filled |= if folded[lane] != 0 { u8(1) << lane } else { 0 }
  }

  filled == 0
}

pub inline fn Bits.meets(self, other: Bits<w, h, lanes>) -> Bool {
  claim result == any lane in 0..lanes {
    any b: AnyInt { @holds(lane, b.n) and other.holds(lane, b.n) }
  }

  not @within(other).is_empty()
}

// The lowest bit of each lane.
pub inline fn Bits.lowest(self) -> Bits<w, h, lanes> {
  claim every lane in 0..lanes {
    every b: AnyInt {
      if result.holds(lane, b.n) { @holds(lane, b.n) }
    }
  }

  claim every lane in 0..lanes {
    if @has_any(lane) { result.has_any(lane) }
  }

  var lowest = Bits<w, h, lanes>.empty(), earlier = [u64(0); lanes]
  for i in 0..@words.size {
    for lane in 0..lanes {
      invariant every k in 0..lanes {
        is_lowest_so_far(self, lowest, earlier[k], k, if k < lane { i + 1 } else { i })
      }

      word = @words[i][lane]
      proof lowest_bit(word)
      lowest.words[i][lane] = if earlier[lane] == 0 { word & (0 -% word) } else { 0 }
      earlier[lane] |= word
    }
  }

  proof {
    empty_lanes(self)
    empty_lanes(lowest)
  }

  lowest
}

// Empties each lane in which the other has any bits.
pub inline fn Bits.unless(self, other: Bits<w, h, lanes>) -> Bits<w, h, lanes> {
  claim every lane in 0..lanes {
    every b: AnyInt {
      result.holds(lane, b.n) == (@holds(lane, b.n) and not other.has_any(lane))
    }
  }

  others = other.folded()
  Bits<w, h, lanes>.from_words((i, lane) => if others[lane] == 0 { @words[i][lane] } else { 0 })
}

pub inline fn Bits.reversed(self) -> Bits<w, h, lanes> {
  claim every lane in 0..lanes {
    every b: AnyInt { result.holds(lane, b.n) == @holds(lane, -1 - b.n) }
  } by {
    reversed_bit(self, lane, b.n)
  }

  Bits<w, h, lanes>.from_words((i, lane) => @words[@words.size - 1 - i][lane].reverse_bits())
}

// Moves each lane's bits up by its count, or down if that's negative. A lane is a ring, so the bits
// that leave one end come back at the other.
pub inline fn Bits.turned_each(self, counts: [Int; lanes]) -> Bits<w, h, lanes> {
  claim every lane in 0..lanes {
    every b: AnyInt { result.holds(lane, b.n) == @holds(lane, b.n - counts[lane]) }
  }

  Bits<w, h, lanes>.from_words((i, lane) => @turned_word(i, lane, counts[lane]))
}

pub inline fn Bits.turned(self, count: Int) -> Bits<w, h, lanes> {
  claim every lane in 0..lanes {
    every b: AnyInt { result.holds(lane, b.n) == @holds(lane, b.n - count) }
  }

  Bits<w, h, lanes>.from_words((i, lane) => @turned_word(i, lane, count))
}

inline fn Bits.turned_word(self, i: Int, lane: Int, count: Int) -> u64 {
  claim every k in 0..64 {
    if 0 <= i < @words.size { has_bit(result, k) == @holds(lane, 64 * i + k - count) }
  }

  if @words.size == 1 { return @words[0][lane].rotate_left(count) }
  high = @words[(i - (count >> 6)).floor_mod(@words.size)][lane]
  low = @words[(i - (count >> 6) - 1).floor_mod(@words.size)][lane]
  if count & 63 == 0 { high } else { (high <<% (count & 63)) | (low >> (64 - (count & 63))) }
}
