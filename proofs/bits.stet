// Lemmas about the words of a bitboard.
part of bits

pub proof fn empty_lanes<w, h, lanes>(bits: Bits<w, h, lanes>) {
  claim every lane in 0..lanes {
    bits.has_any(lane) == any i in 0..bits.words.size { bits.words[i][lane] != 0 }
  }

  prove every lane in 0..lanes {
    every i in 0..bits.words.size {
      if bits.words[i][lane] != 0 { bits.has_any(lane) }
    }
  } by {
    k = bits.words[i][lane].trailing_zeros()
    prove bits.holds(lane, 64 * i + k)
  }
}

spec fn is_lowest_so_far<w, h, lanes>(
  bits: Bits<w, h, lanes>,
  lowest: Bits<w, h, lanes>,
  earlier: u64,
  lane: Int,
  done: Int,
) -> Bool {
  0 <= lane < lanes
    and done <= bits.words.size
    and (every i in 0..done {
      every k in 0..64 {
        if has_bit(lowest.words[i][lane], k) { has_bit(bits.words[i][lane], k) }
      }
    })
    and (earlier != 0 or every i in 0..done { bits.words[i][lane] == 0 })
    and (earlier == 0 or any i in 0..done { lowest.words[i][lane] != 0 })
}

proof fn lowest_bit(word: u64) {
  claim every k in 0..64 {
    if has_bit(word & (0 -% word), k) { has_bit(word, k) }
  }

  claim (word & (0 -% word) == 0) == (word == 0)
}

proof fn reversed_bit<w, h, lanes>(bits: Bits<w, h, lanes>, lane: Int, bit: Int) {
  spec size = bits.words.size

  require 0 <= lane < lanes

  claim bits.holds(lane, -1 - bit) == has_bit(
    bits.words[size - 1 - bit.floor_div(64).floor_mod(size)][lane].reverse_bits(),
    bit.floor_mod(64),
  )

  prove (-1 - bit).floor_mod(64) == 63 - bit.floor_mod(64)
}

proof fn same_bits<w, h, lanes>(a: Bits<w, h, lanes>, b: Bits<w, h, lanes>) {
  require every lane in 0..lanes {
    every i: AnyInt { a.holds(lane, i.n) == b.holds(lane, i.n) }
  }

  claim a == b

  prove every i in 0..a.words.size {
    every lane in 0..lanes { a.words[i][lane] == b.words[i][lane] }
  } by {
    k = (a.words[i][lane] ^ b.words[i][lane]).trailing_zeros()
    prove a.holds(lane, 64 * i + k) == b.holds(lane, 64 * i + k)
  }
}

pub proof fn toggling_twice<w, h, lanes>(bits: Bits<w, h, lanes>, other: Bits<w, h, lanes>) {
  claim bits.toggled(other).toggled(other) == bits
}

pub proof fn toggling_nothing<w, h, lanes>(bits: Bits<w, h, lanes>, other: Bits<w, h, lanes>) {
  require other.is_blank()
  claim bits.toggled(other) == bits

  same_bits(bits.toggled(other), bits)
}

pub proof fn toggling_a_part<w, h, lanes>(bits: Bits<w, h, lanes>, part: Bits<w, h, lanes>) {
  require part.without(bits).is_blank()
  claim bits.toggled(part) == bits.without(part)

  same_bits(bits.toggled(part), bits.without(part))
}

pub proof fn toggling_apart<w, h, lanes>(bits: Bits<w, h, lanes>, other: Bits<w, h, lanes>) {
  require other.within(bits).is_blank()
  claim bits.toggled(other) == bits.union(other)

  same_bits(bits.toggled(other), bits.union(other))
}

pub proof fn wraps_around<w, h, lanes>(bits: Bits<w, h, lanes>, lane: Int, bit: Int, offset: Int) {
  claim bits.holds(lane, bit + wrapped<w, h>(offset)) == bits.holds(lane, bit + offset)
}
