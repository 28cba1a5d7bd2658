// One lane of a bitboard, as the proofs see it.

// `every x: AnyInt` covers all the integers, where `every x: Int` would stop at 64 bits.
pub spec data AnyInt { n: Int }

// A ring's bits repeat forever in both directions, so turning it just adds to each bit's number.
pub spec data Ring { words: [u64] }

pub spec fn Ring.has(self, bit: Int) -> Bool {
  opaque
  @words.size > 0 and has_bit(@words[bit.floor_div(64).floor_mod(@words.size)], bit.floor_mod(64))
}
