// One lane of a bitboard, as the proofs see it.

// `every x: AnyInt` covers all the integers, where `every x: Int` would stop at 64 bits.
pub spec data AnyInt { n: Int }

// A ring's bits repeat forever in both directions, so turning it just adds to each bit's number. If
// it has a mirror, they're counted backward from there.
pub spec data Ring { words: [u64], mirror: Int? = none }

pub spec fn Ring.has(self, bit: Int) -> Bool {
  opaque
  at = if @mirror is some(mirror) { mirror - bit } else { bit }
  @words.size > 0 and has_bit(@words[at.floor_div(64).floor_mod(@words.size)], at.floor_mod(64))
}

pub spec fn Ring.has_any(self) -> Bool {
  any b: AnyInt { @has(b.n) }
}

pub spec fn Ring.mirrored(self, mirror: Int) -> Ring {
  opaque

  require @mirror is none
  claim every b: AnyInt { result.has(b.n) == @has(mirror - b.n) }

  Ring { words: @words, mirror }
}
