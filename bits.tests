// 16 by 12 fills three words exactly, so there are no spare bits.
type Board = Bits<16, 12>
type Bit = Int where 0 <= it < 192

fn members(bits: Board) -> List<Int> {
  var found = List<Int>()
  bits.each(bit => found.push(bit))
  found
}

test "set operations work a bit at a time" (a: Board, b: Board) {
  for bit in 0..192 {
    expect a.union(b).has(bit) == (a.has(bit) or b.has(bit))
    expect a.within(b).has(bit) == (a.has(bit) and b.has(bit))
    expect a.without(b).has(bit) == (a.has(bit) and not b.has(bit))
    expect members(a).has(bit) == a.has(bit)
  }

  expect a.meets(b) == members(a).any(bit => b.has(bit))
  expect a.count() == members(a).size
}

test "one bit is added and removed" (bit: Bit) {
  var bits = Board.empty()
  bits.add(bit)
  expect members(bits) == [bit] and bits == Board.single(bit)
  bits.remove(bit)
  expect bits.is_empty()
}

test "shifts carry between words, and drop what leaves" {
  count = each(0..200)
  bits = Board { words: [0x9e37_79b9_7f4a_7c15, 0xbf58_476d_1ce4_e5b9, 0x94d0_49bb_1331_11eb] }
  expect members(bits.raised(count)) == members(bits).map(i => i + count).filter(i => i < 192)
  expect members(bits.lowered(count)) == members(bits).map(i => i - count).filter(i => i >= 0)
}
