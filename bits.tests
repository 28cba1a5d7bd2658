// Two lanes of three words each.
type Board = Cells<31, 12>
type Number = Int where 0 <= it < 384

fn members(bits: Board, lane: Int) -> List<Int> {
  List.filled_by(192, bit => bit).filter(bit => bits.has(lane, bit))
}

test "set operations work a bit at a time" (a: Board, b: Board) {
  for lane in 0..2 {
    for bit in 0..192 {
      (in_a, in_b) = (a.has(lane, bit), b.has(lane, bit))
      expect a.union(b).has(lane, bit) == (in_a or in_b)
      expect a.within(b).has(lane, bit) == (in_a and in_b)
      expect a.without(b).has(lane, bit) == (in_a and not in_b)
      expect a.toggled(b).has(lane, bit) == (in_a != in_b)
    }

    expect members(a.lowest(), lane) == members(a, lane).first_items(1)
  }

  expect a.meets(b) == [0, 1].any(lane => members(a, lane).any(bit => b.has(lane, bit)))
  expect [0, 1].map(side => members(pair(a, b, 1), side)) == [members(a, 1), members(b, 1)]
}

test "a cell is in its color's lane" (number: Number) {
  var bits = Board.empty()
  bits.add(number % 2, number / 2)
  expect members(bits, number % 2) == [number / 2] and bits == only<31, 12>(number)
  expect bits.without(only<31, 12>(number)).is_empty()
}

test "turns carry between words, and around the ring" {
  count = each(-200..200)
  bits = Board {
    words: [[0x9e37_79b9_7f4a_7c15, 1], [0xbf58_476d_1ce4_e5b9, 2], [0x94d0_49bb_1331_11eb, 3]],
  }

  for lane in 0..2 {
    expected = members(bits, lane).map(bit => (bit + count).floor_mod(192)).sorted()
    expect members(bits.turned(count), lane) == expected
  }
}
