import ./setup { Segment, Shape, Wall }

const straight = [Shape.horizontal(2), Shape.vertical(2)]

fn board(shapes: [Shape], holes: [Int] = []) -> Layout<9, 9> {
  var cells = Bits<9, 9>.empty()
  for bit in 0..81 { cells.add_if(bit, not holes.has(bit)) }
  Layout<9, 9>.new(cells, shapes)
}

fn groups_of(rules: Layout<9, 9>, walls: [(Int, Int, Int)]) -> Groups<9, 9> {
  var groups = Groups<9, 9>.new(rules)
  for (shape, x, y) in walls {
    index = rules.index_of(Wall { shape, x, y }) else panic("the wall doesn't fit")
    groups.add_wall(rules.posts[index], rules.stencils)
  }

  groups
}

test "nothing closes a loop on Quoridor's empty board" {
  groups = groups_of(board(straight), [])
  expect groups.closing(0).is_empty() and groups.closing(1).is_empty()
}

test "a bridge between two walls closes a loop only once they're connected" {
  rules = board(straight)
  bridge = 9 * 5 + 3
  expect not groups_of(rules, [(1, 3, 3), (1, 5, 3)]).closing(0).has(bridge)

  var groups = groups_of(rules, [(1, 3, 3), (1, 5, 3), (0, 3, 3)])
  expect groups.closing(0).has(bridge)
  groups.remove_last_wall()
  expect not groups.closing(0).has(bridge)
}

test "the rim connects walls, on each of its sides" {
  rules = board(straight)
  expect groups_of(rules, [(1, 2, 0)]).closing(0).has(9 * 2 + 0)
  expect groups_of(rules, [(1, 7, 7)]).closing(0).has(9 * 7 + 7)
  expect groups_of(rules, [(0, 7, 7)]).closing(1).has(9 * 7 + 7)
  expect not groups_of(rules, [(1, 2, 1)]).closing(0).has(9 * 2 + 0)
}

test "holes connect at their corners" {
  expect groups_of(board(straight, holes: [3, 9 + 2]), []).closing(0).has(9 * 2 + 0)
  expect not groups_of(board(straight, holes: [9 + 2]), []).closing(0).has(9 * 2 + 0)
}

test "a box closes a loop wherever it fits" {
  top = Segment { side: :top, x: 0, y: 0 }
  left = Segment { side: :left, x: 0, y: 0 }
  cup = [left, Segment { ..top, y: 1 }, Segment { ..left, x: 1 }]
  groups = groups_of(board([Shape.of([top, cup[0], cup[1], cup[2]]), Shape.of(cup)]), [])
  expect groups.closing(0).count() == 49 and not groups.closing(1).has(9 * 4 + 4)
}
