import ./bits { only, stride }
import ./edges { posts_on }
import ./layout { Layout }
import ./setup { Segment, Shape, Wall }

const straight = [Shape.horizontal(2), Shape.vertical(2)]

fn board<w, h>(shapes: [Shape], holes: [(Int, Int)] = []) -> Layout<w, h> {
  var missing = Cells<w, h>.empty()
  for (x, y) in holes { missing = missing.union(only<w, h>(stride<w>() * y + x)) }
  Layout<w, h>.new(missing, shapes)
}

fn groups_of<w, h>(rules: Layout<w, h>, walls: [(Int, Int, Int)]) -> Groups<w, h> {
  var groups = Groups<w, h>.new(rules.borders(), rules.stencils)
  for (shape, x, y) in walls {
    index = rules.index_of(Wall { shape, x, y }) else panic("the wall doesn't fit")
    groups.add_wall(posts_on(rules.edges[index]), rules.stencils)
  }

  groups
}

fn Groups.closes(self, shape: Int, x: Int, y: Int) -> Bool {
  anchor = stride<w>() * y + x
  @closing(1)[0].has(2 * shape + anchor % 2, anchor / 2)
}

fn closing_walls<w, h>(rules: Layout<w, h>) -> Anchors<w, h> {
  fits = rules.stencils[0].clear_of(rules.passages, Cells<w, h>.empty())
  groups_of(rules, []).closing(1)[0].within(fits)
}

test "nothing closes a loop on an empty board" {
  expect closing_walls(board<9, 9>(straight)).is_empty()
  expect closing_walls(board<8, 8>(straight)).is_empty()
  expect closing_walls(board<11, 11>(straight)).is_empty()
}

test "a bridge between two walls closes a loop only once they're connected" {
  rules = board<9, 9>(straight)
  expect not groups_of(rules, [(1, 3, 3), (1, 5, 3)]).closes(0, 3, 5)

  var groups = groups_of(rules, [(1, 3, 3), (1, 5, 3), (0, 3, 3)])
  expect groups.closes(0, 3, 5)
  groups.remove_last_walls(1, 1)
  expect not groups.closes(0, 3, 5)
}

test "the rim connects walls, on each of its sides" {
  rules = board<9, 9>(straight)
  expect groups_of(rules, [(1, 2, 0)]).closes(0, 0, 2)
  expect groups_of(rules, [(1, 7, 7)]).closes(0, 7, 7)
  expect groups_of(rules, [(0, 7, 7)]).closes(1, 7, 7)
  expect not groups_of(rules, [(1, 2, 1)]).closes(0, 0, 2)
}

test "the bottom of the rim counts where its posts wrap around the word" {
  expect groups_of(board<11, 11>(straight), [(0, 9, 9)]).closes(1, 9, 9)
}

test "holes connect at their corners" {
  expect groups_of(board<9, 9>(straight, holes: [(3, 0), (2, 1)]), []).closes(0, 0, 2)
  expect not groups_of(board<9, 9>(straight, holes: [(2, 1)]), []).closes(0, 0, 2)
}

test "a box closes a loop wherever it fits" {
  top = Segment { side: :top, x: 0, y: 0 }
  left = Segment { side: :left, x: 0, y: 0 }
  cup = [left, Segment { ..top, y: 1 }, Segment { ..left, x: 1 }]
  groups = groups_of(board<9, 9>([Shape.of([top, cup[0], cup[1], cup[2]]), Shape.of(cup)]), [])
  for y in 1..8 {
    for x in 1..8 { expect groups.closes(0, x, y) }
  }

  expect not groups.closes(1, 4, 4)
}
