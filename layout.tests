import ./bits { only }

const straight = [Shape.horizontal(2), Shape.vertical(2)]

fn board<w, h>(shapes: [Shape], holes: [(Int, Int)] = []) -> Layout<w, h> {
  var missing = Cells<w, h>.empty()
  for (x, y) in holes { missing = missing.union(only<w, h>(stride<w>() * y + x)) }
  Layout<w, h>.new(missing, shapes)
}

fn each_place<w, h>(visit: fn(Int, Int, Int)) {
  for y in 0..h {
    for x in 0..w { visit(x, y, stride<w>() * y + x) }
  }
}

// Where the first two shapes' anchors are, as (x, y).
fn places<w, h>(anchors: Anchors<w, h>) -> List<List<(Int, Int)>> {
  [0, 1].map(shape => {
    var found = List<(Int, Int)>()
    each_place<w, h>((x, y, n) => if anchors.has(2 * shape + n % 2, n / 2) { found.push((x, y)) })
    found
  })
}

// The places for the first two shapes that are clear of the walls.
fn Layout.clear(self, walls: [(Int, Int, Int)] = []) -> List<List<(Int, Int)>> {
  var open = copy @passages, joints = Cells<w, h>.empty()
  for (shape, x, y) in walls {
    index = @index_of(Wall { shape, x, y }) else panic("the wall doesn't fit")
    (open, joints) = (open.without(@edges[index]), joints.union(@joints[index]))
  }

  places(@stencils[0].clear_of(open, joints))
}

test "Quoridor has 64 places for each shape" {
  layout = board<9, 9>(straight)
  expect layout.clear().map(anchors => anchors.size) == [64, 64]
  expect layout.index_of(Wall { shape: 0, x: 7, y: 8 }) == 79
  expect layout.index_of(Wall { shape: 1, x: 1, y: 0 }) == 129
}

test "a wall doesn't fit on the rim, over it or in a shape that doesn't exist" {
  layout = board<9, 9>([Shape.horizontal(2)])
  (shape, x, y) = each((0, 0, 0), (0, 8, 4), (0, -1, 4), (0, 3, 9), (1, 3, 3), (-1, 3, 3))
  expect layout.index_of(Wall { shape, x, y }) is none
}

test "a wall doesn't fit along a hole" {
  expect board<3, 3>([Shape.horizontal(1)], holes: [(1, 1)]).clear()[0].size == 4
}

test "a shape that's larger than the board fits nowhere" {
  far = Shape.of([Segment { side: :top, x: 0, y: 0 }, Segment { side: :top, x: 0, y: 1 << 56 }])
  expect board<200, 2>([far, Shape.vertical(3)]).clear().all(anchors => anchors.is_empty())
}

test "a wall rules out those that overlap it or cross it" {
  clear = board<9, 9>(straight).clear([(0, 3, 4)])
  expect clear.map(anchors => anchors.size) == [61, 63] and not clear[1].has((4, 3))
}
