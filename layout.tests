fn board<w, h>(shapes: [Shape], holes: [Int] = []) -> Layout<w, h> {
  var cells = Bits<w, h>.empty()
  for bit in 0..w * h {
    if not holes.has(bit) { cells.add(bit) }
  }

  Layout<w, h>.new(cells, shapes)
}

test "Quoridor has 64 places for each shape" {
  layout = board<9, 9>([Shape.horizontal(2), Shape.vertical(2)])
  expect layout.stencils.map(stencil => stencil.fits.count()) == [64, 64]
  expect layout.index_of(Wall { shape: 0, x: 7, y: 8 }) == 79
  expect layout.index_of(Wall { shape: 1, x: 1, y: 0 }) == 82
}

test "a wall doesn't fit on the rim, over it or in a shape that doesn't exist" {
  layout = board<9, 9>([Shape.horizontal(2)])
  (shape, x, y) = each((0, 0, 0), (0, 8, 4), (0, -1, 4), (0, 3, 9), (1, 3, 3), (-1, 3, 3))
  expect layout.index_of(Wall { shape, x, y }) is none
}

test "a wall doesn't fit along a hole" {
  expect board<3, 3>([Shape.horizontal(1)], holes: [4]).stencils[0].fits.count() == 4
}

test "a shape that's larger than the board fits nowhere" {
  far = Shape.of([Segment { side: :top, x: 0, y: 0 }, Segment { side: :top, x: 0, y: 1 << 56 }])
  expect board<200, 2>([far, Shape.vertical(3)]).stencils.all(stencil => stencil.fits.is_empty())
}

test "a wall rules out those that overlap it or cross it" {
  layout = board<9, 9>([Shape.horizontal(2), Shape.vertical(2)])
  built = layout.footprints[9 * 4 + 3]
  expect layout.stencils.map(stencil => stencil.clear_of(built).count()) == [61, 63]
  expect not layout.stencils[1].clear_of(built).has(9 * 3 + 4)
}
