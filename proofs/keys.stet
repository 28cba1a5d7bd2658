// A sum that's kept up a term at a time is the sum of the whole position.
part of keys

pub spec fn is_sum_of<w, h>(sum: u64, walls: [Wall], cells: [Cell]) -> Bool {
  opaque
  sum == (walls_total<w, h>(walls) + runners_total<w, h>(cells, cells.size)) % (1 << 64)
}

spec fn walls_total<w, h>(walls: [Wall]) -> Int {
  claim result >= 0

  walls.sum(wall => Int(wall_term<w, h>(wall)))
}

spec fn runners_total<w, h>(cells: [Cell], count: Int) -> Int {
  claim result >= 0

  range_list(0, min(count, cells.size)).sum(r => runner_value<w, h>(cells, r))
}

spec fn runner_value<w, h>(cells: [Cell], r: Int) -> Int {
  claim result >= 0

  if 0 <= r < min(cells.size, 1 << 56) { Int(runner_term<w, h>(r, cells[r])) } else { 0 }
}

pub proof fn after_a_wall<w, h>(sum: u64, walls: [Wall], cells: [Cell], wall: Wall) {
  require is_sum_of<w, h>(sum, walls, cells)
  claim is_sum_of<w, h>(sum +% wall_term<w, h>(wall), walls + [wall], cells)
}

pub proof fn after_a_move<w, h>(
  sum: u64,
  walls: [Wall],
  cells: [Cell],
  moved: [Cell],
  runner: Size,
) {
  require is_sum_of<w, h>(sum, walls, cells),
    runner < cells.size,
    cells.size < 1 << 56,
    moved.size == cells.size
  require every r in 0..cells.size { r == runner or moved[r] == cells[r] }
  claim is_sum_of<w, h>(
    sum -% runner_term<w, h>(runner, cells[runner]) +% runner_term<w, h>(runner, moved[runner]),
    walls,
    moved,
  )

  sum_differs_at(
    range_list(0, cells.size),
    runner,
    r => runner_value<w, h>(cells, r),
    r => runner_value<w, h>(moved, r),
  )
}

pub proof fn in_any_order<w, h>(a: u64, b: u64, walls: [Wall], others: [Wall], cells: [Cell]) {
  require is_sum_of<w, h>(a, walls, cells),
    is_sum_of<w, h>(b, others, cells),
    is_permutation(walls, others)
  claim a == b
}
