// What ties a race's bitboards to its position.
part of walls

spec fn are_numbers_of<w, h>(starts: [u32], cells: [Cell], board: Cells<w, h>) -> Bool {
  starts.size == cells.size and every r in 0..cells.size {
    is_cell(board, cells[r].x, cells[r].y)
      and is_a_cell(board, starts[r])
      and x_of<w, h>(starts[r]) == cells[r].x
      and y_of<w, h>(starts[r]) == cells[r].y
  }
}

proof fn sides_stay_closed<w, h>(
  sets: [Cells<w, h>],
  parts: [Cells<w, h>],
  cells: Cells<w, h>,
  floor: Floor<w, h>,
) {
  require loops.has_closed_sides(parts, cells, floor)
  require every posts in parts {
    any set in sets { geometry.is_subset(posts, set) }
  }

  claim loops.has_closed_sides(sets, cells, floor)

  prove every n: AnyInt {
    every side: Side {
      if geometry.is_tied(parts, n.n, side) { geometry.is_tied(sets, n.n, side) }
    }
  }
}
