// What ties a race's bitboards to its position.
part of walls

spec fn are_numbers_of<w, h>(starts: [u32], cells: [Cell], board: Cells<w, h>) -> Bool {
  starts.size == cells.size and every r in 0..cells.size {
    is_cell(board, cells[r].x, cells[r].y)
      and is_a_cell(board, starts[r])
      and x_of<w, h>(starts[r]) == cells[r].x
      and y_of<w, h>(starts[r]) == cells[r].y
  }
}

proof fn sides_stay_closed<w, h>(
  sets: [Cells<w, h>],
  parts: [Cells<w, h>],
  cells: Cells<w, h>,
  floor: Floor<w, h>,
) {
  require loops.has_closed_sides(parts, cells, floor)
  require every posts in parts {
    any set in sets { geometry.is_subset(posts, set) }
  }

  claim loops.has_closed_sides(sets, cells, floor)

  prove every n: AnyInt {
    every side: Side {
      if geometry.is_tied(parts, n.n, side) { geometry.is_tied(sets, n.n, side) }
    }
  }
}

spec fn are_built<w, h>(
  open: Edges<w, h>,
  joints: Cells<w, h>,
  board: Layout<w, h>,
  walls: [Wall],
) -> Bool {
  can_stand(board, walls) and are_left_open(open, board, walls) and are_filled(joints, board, walls)
}

proof fn nothing_is_built<w, h>(board: Layout<w, h>, joints: Cells<w, h>) {
  require board.has_right_tables(), joints.is_blank()
  claim are_built(board.passages, joints, board, [])

  unfold geometry.are_passages(board.passages, board.cells)
  prove every x in 0..w {
    every y in 0..h {
      every side: Side {
        Floor { open: board.passages }.is_open(x, y, side)
          == geometry.is_passage(board.cells, x, y, side)
      }
    }
  } by {
    geometry.place_of<w, h>(x, y)
  }
}

// What the tables say of a wall that fits, on the grid.
proof fn wall_on_the_grid<w, h>(board: Layout<w, h>, wall: Wall) {
  spec index = index_of<w, h>(wall)

  require board.has_right_tables(), fits_on(board, wall)

  claim 0 <= index < board.edges.size and index < board.joints.size
  claim every x in 0..w {
    every y in 0..h {
      every side: Side {
        has_edge(board.edges[index], number<w>(x, y), side)
          == lies_on(board.shapes, wall, x, y, side)
      }
    }
  }

  claim every x in 0..w {
    every y in 0..h {
      has_number(board.joints[index], number<w>(x, y)) == fills_corner(board.shapes, wall, x, y)
    }
  }

  tables_have(board, wall)
  prove every x in 0..w {
    every y in 0..h {
      every side: Side {
        has_edge(board.edges[index], number<w>(x, y), side)
          == lies_on(board.shapes, wall, x, y, side)
      }
    }
  } by {
    geometry.place_of<w, h>(x, y)
    geometry.edges_on_the_grid(
      board.edges[index],
      board.cells,
      segments_of(board.shapes, wall),
      wall.x,
      wall.y,
      number<w>(x, y),
      side,
    )
  }

  prove every x in 0..w {
    every y in 0..h {
      has_number(board.joints[index], number<w>(x, y)) == fills_corner(board.shapes, wall, x, y)
    }
  } by {
    geometry.joints_on_the_grid(
      board.joints[index],
      board.cells,
      board.shapes[wall.shape],
      wall.x,
      wall.y,
      x,
      y,
    )
  }
}

proof fn one_more_is_built<w, h>(
  open: Edges<w, h>,
  joints: Cells<w, h>,
  board: Layout<w, h>,
  walls: [Wall],
  wall: Wall,
) {
  spec index = index_of<w, h>(wall)

  require board.has_right_tables(),
    are_built(open, joints, board, walls),
    obstacle(board, walls, wall) is none

  claim 0 <= index < board.edges.size and index < board.joints.size
  claim are_built(
    open.without(board.edges[index]),
    joints.union(board.joints[index]),
    board,
    walls + [wall],
  )

  wall_on_the_grid(board, wall)
  prove every x in 0..w {
    every y in 0..h {
      every side: Side {
        Floor { open: open.without(board.edges[index]) }.is_open(x, y, side)
          == (Floor { open }.is_open(x, y, side) and not lies_on(board.shapes, wall, x, y, side))
      }
    }
  } by {
    prove has_edge(open.without(board.edges[index]), number<w>(x, y), side)
      == (has_edge(open, number<w>(x, y), side)
        and not has_edge(board.edges[index], number<w>(x, y), side))
  }

  prove every x in 0..w {
    every y in 0..h {
      has_number(joints.union(board.joints[index]), number<w>(x, y))
        == (has_number(joints, number<w>(x, y)) or fills_corner(board.shapes, wall, x, y))
    }
  }

  prove (walls + [wall])[walls.size] == wall
}

proof fn obstacle_is_in_tables<w, h>(
  open: Edges<w, h>,
  joints: Cells<w, h>,
  board: Layout<w, h>,
  walls: [Wall],
  wall: Wall,
) {
  spec index = index_of<w, h>(wall)

  require board.has_right_tables(), are_built(open, joints, board, walls)

  claim obstacle(board, walls, wall)
    == if not has_place_on(board, wall) or board.edges[index].is_blank() {
      some(Refusal.does_not_fit)
    } else if not board.edges[index].without(open).is_blank() {
      some(Refusal.overlaps)
    } else if not board.joints[index].within(joints).is_blank() {
      some(Refusal.crosses)
    } else {
      none
    }

  if has_place_on(board, wall) { tables_have(board, wall) }
  if fits_on(board, wall) {
    overlap_is_in_tables(open, board, walls, wall)
    crossing_is_in_tables(joints, board, walls, wall)
  }
}

proof fn overlap_is_in_tables<w, h>(
  open: Edges<w, h>,
  board: Layout<w, h>,
  walls: [Wall],
  wall: Wall,
) {
  spec index = index_of<w, h>(wall)
  spec segments = segments_of(board.shapes, wall)
  spec anchor = number<w>(wall.x, wall.y)

  require board.has_right_tables(), are_left_open(open, board, walls), fits_on(board, wall)

  claim 0 <= index < board.edges.size
  claim board.edges[index].without(open).is_blank()
    == not any other in walls { do_overlap<w, h>(board.shapes, other, wall) }

  tables_have(board, wall)
  geometry.edges_meet(board.edges[index], segments, anchor, open.complement())
  prove board.edges[index].without(open).is_blank()
    == not overlap(board.edges[index], open.complement())
  prove every s in segments {
    Floor { open }.is_open(wall.x + s.x, wall.y + s.y, s.side)
      == not has_edge(open.complement(), anchor + number<w>(s.x, s.y), s.side)
  }

  prove every s in segments {
    geometry.is_passage(board.cells, wall.x + s.x, wall.y + s.y, s.side)
      and lies_on(board.shapes, wall, wall.x + s.x, wall.y + s.y, s.side)
  }

  prove every s in segments {
    Floor { open }.is_open(wall.x + s.x, wall.y + s.y, s.side) == not any other in walls {
      lies_on(board.shapes, other, wall.x + s.x, wall.y + s.y, s.side)
    }
  }

  prove every other in walls {
    do_overlap<w, h>(board.shapes, other, wall) == any s in segments {
      lies_on(board.shapes, other, wall.x + s.x, wall.y + s.y, s.side)
    }
  }
}

proof fn crossing_is_in_tables<w, h>(
  joints: Cells<w, h>,
  board: Layout<w, h>,
  walls: [Wall],
  wall: Wall,
) {
  spec index = index_of<w, h>(wall)
  spec segments = segments_of(board.shapes, wall)
  spec anchor = number<w>(wall.x, wall.y)

  require board.has_right_tables(), are_filled(joints, board, walls), fits_on(board, wall)

  claim 0 <= index < board.joints.size
  claim board.joints[index].within(joints).is_blank()
    == not any other in walls { do_cross<w, h>(board.shapes, other, wall) }

  tables_have(board, wall)
  geometry.joints_meet(board.joints[index], segments, anchor, joints)
  prove board.joints[index].within(joints).is_blank() == not overlap(board.joints[index], joints)
  prove every p: setup.Post {
    if setup.is_joint(segments, p) {
      0 <= wall.x + p.x < w
        and 0 <= wall.y + p.y < h
        and fills_corner(board.shapes, wall, wall.x + p.x, wall.y + p.y)
        and geometry.has_post(joints, anchor, p) == any other in walls {
          fills_corner(board.shapes, other, wall.x + p.x, wall.y + p.y)
        }
    }
  } by {
    geometry.joints_are_inside(board.cells, board.shapes[wall.shape], wall.x, wall.y, p)
    prove anchor + number<w>(p.x, p.y) == number<w>(wall.x + p.x, wall.y + p.y)
  }

  prove every other in walls {
    do_cross<w, h>(board.shapes, other, wall) == any p: setup.Post {
      setup.is_joint(segments, p) and fills_corner(board.shapes, other, wall.x + p.x, wall.y + p.y)
    }
  }
}

proof fn none_has_an_obstacle<w, h>(board: Layout<w, h>, walls: [Wall], i: Int) {
  require 0 <= i < walls.size
  claim if can_stand(board, walls) { obstacle(board, walls[..i], walls[i]) is none }
}

// A wall overlaps itself.
proof fn none_stands_twice<w, h>(board: Layout<w, h>, walls: [Wall]) {
  require can_stand(board, walls)
  claim every j in 0..walls.size {
    every i in 0..j { walls[i] != walls[j] }
  }

  prove every wall in walls { do_overlap<w, h>(board.shapes, wall, wall) } by {
    prove fits_on(board, wall)
    s = board.shapes[wall.shape].segments[0]
    prove geometry.is_passage(board.cells, wall.x + s.x, wall.y + s.y, s.side)
    prove lies_on(board.shapes, wall, wall.x + s.x, wall.y + s.y, s.side)
  }
}

// The same walls leave the same sides open.
proof fn floors_agree<w, h>(a: Edges<w, h>, b: Edges<w, h>, board: Layout<w, h>, walls: [Wall]) {
  require are_left_open(a, board, walls), are_left_open(b, board, walls)
  claim every x: AnyInt {
    every y: AnyInt {
      every side: Side {
        Floor { open: a }.is_open(x.n, y.n, side) == Floor { open: b }.is_open(x.n, y.n, side)
      }
    }
  }
}

proof fn route_in_is_trip<w, h>(
  open: Edges<w, h>,
  board: Layout<w, h>,
  position: Position,
  runner: Int,
) {
  spec cell = position.cells[runner]
  spec journey = Journey { floor: Floor { open }, x: cell.x, y: cell.y, goals: board.goals[runner] }

  require 0 <= runner < position.cells.size, runner < board.goals.size
  require is_cell(board.cells, cell.x, cell.y),
    are_on_board(open, board.cells),
    are_left_open(open, board, position.walls)

  claim has_route_in(board, position, runner)
    == trip_of(open, number<w>(cell.x, cell.y), board.goals[runner]).has_route()

  floor_is_on(open, board.cells)
  journeys.is_a_trip(journey, board.cells, open)
  prove every other: Edges<w, h> {
    if are_left_open(other, board, position.walls) {
      Journey { ..journey, floor: Floor { open: other } }.has_route() == journey.has_route()
    }
  } by {
    floors_agree(other, open, board, position.walls)
    journeys.same_arrivals_if_alike(Journey { ..journey, floor: Floor { open: other } }, journey)
  }
}
