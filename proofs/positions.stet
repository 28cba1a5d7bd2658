// What ties a race's bitboards to its position.
part of walls

spec fn are_numbers_of<w, h>(starts: [u32], cells: [Cell], board: Cells<w, h>) -> Bool {
  starts.size == cells.size and every r in 0..cells.size {
    is_cell(board, cells[r].x, cells[r].y)
      and is_a_cell(board, starts[r])
      and x_of<w, h>(starts[r]) == cells[r].x
      and y_of<w, h>(starts[r]) == cells[r].y
  }
}

proof fn sides_stay_closed<w, h>(
  sets: [Cells<w, h>],
  parts: [Cells<w, h>],
  cells: Cells<w, h>,
  floor: Floor<w, h>,
) {
  require loops.has_closed_sides(parts, cells, floor)
  require every posts in parts {
    any set in sets { geometry.is_subset(posts, set) }
  }

  claim loops.has_closed_sides(sets, cells, floor)

  prove every n: AnyInt {
    every side: Side {
      if geometry.is_tied(parts, n.n, side) { geometry.is_tied(sets, n.n, side) }
    }
  }
}

spec fn are_built<w, h>(
  open: Edges<w, h>,
  joints: Cells<w, h>,
  board: Layout<w, h>,
  walls: [Wall],
) -> Bool {
  can_stand(board, walls) and are_left_open(open, board, walls) and are_filled(joints, board, walls)
}

proof fn nothing_is_built<w, h>(board: Layout<w, h>, joints: Cells<w, h>) {
  require board.has_right_tables(), joints.is_blank()
  claim are_built(board.passages, joints, board, [])
}

// What the tables say of a wall that fits, on the grid.
proof fn wall_on_the_grid<w, h>(board: Layout<w, h>, wall: Wall) {
  spec index = index_of<w, h>(wall)

  require board.has_right_tables(), fits_on(board, wall)

  claim 0 <= index < board.edges.size and index < board.joints.size
  claim every x in 0..w {
    every y in 0..h {
      every side: Side {
        has_edge(board.edges[index], number<w>(x, y), side)
          == lies_on(board.shapes, wall, x, y, side)
      }
    }
  }

  claim every x in 0..w {
    every y in 0..h {
      has_number(board.joints[index], number<w>(x, y)) == fills_corner(board.shapes, wall, x, y)
    }
  }

  tables_have(board, wall)
  prove every x in 0..w {
    every y in 0..h {
      every side: Side {
        has_edge(board.edges[index], number<w>(x, y), side)
          == lies_on(board.shapes, wall, x, y, side)
      }
    }
  } by {
    geometry.edges_on_the_grid(
      board.edges[index],
      board.cells,
      segments_of(board.shapes, wall),
      wall.x,
      wall.y,
      number<w>(x, y),
      side,
    )
  }

  prove every x in 0..w {
    every y in 0..h {
      has_number(board.joints[index], number<w>(x, y)) == fills_corner(board.shapes, wall, x, y)
    }
  } by {
    geometry.joints_on_the_grid(
      board.joints[index],
      board.cells,
      board.shapes[wall.shape],
      wall.x,
      wall.y,
      x,
      y,
    )
  }
}

proof fn one_more_is_built<w, h>(
  open: Edges<w, h>,
  joints: Cells<w, h>,
  board: Layout<w, h>,
  walls: [Wall],
  wall: Wall,
) {
  spec index = index_of<w, h>(wall)

  require board.has_right_tables(),
    are_built(open, joints, board, walls),
    obstacle(board, walls, wall) is none

  claim 0 <= index < board.edges.size and index < board.joints.size
  claim are_built(
    open.without(board.edges[index]),
    joints.union(board.joints[index]),
    board,
    walls + [wall],
  )

  wall_on_the_grid(board, wall)
  prove every x in 0..w {
    every y in 0..h {
      every side: Side {
        Floor { open: open.without(board.edges[index]) }.is_open(x, y, side)
          == (Floor { open }.is_open(x, y, side) and not lies_on(board.shapes, wall, x, y, side))
      }
    }
  } by {
    prove has_edge(open.without(board.edges[index]), number<w>(x, y), side)
      == (has_edge(open, number<w>(x, y), side)
        and not has_edge(board.edges[index], number<w>(x, y), side))
  }

  prove every x in 0..w {
    every y in 0..h {
      has_number(joints.union(board.joints[index]), number<w>(x, y))
        == (has_number(joints, number<w>(x, y)) or fills_corner(board.shapes, wall, x, y))
    }
  }
}

proof fn obstacle_is_in_tables<w, h>(
  open: Edges<w, h>,
  joints: Cells<w, h>,
  board: Layout<w, h>,
  walls: [Wall],
  wall: Wall,
) {
  spec index = index_of<w, h>(wall)

  require board.has_right_tables(), are_built(open, joints, board, walls)

  claim obstacle(board, walls, wall)
    == if not has_place_on(board, wall) or board.edges[index].is_blank() {
      some(Refusal.does_not_fit)
    } else if not board.edges[index].without(open).is_blank() {
      some(Refusal.overlaps)
    } else if not board.joints[index].within(joints).is_blank() {
      some(Refusal.crosses)
    } else {
      none
    }

  if has_place_on(board, wall) { tables_have(board, wall) }
  if fits_on(board, wall) {
    overlap_is_in_tables(open, board, walls, wall)
    crossing_is_in_tables(joints, board, walls, wall)
  }
}

proof fn overlap_is_in_tables<w, h>(
  open: Edges<w, h>,
  board: Layout<w, h>,
  walls: [Wall],
  wall: Wall,
) {
  spec index = index_of<w, h>(wall)
  spec segments = segments_of(board.shapes, wall)
  spec anchor = number<w>(wall.x, wall.y)

  require board.has_right_tables(), are_left_open(open, board, walls), fits_on(board, wall)

  claim 0 <= index < board.edges.size
  claim board.edges[index].without(open).is_blank()
    == not any other in walls { do_overlap<w, h>(board.shapes, other, wall) }

  tables_have(board, wall)
  geometry.edges_meet(board.edges[index], segments, anchor, open.complement())
  prove board.edges[index].without(open).is_blank()
    == not overlap(board.edges[index], open.complement())
  prove every s in segments {
    Floor { open }.is_open(wall.x + s.x, wall.y + s.y, s.side)
      == not has_edge(open.complement(), anchor + number<w>(s.x, s.y), s.side)
  }

  prove every s in segments {
    geometry.is_passage(board.cells, wall.x + s.x, wall.y + s.y, s.side)
      and lies_on(board.shapes, wall, wall.x + s.x, wall.y + s.y, s.side)
  }

  prove every s in segments {
    Floor { open }.is_open(wall.x + s.x, wall.y + s.y, s.side) == not any other in walls {
      lies_on(board.shapes, other, wall.x + s.x, wall.y + s.y, s.side)
    }
  }
}

proof fn crossing_is_in_tables<w, h>(
  joints: Cells<w, h>,
  board: Layout<w, h>,
  walls: [Wall],
  wall: Wall,
) {
  spec index = index_of<w, h>(wall)
  spec segments = segments_of(board.shapes, wall)
  spec anchor = number<w>(wall.x, wall.y)

  require board.has_right_tables(), are_filled(joints, board, walls), fits_on(board, wall)

  claim 0 <= index < board.joints.size
  claim board.joints[index].within(joints).is_blank()
    == not any other in walls { do_cross<w, h>(board.shapes, other, wall) }

  tables_have(board, wall)
  geometry.joints_meet(board.joints[index], segments, anchor, joints)
  prove board.joints[index].within(joints).is_blank() == not overlap(board.joints[index], joints)
  prove every p: setup.Post {
    if setup.is_joint(segments, p) {
      0 <= wall.x + p.x < w
        and 0 <= wall.y + p.y < h
        and fills_corner(board.shapes, wall, wall.x + p.x, wall.y + p.y)
        and geometry.has_post(joints, anchor, p) == any other in walls {
          fills_corner(board.shapes, other, wall.x + p.x, wall.y + p.y)
        }
    }
  } by {
    geometry.joints_are_inside(board.cells, board.shapes[wall.shape], wall.x, wall.y, p)
    prove anchor + number<w>(p.x, p.y) == number<w>(wall.x + p.x, wall.y + p.y)
  }

  prove every other in walls {
    do_cross<w, h>(board.shapes, other, wall) == any p: setup.Post {
      setup.is_joint(segments, p) and fills_corner(board.shapes, other, wall.x + p.x, wall.y + p.y)
    }
  }
}

// A wall overlaps itself.
proof fn none_stands_twice<w, h>(board: Layout<w, h>, walls: [Wall]) {
  require can_stand(board, walls)
  claim every j in 0..walls.size {
    every i in 0..j { walls[i] != walls[j] }
  }

  prove every wall in walls { do_overlap<w, h>(board.shapes, wall, wall) } by {
    s = board.shapes[wall.shape].segments[0]
    prove lies_on(board.shapes, wall, wall.x + s.x, wall.y + s.y, s.side)
  }
}

// The same walls leave the same sides open.
proof fn floors_agree<w, h>(a: Edges<w, h>, b: Edges<w, h>, board: Layout<w, h>, walls: [Wall]) {
  require are_left_open(a, board, walls), are_left_open(b, board, walls)
  claim every x: AnyInt {
    every y: AnyInt {
      every side: Side {
        Floor { open: a }.is_open(x.n, y.n, side) == Floor { open: b }.is_open(x.n, y.n, side)
      }
    }
  }
}

proof fn route_in_is_trip<w, h>(
  open: Edges<w, h>,
  board: Layout<w, h>,
  position: Position,
  runner: Int,
) {
  spec cell = position.cells[runner]
  spec journey = Journey { floor: Floor { open }, x: cell.x, y: cell.y, goals: board.goals[runner] }

  require 0 <= runner < position.cells.size, runner < board.goals.size
  require is_cell(board.cells, cell.x, cell.y),
    are_on_board(open, board.cells),
    are_left_open(open, board, position.walls)

  claim has_route_in(board, position, runner)
    == trip_of(open, number<w>(cell.x, cell.y), board.goals[runner]).has_route()

  floor_is_on(open, board.cells)
  journeys.is_a_trip(journey, board.cells, open)
  prove every other: Edges<w, h> {
    if are_left_open(other, board, position.walls) {
      Journey { ..journey, floor: Floor { open: other } }.has_route() == journey.has_route()
    }
  } by {
    floors_agree(other, open, board, position.walls)
    journeys.same_arrivals_if_alike(Journey { ..journey, floor: Floor { open: other } }, journey)
  }
}

spec fn cells_of<w, h>(routes: [Routes<w, h>]) -> [Cell] {
  opaque

  claim result.size == routes.size
  claim every r in 0..routes.size {
    result[r].x == x_of<w, h>(routes[r].start) and result[r].y == y_of<w, h>(routes[r].start)
  }

  routes.map(own => Cell { x: x_of<w, h>(own.start), y: y_of<w, h>(own.start) })
}

proof fn cells_are<w, h>(routes: [Routes<w, h>], cells: [Cell]) {
  require routes.size == cells.size,
    every r in 0..routes.size {
      cells[r].x == x_of<w, h>(routes[r].start) and cells[r].y == y_of<w, h>(routes[r].start)
    }

  claim cells_of(routes) == cells
}

// Races on one board that are at one position have the same key, and the same way open to each
// runner.
internal proof fn are_twins<w, h>(a: Race<w, h>, b: Race<w, h>, position: Position) {
  require a.has_board_of(b), a.is_at(position), b.is_at(position)
  claim a.key_sum == b.key_sum
  claim every r in 0..a.routes.size { a.routes[r].length == b.routes[r].length }
  claim every wall: Wall { a.allows(wall) == b.allows(wall) }

  prove is_permutation(a.walls, b.walls)

  cells_are(a.routes, position.cells)
  cells_are(b.routes, position.cells)

  keys.in_any_order<w, h>(a.key_sum, b.key_sum, a.walls, b.walls, cells_of(a.routes))
  same_floor(a, b)
  prove every r in 0..a.routes.size { a.routes[r].length == b.routes[r].length } by {
    journey_is_trip(a, r)
    journey_is_trip(b, r)
    journeys.one_distance(a.journey(r), b.journey(r), a.routes[r].length, b.routes[r].length)
  }

  prove every wall: Wall { a.allows(wall) == b.allows(wall) } by {
    same_room(a, b, wall)
    prove every r in 0..a.routes.size {
      a.journey_with(wall, r).has_route() == b.journey_with(wall, r).has_route()
    } by {
      alike_with_wall(a, b, position, wall, r)
      journeys.same_arrivals_if_alike(a.journey_with(wall, r), b.journey_with(wall, r))
    }
  }
}

proof fn same_floor<w, h>(a: Race<w, h>, b: Race<w, h>) {
  require a.has_board_of(b), is_permutation(a.walls, b.walls)
  claim every x: AnyInt {
    every y: AnyInt {
      every side: Side {
        a.floor().is_open(x.n, y.n, side) == b.floor().is_open(x.n, y.n, side)
      }
    }
  }

  built_in_any_order(b.open, b.joints, b.layout, b.walls, a.walls)
  floors_agree(a.open, b.open, a.layout, a.walls)
}

proof fn same_room<w, h>(a: Race<w, h>, b: Race<w, h>, wall: Wall) {
  require a.has_board_of(b), is_permutation(a.walls, b.walls)
  claim a.has_room_for(wall) == b.has_room_for(wall)

  built_in_any_order(b.open, b.joints, b.layout, b.walls, a.walls)
  obstacle_is_in_tables(a.open, a.joints, a.layout, a.walls, wall)
  obstacle_is_in_tables(b.open, b.joints, b.layout, a.walls, wall)
  if a.has_place_for(wall) {
    room_is_in_tables(a, wall)
    room_is_in_tables(b, wall)
    tables_have(a.layout, wall)
  }
}

proof fn alike_with_wall<w, h>(
  a: Race<w, h>,
  b: Race<w, h>,
  position: Position,
  wall: Wall,
  runner: Int,
) {
  require a.has_board_of(b), a.is_at(position), b.is_at(position), 0 <= runner < a.routes.size
  claim journeys.are_alike(a.journey_with(wall, runner), b.journey_with(wall, runner))

  same_floor(a, b)
  prove every x: AnyInt {
    every y: AnyInt {
      every side: Side {
        a.floor_with(wall).is_open(x.n, y.n, side) == b.floor_with(wall).is_open(x.n, y.n, side)
      }
    }
  } by {
    prove a.floor().is_open(x.n, y.n, side) == b.floor().is_open(x.n, y.n, side)
  }
}

proof fn built_in_any_order<w, h>(
  open: Edges<w, h>,
  joints: Cells<w, h>,
  board: Layout<w, h>,
  walls: [Wall],
  others: [Wall],
) {
  require are_built(open, joints, board, walls), is_permutation(walls, others)
  claim are_built(open, joints, board, others)

  prove every wall in walls { others.has(wall) }
  prove every wall in others { walls.has(wall) }

  none_stands_twice(board, walls)
  prove every j in 0..others.size {
    every i in 0..j { others[i] != others[j] }
  }

  prove every a in walls {
    every b in walls {
      do_overlap<w, h>(board.shapes, a, b) == do_overlap<w, h>(board.shapes, b, a)
        and do_cross<w, h>(board.shapes, a, b) == do_cross<w, h>(board.shapes, b, a)
    }
  }

  prove every a in walls {
    every b in walls {
      a == b or not (do_overlap<w, h>(board.shapes, a, b) or do_cross<w, h>(board.shapes, a, b))
    }
  }

  prove every x in 0..w {
    every y in 0..h {
      every side: Side {
        (any wall in walls { lies_on(board.shapes, wall, x, y, side) })
          == any wall in others { lies_on(board.shapes, wall, x, y, side) }
      }
    }
  }

  prove every x in 0..w {
    every y in 0..h {
      (any wall in walls { fills_corner(board.shapes, wall, x, y) })
        == any wall in others { fills_corner(board.shapes, wall, x, y) }
    }
  }
}

internal proof fn same_delay<w, h>(
  a: Race<w, h>,
  b: Race<w, h>,
  position: Position,
  wall: Wall,
  runner: Int,
  ours: Int,
  theirs: Int,
) {
  require a.has_board_of(b), a.is_at(position), b.is_at(position), 0 <= runner < a.routes.size
  claim if a.journey_with(wall, runner).takes(a.routes[runner].length + ours)
      and b.journey_with(wall, runner).takes(b.routes[runner].length + theirs) {
    ours == theirs
  }

  are_twins(a, b, position)
  alike_with_wall(a, b, position, wall, runner)
  if a.journey_with(wall, runner).takes(a.routes[runner].length + ours)
      and b.journey_with(wall, runner).takes(b.routes[runner].length + theirs) {
    journeys.one_distance(
      a.journey_with(wall, runner),
      b.journey_with(wall, runner),
      a.routes[runner].length + ours,
      b.routes[runner].length + theirs,
    )
  }
}

internal proof fn accepts_its_own<w, h>(race: Race<w, h>, other: Race<w, h>, position: Position) {
  require race.has_board_of(other), other.is_at(position)
  claim race.accepts(position)

  built_in_any_order(other.open, other.joints, other.layout, other.walls, position.walls)
  prove every r in 0..other.routes.size { has_route_in(other.layout, position, r) } by {
    journey_is_trip(other, r)
  }
}

// Races that began with the same rules spell them out alike.
internal proof fn same_rules_key<w, h>(a: Race<w, h>, b: Race<w, h>, game: Setup, other: Setup) {
  require a.begins(game), b.begins(other), have_same_rules(game, other)
  claim a.rules_key() == b.rules_key()

  unfold a.begins(game)
  unfold b.begins(other)
  prove every x in 0..w {
    every y in 0..h { is_listed(game.holes, x, y) == is_listed(other.holes, x, y) }
  } by {
    prove game.holes.has(Cell { x, y }) == other.holes.has(Cell { x, y })
  }

  prove hole_grid(a.layout) == hole_grid(b.layout)
  prove every r in 0..a.routes.size {
    every x in 0..w {
      every y in 0..h { a.journey(r).is_goal(x, y) == b.journey(r).is_goal(x, y) }
    }
  } by {
    prove game.runners[r].goals.has(Cell { x, y }) == other.runners[r].goals.has(Cell { x, y })
  }

  prove every r in 0..a.routes.size { goal_grids(a.layout)[r] == goal_grids(b.layout)[r] } by {
    prove every i in 0..w * h { goal_grids(a.layout)[r][i] == goal_grids(b.layout)[r][i] } by {
      prove a.journey(r).is_goal(i % w, i / w) == b.journey(r).is_goal(i % w, i / w)
    }
  }

  prove goal_grids(a.layout) == goal_grids(b.layout)
}
