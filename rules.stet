// The rules of the game, as the claims on Race state them. None of this is compiled.
part of walls

spec fn Race.floor(self) -> Floor<w, h> { Floor { open: @open } }

spec fn Race.journey(self, runner: Int) -> Journey<w, h> {
  require 0 <= runner < @routes.size

  start = Int(@routes[runner].start)
  Journey {
    floor: @floor(),
    x: x_of<w, h>(start),
    y: y_of<w, h>(start),
    goals: @layout.goals[runner],
  }
}

spec fn Race.segments(self, wall: Wall) -> [Segment] { segments_of(@layout.shapes, wall) }

spec fn segments_of(shapes: [Shape], wall: Wall) -> [Segment] {
  if shapes.get(wall.shape) is some(shape) { shape.segments } else { [] }
}

// The floor and a runner's journey, if the wall were built.
spec fn Race.floor_with(self, wall: Wall) -> Floor<w, h> {
  Floor { open: @open, wall: @segments(wall), x: wall.x, y: wall.y }
}

spec fn Race.journey_with(self, wall: Wall, runner: Int) -> Journey<w, h> {
  require 0 <= runner < @routes.size

  Journey { ..@journey(runner), floor: @floor_with(wall) }
}

// Whether a wall runs through, or bends at, the top left corner of (x, y).
spec fn Race.is_filled(self, x: Int, y: Int) -> Bool { has_number(@joints, number<w>(x, y)) }

spec fn Race.is_fit(self, wall: Wall) -> Bool { fits_on(@layout, wall) }

spec fn fits_on<w, h>(board: Layout<w, h>, wall: Wall) -> Bool {
  0 <= wall.shape < board.shapes.size
    and fits(board.cells, segments_of(board.shapes, wall), wall.x, wall.y)
}

spec fn Race.overlaps_none(self, wall: Wall) -> Bool {
  every s in @segments(wall) { @floor().is_open(wall.x + s.x, wall.y + s.y, s.side) }
}

spec fn Race.crosses_none(self, wall: Wall) -> Bool {
  every p: setup.Post {
    if setup.is_joint(@segments(wall), p) { not @is_filled(wall.x + p.x, wall.y + p.y) }
  }
}

spec fn Race.has_room_for(self, wall: Wall) -> Bool {
  @is_fit(wall) and @overlaps_none(wall) and @crosses_none(wall)
}

// The rule for walls.
spec fn Race.allows(self, wall: Wall) -> Bool {
  opaque
  @has_room_for(wall)
    and every runner in 0..@routes.size { @journey_with(wall, runner).has_route() }
}

// Whether this is a true reason to refuse the wall.
spec fn Race.refuses(self, wall: Wall, reason: Refusal) -> Bool {
  opaque
  match reason {
    :does_not_fit => not @is_fit(wall)
    :overlaps => @is_fit(wall) and not @overlaps_none(wall)
    :crosses => @is_fit(wall) and not @crosses_none(wall)
    :traps(r) => 0 <= r < @routes.size
      and @has_room_for(wall)
      and not @journey_with(wall, r).has_route()
      and every earlier in 0..r { @journey_with(wall, earlier).has_route() }
    :not_a_cell => false
  }
}

// Whether the runner could be moved to the cell now.
spec fn Race.allows_move(self, runner: Int, to: Cell) -> Bool {
  require 0 <= runner < @routes.size

  is_cell(@layout.cells, to.x, to.y)
    and Journey { ..@journey(runner), x: to.x, y: to.y }.has_route()
}

// A runner's journey, if the mover were on that cell and the wall were built.
spec fn Race.journey_after(self, mover: Int, to: Cell, wall: Wall, runner: Int) -> Journey<w, h> {
  require 0 <= runner < @routes.size

  journey = @journey_with(wall, runner)
  if runner == mover { Journey { ..journey, x: to.x, y: to.y } } else { journey }
}

// The rule for a move with a wall.
spec fn Race.allows_both(self, mover: Int, to: Cell, wall: Wall) -> Bool {
  require 0 <= mover < @routes.size

  @allows_move(mover, to)
    and @has_room_for(wall)
    and every r in 0..@routes.size { @journey_after(mover, to, wall, r).has_route() }
}

// Whether this is the reason to refuse the move, or else a true reason to refuse the wall after it.
spec fn Race.refuses_both(self, mover: Int, to: Cell, wall: Wall, reason: Refusal) -> Bool {
  require 0 <= mover < @routes.size

  if not is_cell(@layout.cells, to.x, to.y) { return reason is :not_a_cell }
  if not @allows_move(mover, to) { return reason == :traps(mover) }
  :traps(r) = reason else return @refuses(wall, reason)
  0 <= r < @routes.size
    and @has_room_for(wall)
    and not @journey_after(mover, to, wall, r).has_route()
    and every earlier in 0..r { @journey_after(mover, to, wall, earlier).has_route() }
}

spec fn Race.has_legal_walls(self, set: WallSet<w, h>) -> Bool {
  set.is_tidy() and every wall: Wall { set.holds(wall) == @allows(wall) }
}

// Whether the survey has the legal walls, exactly what each adds to every runner's distance, and
// those that add something.
spec fn Race.is_surveyed_by(self, survey: Survey<w, h>) -> Bool {
  opaque
  @has_legal_walls(survey.legal)
    and survey.runner_count == @routes.size
    and (every wall: Wall {
      every r in 0..@routes.size {
        if survey.legal.holds(wall) {
          survey.steps_added(wall, r) >= 0
            and @journey_with(wall, r).takes(@routes[r].length + survey.steps_added(wall, r))
        }
      }
    })
    and survey.delaying.is_tidy()
    and every wall: Wall {
      survey.delaying.holds(wall)
        == (survey.legal.holds(wall)
          and any r in 0..@routes.size { survey.steps_added(wall, r) != 0 })
    }
}

spec fn Survey.steps_added(self, wall: Wall, runner: Int) -> Int {
  @delays.entry(runner, index_of<w, h>(wall))
}

// Whether this is the earlier race with the wall built, and with nobody moved.
spec fn Race.is_with_wall(self, earlier: Race<w, h>, wall: Wall) -> Bool {
  opaque
  @routes.size == earlier.routes.size
    and (every r in 0..@routes.size { @routes[r].start == earlier.routes[r].start })
    and (every x in 0..w {
      every y in 0..h {
        every side: Side {
          @floor().is_open(x, y, side) == earlier.floor_with(wall).is_open(x, y, side)
        }
      }
    })
    and every x in 0..w {
      every y in 0..h {
        @is_filled(x, y)
          == (earlier.is_filled(x, y) or any p: setup.Post {
            setup.is_joint(earlier.segments(wall), p) and wall.x + p.x == x and wall.y + p.y == y
          })
      }
    }
}

// Whether this is the start of the game that the setup describes.
spec fn Race.begins(self, game: Setup) -> Bool {
  opaque
  @layout.shapes == game.shapes
    and @history.size == 0
    and @routes.size == game.runners.size
    and (every x in 0..w {
      every y in 0..h {
        not @is_filled(x, y) and is_cell(@layout.cells, x, y) != is_listed(game.holes, x, y)
      }
    })
    and (every x in 0..w {
      every y in 0..h {
        every side: Side {
          @floor().is_open(x, y, side) == geometry.is_passage(@layout.cells, x, y, side)
        }
      }
    })
    and every r in 0..@routes.size {
      journey = @journey(r)
      journey.x == game.runners[r].start.x
        and journey.y == game.runners[r].start.y
        and every x in 0..w {
          every y in 0..h {
            journey.is_goal(x, y) == is_listed(game.runners[r].goals, x, y)
          }
        }
    }
}

// Whether each hole is inside the rectangle, and each start and goal is a cell of the board.
spec fn has_only_cells<w, h>(game: Setup) -> Bool {
  (every hole in game.holes { 0 <= hole.x < w and 0 <= hole.y < h })
    and every runner in game.runners {
      is_square<w, h>(game, runner.start.x, runner.start.y)
        and every goal in runner.goals { is_square<w, h>(game, goal.x, goal.y) }
    }
}

// Whether this is a true reason to refuse the setup.
spec fn is_fault_of<w, h>(game: Setup, fault: SetupError) -> Bool {
  opaque
  match fault {
    :off_board(cell) => (game.holes.has(cell) and not (0 <= cell.x < w and 0 <= cell.y < h))
      or (not is_square<w, h>(game, cell.x, cell.y)
        and any runner in game.runners { runner.start == cell or runner.goals.has(cell) })
    :no_route(r) => 0 <= r < game.runners.size and any journey: Journey<w, h> {
      is_journey_of(game, game.runners[r], journey) and not journey.has_route()
    }
  }
}

// Whether this is the runner's journey before any wall is built.
spec fn is_journey_of<w, h>(game: Setup, runner: Runner, journey: Journey<w, h>) -> Bool {
  opaque
  journey.x == runner.start.x
    and journey.y == runner.start.y
    and (every x in 0..w {
      every y in 0..h { journey.is_goal(x, y) == is_listed(runner.goals, x, y) }
    })
    and every x in 0..w {
      every y in 0..h {
        journey.floor.is_open(x, y, :top)
            == (is_square<w, h>(game, x, y) and is_square<w, h>(game, x, y - 1))
          and journey.floor.is_open(x, y, :left)
            == (is_square<w, h>(game, x, y) and is_square<w, h>(game, x - 1, y))
      }
    }
}

spec fn is_square<w, h>(game: Setup, x: Int, y: Int) -> Bool {
  0 <= x < w and 0 <= y < h and not is_listed(game.holes, x, y)
}

spec fn is_listed(cells: [Cell], x: Int, y: Int) -> Bool {
  any cell in cells { cell.x == x and cell.y == y }
}

// Whether undo would turn this race into that one.
spec fn Race.is_one_turn_after(self, earlier: Race<w, h>) -> Bool {
  identical(@layout, earlier.layout) and @state().undone(@layout) == earlier.state()
}

// The rest are the rules for positions.

// Whether the wall is along this side of the cell (x, y).
spec fn lies_on(shapes: [Shape], wall: Wall, x: Int, y: Int, side: Side) -> Bool {
  opaque
  any s in segments_of(shapes, wall) { wall.x + s.x == x and wall.y + s.y == y and s.side == side }
}

// Whether the wall runs through, or bends at, the top left corner of (x, y).
spec fn fills_corner(shapes: [Shape], wall: Wall, x: Int, y: Int) -> Bool {
  opaque
  any p: setup.Post {
    setup.is_joint(segments_of(shapes, wall), p) and wall.x + p.x == x and wall.y + p.y == y
  }
}

spec fn do_overlap<w, h>(shapes: [Shape], a: Wall, b: Wall) -> Bool {
  opaque
  any x in 0..w {
    any y in 0..h {
      any side: Side {
        lies_on(shapes, a, x, y, side) and lies_on(shapes, b, x, y, side)
      }
    }
  }
}

spec fn do_cross<w, h>(shapes: [Shape], a: Wall, b: Wall) -> Bool {
  opaque
  any x in 0..w {
    any y in 0..h {
      fills_corner(shapes, a, x, y) and fills_corner(shapes, b, x, y)
    }
  }
}

// Why there's no room for the wall among the others, or none if there is.
spec fn obstacle<w, h>(board: Layout<w, h>, others: [Wall], wall: Wall) -> Refusal? {
  if not fits_on(board, wall) { return :does_not_fit }
  if any other in others { do_overlap<w, h>(board.shapes, other, wall) } { return :overlaps }
  if any other in others { do_cross<w, h>(board.shapes, other, wall) } { return :crosses }
  none
}

// Whether the walls fit, and no two overlap or cross.
spec fn can_stand<w, h>(board: Layout<w, h>, walls: [Wall]) -> Bool {
  opaque
  (every wall in walls { fits_on(board, wall) }) and every j in 0..walls.size {
    every i in 0..j {
      not do_overlap<w, h>(board.shapes, walls[i], walls[j])
        and not do_cross<w, h>(board.shapes, walls[i], walls[j])
    }
  }
}

// Whether the open edges are just those between two cells that none of the walls lies on.
spec fn are_left_open<w, h>(open: Edges<w, h>, board: Layout<w, h>, walls: [Wall]) -> Bool {
  opaque
  every x in 0..w {
    every y in 0..h {
      every side: Side {
        Floor { open }.is_open(x, y, side)
          == (geometry.is_passage(board.cells, x, y, side)
            and not any wall in walls { lies_on(board.shapes, wall, x, y, side) })
      }
    }
  }
}

// Whether the posts are just those that the walls fill.
spec fn are_filled<w, h>(joints: Cells<w, h>, board: Layout<w, h>, walls: [Wall]) -> Bool {
  opaque
  every x in 0..w {
    every y in 0..h {
      has_number(joints, number<w>(x, y))
        == any wall in walls { fills_corner(board.shapes, wall, x, y) }
    }
  }
}

// Whether the runner would have a route in this position.
spec fn has_route_in<w, h>(board: Layout<w, h>, position: Position, runner: Int) -> Bool {
  opaque
  cell = position.cells.get(runner) else return false
  goals = board.goals.get(runner) else return false
  any open: Edges<w, h> {
    are_left_open(open, board, position.walls)
      and Journey { floor: Floor { open }, x: cell.x, y: cell.y, goals }.has_route()
  }
}

spec fn are_cells<w, h>(board: Layout<w, h>, cells: [Cell]) -> Bool {
  every cell in cells { is_cell(board.cells, cell.x, cell.y) }
}

// The rule for positions.
spec fn Race.accepts(self, position: Position) -> Bool {
  position.cells.size == @routes.size
    and are_cells(@layout, position.cells)
    and can_stand(@layout, position.walls)
    and every r in 0..@routes.size { has_route_in(@layout, position, r) }
}

// Whether this is the first reason to refuse the position.
spec fn Race.rejects(self, position: Position, error: PositionError) -> Bool {
  is_counted = position.cells.size == @routes.size
  match error {
    :wrong_cell_count => not is_counted
    :not_on_a_cell(r) => is_counted and is_first_stray(@layout, position.cells, r)
    :bad_wall(i, reason) => is_counted
      and are_cells(@layout, position.cells)
      and is_first_bad_wall(@layout, position.walls, i, reason)
    :no_route(r) => is_counted
      and are_cells(@layout, position.cells)
      and can_stand(@layout, position.walls)
      and 0 <= r < @routes.size
      and not has_route_in(@layout, position, r)
      and every earlier in 0..r { has_route_in(@layout, position, earlier) }
  }
}

spec fn is_first_stray<w, h>(board: Layout<w, h>, cells: [Cell], r: Int) -> Bool {
  0 <= r < cells.size
    and are_cells(board, cells[..r])
    and not is_cell(board.cells, cells[r].x, cells[r].y)
}

spec fn is_first_bad_wall<w, h>(
  board: Layout<w, h>,
  walls: [Wall],
  i: Int,
  reason: Refusal,
) -> Bool {
  0 <= i < walls.size
    and can_stand(board, walls[..i])
    and obstacle(board, walls[..i], walls[i]) == reason
}

// Whether the race has just these walls, in any order, and its runners are on these cells.
spec fn Race.is_at(self, position: Position) -> Bool {
  is_permutation(position.walls, @walls)
    and position.cells.size == @routes.size
    and every r in 0..@routes.size {
      position.cells[r].x == @journey(r).x and position.cells[r].y == @journey(r).y
    }
}

spec fn comes_before(a: Wall, b: Wall) -> Bool {
  a.shape < b.shape or (a.shape == b.shape and (a.y < b.y or (a.y == b.y and a.x < b.x)))
}

// Whether the two races have the same board, shapes and goals. No call changes those.
internal spec fn Race.has_board_of(self, other: Race<w, h>) -> Bool {
  identical(@layout, other.layout)
}

// Whether two setups have the same holes, the same shapes and the same goals for each runner,
// however those cells are listed, and wherever the runners start.
internal spec fn have_same_rules(a: Setup, b: Setup) -> Bool {
  a.shapes == b.shapes
    and (every cell: Cell { a.holes.has(cell) == b.holes.has(cell) })
    and a.runners.size == b.runners.size
    and every r in 0..a.runners.size {
      every cell: Cell { a.runners[r].goals.has(cell) == b.runners[r].goals.has(cell) }
    }
}
