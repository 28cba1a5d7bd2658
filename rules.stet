// The rules of the game, as the claims on Race state them. None of this is compiled.
part of walls

spec fn Race.floor(self) -> Floor<w, h> { Floor { open: @open } }

spec fn Race.journey(self, runner: Int) -> Journey<w, h> {
  require 0 <= runner < @routes.size

  start = Int(@routes[runner].start)
  Journey {
    floor: @floor(),
    x: x_of<w, h>(start),
    y: y_of<w, h>(start),
    goals: @layout.goals[runner],
  }
}

spec fn Race.segments(self, wall: Wall) -> [Segment] {
  if @layout.shapes.get(wall.shape) is some(shape) { shape.segments } else { [] }
}

// The floor and a runner's journey, if the wall were built.
spec fn Race.floor_with(self, wall: Wall) -> Floor<w, h> {
  Floor { open: @open, wall: @segments(wall), x: wall.x, y: wall.y }
}

spec fn Race.journey_with(self, wall: Wall, runner: Int) -> Journey<w, h> {
  require 0 <= runner < @routes.size

  Journey { ..@journey(runner), floor: @floor_with(wall) }
}

// Whether a wall runs through, or bends at, the top left corner of (x, y).
spec fn Race.is_filled(self, x: Int, y: Int) -> Bool { has_number(@joints, number<w>(x, y)) }

spec fn Race.is_fit(self, wall: Wall) -> Bool {
  0 <= wall.shape < @layout.shapes.size and fits(@layout.cells, @segments(wall), wall.x, wall.y)
}

spec fn Race.overlaps_none(self, wall: Wall) -> Bool {
  every s in @segments(wall) { @floor().is_open(wall.x + s.x, wall.y + s.y, s.side) }
}

spec fn Race.crosses_none(self, wall: Wall) -> Bool {
  every p: setup.Post {
    if setup.is_joint(@segments(wall), p) { not @is_filled(wall.x + p.x, wall.y + p.y) }
  }
}

spec fn Race.has_room_for(self, wall: Wall) -> Bool {
  @is_fit(wall) and @overlaps_none(wall) and @crosses_none(wall)
}

// The rule for walls.
spec fn Race.allows(self, wall: Wall) -> Bool {
  opaque
  @has_room_for(wall)
    and every runner in 0..@routes.size { @journey_with(wall, runner).has_route() }
}

// Whether this is a true reason to refuse the wall.
spec fn Race.refuses(self, wall: Wall, reason: Refusal) -> Bool {
  opaque
  match reason {
    :does_not_fit => not @is_fit(wall)
    :overlaps => @is_fit(wall) and not @overlaps_none(wall)
    :crosses => @is_fit(wall) and not @crosses_none(wall)
    :traps(r) => 0 <= r < @routes.size
      and @has_room_for(wall)
      and not @journey_with(wall, r).has_route()
      and every earlier in 0..r { @journey_with(wall, earlier).has_route() }
    :not_a_cell => false
  }
}

spec fn Race.has_legal_walls(self, set: WallSet<w, h>) -> Bool {
  set.is_tidy() and every wall: Wall { set.holds(wall) == @allows(wall) }
}

// Whether the survey has the legal walls, exactly what each adds to every runner's distance, and
// those that add something.
spec fn Race.is_surveyed_by(self, survey: Survey<w, h>) -> Bool {
  opaque
  @has_legal_walls(survey.legal)
    and survey.runner_count == @routes.size
    and (every wall: Wall {
      every r in 0..@routes.size {
        if survey.legal.holds(wall) {
          survey.steps_added(wall, r) >= 0
            and @journey_with(wall, r).takes(@routes[r].length + survey.steps_added(wall, r))
        }
      }
    })
    and survey.delaying.is_tidy()
    and every wall: Wall {
      survey.delaying.holds(wall)
        == (survey.legal.holds(wall)
          and any r in 0..@routes.size { survey.steps_added(wall, r) != 0 })
    }
}

spec fn Survey.steps_added(self, wall: Wall, runner: Int) -> Int {
  @delays.entry(runner, index_of<w, h>(wall))
}

// Whether this is the earlier race with the wall built, and with nobody moved.
spec fn Race.is_with_wall(self, earlier: Race<w, h>, wall: Wall) -> Bool {
  opaque
  @routes.size == earlier.routes.size
    and (every r in 0..@routes.size { @routes[r].start == earlier.routes[r].start })
    and (every x in 0..w {
      every y in 0..h {
        every side: Side {
          @floor().is_open(x, y, side) == earlier.floor_with(wall).is_open(x, y, side)
        }
      }
    })
    and every x in 0..w {
      every y in 0..h {
        @is_filled(x, y)
          == (earlier.is_filled(x, y) or any p: setup.Post {
            setup.is_joint(earlier.segments(wall), p) and wall.x + p.x == x and wall.y + p.y == y
          })
      }
    }
}

// Whether this is the start of the game that the setup describes.
spec fn Race.begins(self, game: Setup) -> Bool {
  opaque
  @layout.shapes == game.shapes
    and @history.size == 0
    and @routes.size == game.runners.size
    and (every x in 0..w {
      every y in 0..h {
        not @is_filled(x, y) and is_cell(@layout.cells, x, y) != is_listed(game.holes, x, y)
      }
    })
    and (every x in 0..w {
      every y in 0..h {
        every side: Side {
          @floor().is_open(x, y, side) == geometry.is_passage(@layout.cells, x, y, side)
        }
      }
    })
    and every r in 0..@routes.size {
      journey = @journey(r)
      journey.x == game.runners[r].start.x
        and journey.y == game.runners[r].start.y
        and every x in 0..w {
          every y in 0..h {
            journey.is_goal(x, y) == is_listed(game.runners[r].goals, x, y)
          }
        }
    }
}

// Whether each hole is inside the rectangle, and each start and goal is a cell of the board.
spec fn has_only_cells<w, h>(game: Setup) -> Bool {
  (every hole in game.holes { 0 <= hole.x < w and 0 <= hole.y < h })
    and every runner in game.runners {
      is_square<w, h>(game, runner.start.x, runner.start.y)
        and every goal in runner.goals { is_square<w, h>(game, goal.x, goal.y) }
    }
}

// Whether this is a true reason to refuse the setup.
spec fn is_fault_of<w, h>(game: Setup, fault: SetupError) -> Bool {
  opaque
  match fault {
    :off_board(cell) => (game.holes.has(cell) and not (0 <= cell.x < w and 0 <= cell.y < h))
      or (not is_square<w, h>(game, cell.x, cell.y)
        and any runner in game.runners { runner.start == cell or runner.goals.has(cell) })
    :no_route(r) => 0 <= r < game.runners.size and any journey: Journey<w, h> {
      is_journey_of(game, game.runners[r], journey) and not journey.has_route()
    }
  }
}

// Whether this is the runner's journey before any wall is built.
spec fn is_journey_of<w, h>(game: Setup, runner: Runner, journey: Journey<w, h>) -> Bool {
  opaque
  journey.x == runner.start.x
    and journey.y == runner.start.y
    and (every x in 0..w {
      every y in 0..h { journey.is_goal(x, y) == is_listed(runner.goals, x, y) }
    })
    and every x in 0..w {
      every y in 0..h {
        journey.floor.is_open(x, y, :top)
            == (is_square<w, h>(game, x, y) and is_square<w, h>(game, x, y - 1))
          and journey.floor.is_open(x, y, :left)
            == (is_square<w, h>(game, x, y) and is_square<w, h>(game, x - 1, y))
      }
    }
}

spec fn is_square<w, h>(game: Setup, x: Int, y: Int) -> Bool {
  0 <= x < w and 0 <= y < h and not is_listed(game.holes, x, y)
}

spec fn is_listed(cells: [Cell], x: Int, y: Int) -> Bool {
  any cell in cells { cell.x == x and cell.y == y }
}

// Whether undo would turn this race into that one.
spec fn Race.is_one_turn_after(self, earlier: Race<w, h>) -> Bool {
  identical(@layout, earlier.layout) and @state().undone(@layout) == earlier.state()
}
