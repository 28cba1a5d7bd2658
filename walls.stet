// Legal walls, and how much each would delay every runner, for wall-placing race games such as
// Quoridor. Start with Race.new.

pub module

part survey

import cpu/simd512
import ./bits { Cells, only }
import ./delays { Delays }
import ./edges { Edges, edge_at, edges_among, posts_on }
import ./floods { lanes }
import ./groups { Groups }
import ./layout { Layout, cell_at }
import ./lists { push_snugly }
import ./route { Routes, TwoWays, find_routes }
import ./setup
import ./stencil { Anchors }
import ./trials { Trials, squad_size }
import ./wall_set

pub type Cell = setup.Cell
pub type Runner = setup.Runner
pub type Segment = setup.Segment
pub type Setup = setup.Setup
pub type Shape = setup.Shape
pub type Side = setup.Side
pub type Wall = setup.Wall
pub type WallIterator<w, h> = wall_set.WallIterator<w, h>
pub type WallSet<w, h> = wall_set.WallSet<w, h>

// A position on a board that is w cells wide and h high. Every runner always has a route.
// Runners are numbered in the order of the setup's list. Copies share the board's tables.
pub type Race<w, h> {
  layout: Frozen<Layout<w, h>>,
  open: Edges<w, h>,
  // The posts that walls run through, or bend at.
  joints: Cells<w, h>,
  groups: Groups<w, h>,
  // Each runner's cell, and two of its shortest routes.
  routes: List<Routes<w, h>>,
  history: List<Turn> = [],
  replaced: List<Replaced<w, h>> = [],
}

// What undo needs: the index of the wall, and how many runners had their routes replaced. A move
// has the layout's `no_wall`, so that both kinds of turn are taken back without a branch.
type Turn { wall: u32, replaced_count: u32 }

type Replaced<w, h> { runner: u32, routes: Routes<w, h> }

// Why a wall or a move was refused. `traps` holds the first runner that would have no route.
pub type Refusal = does_not_fit | overlaps | crosses | not_a_cell | traps(Int)

Refusal is Shown {
  fn text(self) -> Text {
    match self {
      :does_not_fit => "the wall doesn't fit on the board"
      :overlaps => "the wall overlaps another"
      :crosses => "the wall crosses another"
      :not_a_cell => "that isn't a cell of the board"
      :traps(runner) => "runner {runner} would have no route to a goal"
    }
  }
}

// Why a setup was refused. `no_route` holds the runner's number.
pub type SetupError = off_board(Cell) | no_route(Int)

SetupError is Shown {
  fn text(self) -> Text {
    match self {
      :off_board(cell) => "({cell.x}, {cell.y}) isn't a cell of the board"
      :no_route(runner) => "runner {runner} has no route to a goal"
    }
  }
}

// Starts a race with no walls.
pub fn Race.new(game: Setup) -> Race<w, h> fails SetupError {
  require w > 0, h > 0

  var holes = Cells<w, h>.empty()
  for hole in game.holes {
    holes =
      holes.union(only<w, h>(layout.number_at<w, h>(hole.x, hole.y) else fail :off_board(hole)))
  }

  var board = Layout<w, h>.new(holes, game.shapes)
  var goals = List<Cells<w, h>>()
  var routes = List<Routes<w, h>>()
  for number, runner in game.runners {
    at = board.number_of(runner.start) else fail :off_board(runner.start)
    var cells = Cells<w, h>.empty()
    for goal in runner.goals {
      cells = cells.union(only<w, h>(board.number_of(goal) else fail :off_board(goal)))
    }

    found = find_routes(board.passages, u32(at), TwoWays<w, h>.of(cells))
    routes.push(found else fail :no_route(number))
    goals.push(cells)
  }

  board.set_goals(goals)
  Race {
    groups: Groups<w, h>.new(board.borders(), board.stencils),
    open: board.passages,
    layout: Frozen.of(board),
    joints: Cells<w, h>.empty(),
    routes,
  }
}

pub fn Race.runner_count(self) -> Size { @routes.size }

pub fn Race.position(self, runner: Int) -> Cell {
  require w > 0, 0 <= runner < @runner_count()

  cell_at<w>(@routes[runner].start)
}

// The number of steps from the runner to its nearest goal, ignoring other runners.
pub fn Race.distance(self, runner: Int) -> Int {
  require 0 <= runner < @runner_count()

  @routes[runner].length
}

// Whether two cells are neighbors with no wall between them. Runners aren't obstacles.
pub fn Race.can_step(self, from: Cell, to: Cell) -> Bool {
  start = @layout.number_of(from) else return false
  end = @layout.number_of(to) else return false
  (arm, bit) = match ((from.x - to.x).abs(), (from.y - to.y).abs()) {
    (1, 0) => edge_at<w, h>(max(start, end), :left)
    (0, 1) => edge_at<w, h>(max(start, end), :top)
    else => return false
  }

  @open.has(arm, bit)
}

// Builds a wall if it's legal. Otherwise it fails, and changes nothing.
pub simd fn Race.place(edit self, wall: Wall) fails Refusal {
  require w > 0, h > 0
  tested claim if fails { identical(self, old self) }

  simd512.enable()
  index = @layout.index_of(wall) else fail :does_not_fit
  edges = @layout.edges[index]
  if not edges.without(@open).is_empty() { fail :overlaps }
  if @layout.joints[index].meets(@joints) { fail :crosses }

  @toggle_wall(index)
  replaced_before = @replaced.size
  for runner in 0..@routes.size {
    // A wall can't make a route shorter, so one that it misses is still a shortest route.
    if @routes[runner].may_cross(edges) and not @reroute(runner, @routes[runner].start) {
      @take_back(Turn { wall: u32(index), replaced_count: u32(@replaced.size - replaced_before) })
      fail :traps(runner)
    }
  }

  @groups.add_wall(posts_on(edges), @layout.stencils)
  push_snugly(edit @history, Turn {
    wall: u32(index),
    replaced_count: u32(@replaced.size - replaced_before),
  })
}

// Puts a runner on any cell that has a route to its goals. Otherwise it fails, and changes nothing.
// How far a runner may go in a turn is up to the game, which can ask can_step.
pub simd fn Race.move_runner(edit self, runner: Int, to: Cell) fails Refusal {
  require w > 0, h > 0, 0 <= runner < @runner_count()
  claim if fails { identical(self, old self) } else { @position(runner) == to }

  simd512.enable()
  start = @layout.number_of(to) else fail :not_a_cell
  if not @reroute(runner, u32(start)) { fail :traps(runner) }
  push_snugly(edit @history, Turn { wall: u32(@layout.no_wall()), replaced_count: 1 })
}

// The number of walls and moves that can be taken back.
pub fn Race.turn_count(self) -> Size { @history.size }

// Takes back the latest wall or move. It never floods.
pub simd fn Race.undo(edit self) {
  require @turn_count() > 0

  turn = @history[@history.size - 1]
  @history.truncate(@history.size - 1)
  @take_back(turn)
  @groups.remove_last_walls(Int(turn.wall != @layout.no_wall()), @layout.stencils.size)
}

// Builds a wall that isn't there, or removes one that is.
inline fn Race.toggle_wall(edit self, index: Int) {
  @open.toggle(@layout.edges[index])
  @joints.toggle(@layout.joints[index])
}

// Replaces the runner's routes with ones from this start, or returns false if there are none.
inline fn Race.reroute(edit self, runner: Int, start: u32) -> Bool {
  routes = find_routes(@open, start, @layout.goals[runner]) else return false
  push_snugly(edit @replaced, Replaced { runner: u32(runner), routes: @routes[runner] })
  @routes[runner] = routes
  true
}

inline fn Race.take_back(edit self, turn: Turn) {
  @toggle_wall(turn.wall)

  // One turn replaces a runner's routes at most once, so the order doesn't matter.
  kept = @replaced.size - turn.replaced_count
  for earlier in @replaced[kept..] { @routes[earlier.runner] = earlier.routes }
  @replaced.truncate(kept)
}
