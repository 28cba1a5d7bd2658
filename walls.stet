// Legal walls, and how much each would delay every runner, for wall-placing race games such as
// Quoridor. Start with Race.new.

pub module

part survey

import hint
import masks
import cpu/simd512
import ./bits { Cells, only }
import ./edges { Edges, edge_at, posts_amid }
import ./floods { lanes }
import ./layout { Layout, cell_at }
import ./route { Routes, TwoWays, find_routes }
import ./setup
import ./stencil { as_posts }
import ./trials { Trials, squad_size }
import ./wall_set

pub type Cell = setup.Cell
pub type Runner = setup.Runner
pub type Segment = setup.Segment
pub type Setup = setup.Setup
pub type Shape = setup.Shape
pub type Side = setup.Side
pub type Wall = setup.Wall
pub type WallIterator<w, h> = wall_set.WallIterator<w, h>
pub type WallSet<w, h> = wall_set.WallSet<w, h>

// A position on a board that is w cells wide and h high. Every runner always has a route.
// Runners are numbered in the order of the setup's list. Copies share the board's tables.
pub type Race<w, h> {
  layout: Frozen<Layout<w, h>>,
  open: Edges<w, h>,
  // The posts that walls run through, or bend at.
  joints: Cells<w, h>,
  tracks: List<Track<w, h>>,
  history: List<Turn> = [],
  // The tracks that the turns in the history replaced, each with its runner's number.
  replaced: List<(Int, Track<w, h>)> = [],
}

// The number of a runner's cell, and two of its shortest routes.
type Track<w, h> { at: u32, routes: Routes<w, h> }

// What undo needs: the index of the wall, if one was placed, and how long `replaced` was before.
type Turn { wall: Int?, replaced_size: Size }

// Why a wall or a move was refused. `traps` holds the first runner that would have no route.
pub type Refusal = does_not_fit | overlaps | crosses | not_a_cell | traps(Int)

Refusal is Shown {
  fn text(self) -> Text {
    match self {
      :does_not_fit => "the wall doesn't fit on the board"
      :overlaps => "the wall overlaps another"
      :crosses => "the wall crosses another"
      :not_a_cell => "that isn't a cell of the board"
      :traps(runner) => "runner {runner} would have no route to a goal"
    }
  }
}

// Why a setup was refused. `no_route` holds the runner's number.
pub type SetupError = off_board(Cell) | no_route(Int)

SetupError is Shown {
  fn text(self) -> Text {
    match self {
      :off_board(cell) => "({cell.x}, {cell.y}) isn't a cell of the board"
      :no_route(runner) => "runner {runner} has no route to a goal"
    }
  }
}

// Starts a race with no walls.
pub fn Race.new(game: Setup) -> Race<w, h> fails SetupError {
  require w > 0, h > 0

  var holes = Cells<w, h>.empty()
  for hole in game.holes {
    holes =
      holes.union(only<w, h>(layout.number_at<w, h>(hole.x, hole.y) else fail :off_board(hole)))
  }

  var board = Layout<w, h>.new(holes, game.shapes)
  var goals = List<Cells<w, h>>()
  var tracks = List<Track<w, h>>()
  for number, runner in game.runners {
    at = board.number_of(runner.start) else fail :off_board(runner.start)
    var cells = Cells<w, h>.empty()
    for goal in runner.goals {
      cells = cells.union(only<w, h>(board.number_of(goal) else fail :off_board(goal)))
    }

    routes = find_routes(board.passages, at, TwoWays<w, h>.of(cells)) else fail :no_route(number)
    goals.push(cells)
    tracks.push(Track { at: u32(at), routes })
  }

  board.set_goals(goals)
  Race { open: board.passages, layout: Frozen.of(board), joints: Cells<w, h>.empty(), tracks }
}

pub fn Race.runner_count(self) -> Size { @tracks.size }

pub fn Race.position(self, runner: Int) -> Cell {
  require w > 0, 0 <= runner < @runner_count()

  cell_at<w>(@tracks[runner].at)
}

// The number of steps from the runner to its nearest goal, ignoring other runners.
pub fn Race.distance(self, runner: Int) -> Int {
  require 0 <= runner < @runner_count()

  @tracks[runner].routes.length
}

// Whether two cells are neighbors with no wall between them. Runners aren't obstacles.
pub fn Race.can_step(self, from: Cell, to: Cell) -> Bool {
  start = @layout.number_of(from) else return false
  end = @layout.number_of(to) else return false
  (arm, bit) = match ((from.x - to.x).abs(), (from.y - to.y).abs()) {
    (1, 0) => edge_at<w, h>(max(start, end), :left)
    (0, 1) => edge_at<w, h>(max(start, end), :top)
    else => return false
  }

  @open.has(arm, bit)
}

// Builds a wall if it's legal. Otherwise it fails, and changes nothing.
pub fn Race.place(edit self, wall: Wall) fails Refusal {
  require w > 0, h > 0
  tested claim if fails { identical(self, old self) }

  index = @layout.index_of(wall) else fail :does_not_fit
  edges = @layout.edges[index]
  if not edges.without(@open).is_empty() { fail :overlaps }
  if @layout.joints[index].meets(@joints) { fail :crosses }
  open = @open.without(edges)

  replaced_size = @replaced.size
  for runner in 0..@tracks.size {
    // A wall can't make a route shorter, so one that it misses is still a shortest route.
    if not @tracks[runner].routes.edges(0).union(@tracks[runner].routes.edges(1)).meets(edges) {
      continue
    }

    at = @tracks[runner].at
    routes = find_routes(open, at, @layout.goals[runner]) else {
      @restore_tracks(replaced_size)
      fail :traps(runner)
    }

    @replace_track(runner, Track { at, routes })
  }

  @open = open
  @joints = @joints.union(@layout.joints[index])
  @history.push(Turn { wall: index, replaced_size })
}

// Puts a runner on any cell that has a route to its goals. Otherwise it fails, and changes nothing.
// How far a runner may go in a turn is up to the game, which can ask can_step.
pub fn Race.move_runner(edit self, runner: Int, to: Cell) fails Refusal {
  require w > 0, h > 0, 0 <= runner < @runner_count()
  tested claim if fails { identical(self, old self) } else { @position(runner) == to }

  at = @layout.number_of(to) else fail :not_a_cell
  routes = find_routes(@open, at, @layout.goals[runner]) else fail :traps(runner)
  @history.push(Turn { wall: none, replaced_size: @replaced.size })
  @replace_track(runner, Track { at: u32(at), routes })
}

// The number of walls and moves that can be taken back.
pub fn Race.turn_count(self) -> Size { @history.size }

// Takes back the latest wall or move. It never floods.
pub fn Race.undo(edit self) {
  require @turn_count() > 0

  turn = @history.remove(@history.size - 1)
  @restore_tracks(turn.replaced_size)
  if turn.wall is some(index) {
    @open = @open.union(@layout.edges[index])
    @joints = @joints.without(@layout.joints[index])
  }
}

inline fn Race.replace_track(edit self, runner: Int, track: Track<w, h>) {
  @replaced.push((runner, replace(edit @tracks[runner], track)))
}

inline fn Race.restore_tracks(edit self, replaced_size: Size) {
  // One turn replaces a runner's track at most once, so the order doesn't matter.
  for (runner, track) in @replaced[replaced_size..] { @tracks[runner] = track }
  @replaced.truncate(replaced_size)
}
