// Legal walls, and how much each would delay every runner, for wall-placing race games such as
// Quoridor. Start with Race.new.

pub module

import ./bits { Bits }
import ./edges { Edges }
import ./layout { Footprint, Layout, cell_at }
import ./route { Route, find_route }
import ./setup

pub type Cell = setup.Cell
pub type Runner = setup.Runner
pub type Segment = setup.Segment
pub type Setup = setup.Setup
pub type Shape = setup.Shape
pub type Side = setup.Side
pub type Wall = setup.Wall

// A position on a board that is w cells wide and h high. Every runner always has a route.
// Runners are numbered in the order of the setup's list. Copies share the board's tables.
pub type Race<w, h> {
  layout: Frozen<Layout<w, h>>,
  built: Footprint<w, h>,
  goals: List<Bits<w, h>>,
  tracks: List<Track<w, h>>,
}

// The bit of a runner's cell, and one of its shortest routes.
type Track<w, h> { at: Int, route: Route<w, h> }

// Why a setup was refused. `no_route` holds the runner's number.
pub type SetupError = off_board(Cell) | no_route(Int)

SetupError is Shown {
  fn text(self) -> Text {
    match self {
      :off_board(cell) => "({cell.x}, {cell.y}) isn't a cell of the board"
      :no_route(runner) => "runner {runner} has no route to a goal"
    }
  }
}

// Starts a race with no walls.
pub fn Race.new(game: Setup) -> Race<w, h> fails SetupError {
  require w > 0, h > 0

  var cells = Bits<w, h>.empty()
  for bit in 0..w * h { cells.add(bit) }
  for hole in game.holes {
    cells.remove(layout.bit_at<w, h>(hole.x, hole.y) else fail :off_board(hole))
  }

  var race = Race {
    layout: Frozen.of(Layout<w, h>.new(cells, game.shapes)),
    built: Footprint { edges: Edges<w, h>.empty(), joints: Bits<w, h>.empty() },
    goals: [],
    tracks: [],
  }

  for runner in game.runners { race.add_runner(runner) }
  race
}

fn Race.add_runner(edit self, runner: Runner) fails SetupError {
  at = @layout.bit_of(runner.start) else fail :off_board(runner.start)
  var goals = Bits<w, h>.empty()
  for goal in runner.goals { goals.add(@layout.bit_of(goal) else fail :off_board(goal)) }
  route = find_route(@open(), at, goals) else fail :no_route(@tracks.size)
  @goals.push(goals)
  @tracks.push(Track { at, route })
}

pub fn Race.runner_count(self) -> Size { @tracks.size }

pub fn Race.position(self, runner: Int) -> Cell {
  require w > 0, 0 <= runner < @runner_count()

  cell_at<w>(@tracks[runner].at)
}

// The number of steps from the runner to its nearest goal, ignoring other runners.
pub fn Race.distance(self, runner: Int) -> Int {
  require 0 <= runner < @runner_count()

  @tracks[runner].route.length
}

inline fn Race.open(self) -> Edges<w, h> { @layout.passages.without(@built.edges) }
