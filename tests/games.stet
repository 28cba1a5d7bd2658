// Setups for the tests.
import random { Rng }
import walls { Cell, Position, Race, Runner, Segment, Setup, Shape, Wall }

// Quoridor's walls, with a runner in the middle of the bottom row and one in the top row.
pub fn quoridor(width: Size, height: Size) -> Setup {
  require width > 0, height > 0

  Setup {
    shapes: [Shape.horizontal(2), Shape.vertical(2)],
    runners: [
      Runner { start: Cell { x: width / 2, y: height - 1 }, goals: row(width, 0) },
      Runner { start: Cell { x: width / 2, y: 0 }, goals: row(width, height - 1) },
    ],
  }
}

// Quoridor with a runner in the middle of each side of a square board.
pub fn four_way_quoridor(side: Size) -> Setup {
  require side > 0

  var setup = quoridor(side, side)
  setup.runners.push(Runner { start: Cell { x: 0, y: side / 2 }, goals: column(side, side - 1) })
  setup.runners.push(Runner { start: Cell { x: side - 1, y: side / 2 }, goals: column(side, 0) })
  setup
}

// A game for four on an 11 by 11 board, with a few holes, and an L that can be turned any way.
pub fn quarry() -> Setup {
  var setup = four_way_quoridor(11)
  setup.holes = [(2, 3), (7, 2), (5, 5), (3, 8), (8, 7)].map(((x, y)) => Cell { x, y })
  for (x, y) in [(0, 0), (1, 0), (0, 1), (1, 1)] {
    setup.shapes.push(Shape.of([Segment { side: :top, x: 0, y }, Segment { side: :left, x, y: 0 }]))
  }

  setup
}

fn row(width: Size, y: Int) -> List<Cell> { List.filled_by(width, x => Cell { x, y }) }

fn column(height: Size, x: Int) -> List<Cell> { List.filled_by(height, y => Cell { x, y }) }

// The cells that the runner can step to.
pub fn neighbors<w, h>(race: Race<w, h>, runner: Int) -> List<Cell> {
  from = race.position(runner)
  [(0, -1), (0, 1), (-1, 0), (1, 0)]
    .map(((dx, dy)) => Cell { x: from.x + dx, y: from.y + dy })
    .filter(to => race.can_step(from, to))
}

pub fn random_cell(edit rng: Rng, width: Int, height: Int) -> Cell {
  Cell { x: rng.below(width), y: rng.below(height) }
}

// It may be just off the board.
pub fn nearby_cell(edit rng: Rng, width: Int, height: Int) -> Cell {
  Cell { x: rng.between(-1, width), y: rng.between(-1, height) }
}

// A wall that's close enough to the cell to be in a runner's way. It may not fit.
pub fn wall_near(edit rng: Rng, cell: Cell, shapes: Int) -> Wall {
  Wall { shape: rng.below(shapes), x: cell.x + rng.between(-1, 1), y: cell.y + rng.between(-1, 1) }
}

// The position with a few walls gone, a few new ones and some runners moved. It may be a bad one,
// in any number of ways.
pub fn disturbed(
  edit rng: Rng,
  position: Position,
  shapes: Int,
  width: Int,
  height: Int,
) -> Position {
  var walls = copy position.walls, cells = copy position.cells
  rng.shuffle(edit walls)
  walls.truncate(max(0, walls.size - rng.below(3)))
  for _ in 0..rng.below(3) {
    Cell { x, y } = random_cell(edit rng, width, height)
    walls.insert(rng.below(walls.size + 1), Wall { shape: rng.below(shapes), x, y })
  }

  for edit cell in cells {
    if rng.chance(0.2) { cell = nearby_cell(edit rng, width, height) }
  }

  if rng.chance(0.02) { _ = cells.pop() }
  if rng.chance(0.02) { cells.push(random_cell(edit rng, width, height)) }
  Position { walls, cells }
}

// Tries a turn of any kind, or takes one back.
pub fn play_on<w, h>(edit rng: Rng, edit race: Race<w, h>, shapes: Int) {
  (runner, to) = (rng.below(race.runner_count()), random_cell(edit rng, w, h))
  wall = wall_near(edit rng, to, shapes)
  match rng.below(5) {
    0 => race.place(wall) catch _ {}
    1 => race.move_runner(runner, to) catch _ {}
    2 => race.move_and_place(runner, to, wall) catch _ {}
    3 => race.set_position(disturbed(edit rng, race.read_position(), shapes, w, h)) catch _ {}
    else => if race.turn_count() > 0 { race.undo() }
  }
}

// Any holes, shapes, runners and goals. The holes may leave a runner with no route.
pub fn random_setup(edit rng: Rng, width: Int, height: Int) -> Setup {
  var setup = Setup { shapes: [], runners: [] }
  (most_shapes, most_runners) = if rng.chance(0.2) { (5, 9) } else { (3, 4) }
  for _ in 0..rng.between(1, most_shapes) { setup.shapes.push(random_shape(edit rng)) }
  for _ in 0..rng.between(1, most_runners) {
    start = random_cell(edit rng, width, height)
    goals = List.filled_by(rng.between(1, 3), _ => random_cell(edit rng, width, height))
    setup.runners.push(Runner { start, goals })
  }

  for _ in 0..rng.below(1 + width * height / 5) {
    hole = random_cell(edit rng, width, height)
    if setup.runners.all(runner => runner.start != hole and not runner.goals.has(hole)) {
      setup.holes.push(hole)
    }
  }

  setup
}

// A line, a closed box, or a few segments that may bend, branch or not touch at all.
pub fn random_shape(edit rng: Rng) -> Shape {
  match rng.below(8) {
    0 | 1 => Shape.horizontal(rng.between(1, 3))
    2 | 3 => Shape.vertical(rng.between(1, 3))
    4 => box()
    else => Shape.of(List.filled_by(rng.between(2, 5), _ => random_segment(edit rng)))
  }
}

fn random_segment(edit rng: Rng) -> Segment {
  Segment { side: if rng.chance(0.5) { :top } else { :left }, x: rng.below(2), y: rng.below(3) }
}

// All four sides of a cell.
pub fn box() -> Shape {
  Shape.of([
    Segment { side: :top, x: 0, y: 0 },
    Segment { side: :top, x: 0, y: 1 },
    Segment { side: :left, x: 0, y: 0 },
    Segment { side: :left, x: 1, y: 0 },
  ])
}
