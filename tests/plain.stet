// The rules in the slowest and most obvious way, to check the package against. It shares only the
// package's plain data types, and must not call its code.
//
// The board is drawn on a grid of twice its size, where the cell (x, y) is the point
// (2x + 1, 2y + 1). A wall is the set of points that it fills between the cells.
import walls { Cell, Position, PositionError, Refusal, Segment, Setup, Wall }

type Point = (Int, Int)

const directions = [(1, 0), (-1, 0), (0, 1), (0, -1)]

pub data Plain {
  width: Int,
  height: Int,
  setup: Setup,
  positions: List<Cell>,
  walls: Set<Wall> = Set(),
  filled: Set<Point> = Set(),
}

pub fn Plain.new(width: Int, height: Int, setup: Setup) -> Plain {
  Plain { width, height, setup, positions: setup.runners.map(runner => runner.start) }
}

// Two games have the same rules exactly if these are equal. A set has no order and no repeats.
pub data Rules {
  width: Int,
  height: Int,
  holes: Set<Cell>,
  shapes: List<Set<Segment>>,
  goals: List<Set<Cell>>,
}

pub fn Rules.new(width: Int, height: Int, setup: Setup) -> Rules {
  Rules {
    width,
    height,
    holes: Set.of(setup.holes),
    shapes: setup.shapes.map(shape => Set.of(shape.segments)),
    goals: setup.runners.map(runner => Set.of(runner.goals)),
  }
}

pub fn Plain.has_cell(self, cell: Cell) -> Bool {
  0 <= cell.x < @width and 0 <= cell.y < @height and not @setup.holes.has(cell)
}

pub fn Plain.can_step(self, from: Cell, to: Cell) -> Bool {
  @has_cell(from)
    and @has_cell(to)
    and (from.x - to.x).abs() + (from.y - to.y).abs() == 1
    and not @filled.has((from.x + to.x + 1, from.y + to.y + 1))
}

// A breadth-first search from the runner.
pub fn Plain.distance(self, runner: Int) -> Int? {
  var queue = Deque<(Cell, Int)>(), seen = List.filled(@width * @height, false)
  queue.push_back((@positions[runner], 0))
  while queue.pop_front() is some((cell, steps)) {
    if @setup.runners[runner].goals.has(cell) { return steps }
    for (dx, dy) in directions {
      next = Cell { x: cell.x + dx, y: cell.y + dy }
      if @can_step(cell, next) and not seen[next.y * @width + next.x] {
        seen[next.y * @width + next.x] = true
        queue.push_back((next, steps + 1))
      }
    }
  }

  none
}

// The first runner that has no route.
pub fn Plain.trapped(self) -> Int? {
  for runner in 0..@positions.size {
    if @distance(runner) is none { return runner }
  }

  none
}

pub fn Plain.place(edit self, wall: Wall) fails Refusal {
  points = @points_for(wall)
  @filled.extend(points)
  if @trapped() is some(runner) {
    @filled.retain(point => not points.has(point))
    fail :traps(runner)
  }

  @walls.add(wall)
}

// The points that the wall would fill, if there's room for it.
fn Plain.points_for(self, wall: Wall) -> List<Point> fails Refusal {
  shape = @setup.shapes.get(wall.shape) else fail :does_not_fit
  var sides = List<Point>()
  for segment in shape.segments {
    cell = Cell { x: wall.x + segment.x, y: wall.y + segment.y }
    other = if segment.side is :top {
      Cell { ..cell, y: cell.y - 1 }
    } else {
      Cell { ..cell, x: cell.x - 1 }
    }

    if not (@has_cell(cell) and @has_cell(other)) { fail :does_not_fit }
    sides.push((cell.x + other.x + 1, cell.y + other.y + 1))
  }

  // A corner between cells is filled if the wall comes to it from two or more directions.
  corners = sides
    .flat_map(side => neighbors(side))
    .filter(((x, y)) => x % 2 == 0 and y % 2 == 0)
    .filter(corner => neighbors(corner).count(point => sides.has(point)) >= 2)
  if sides.any(point => @filled.has(point)) { fail :overlaps }
  if corners.any(point => @filled.has(point)) { fail :crosses }
  sides + corners
}

pub fn Plain.move_runner(edit self, runner: Int, to: Cell) fails Refusal {
  if not @has_cell(to) { fail :not_a_cell }
  from = replace(edit @positions[runner], to)
  if @distance(runner) is none {
    @positions[runner] = from
    fail :traps(runner)
  }
}

pub fn Plain.move_and_place(edit self, runner: Int, to: Cell, wall: Wall) fails Refusal {
  var next = copy self
  next.move_runner(runner, to)
  next.place(wall)
  self = next
}

pub fn Plain.set_position(edit self, position: Position) fails PositionError {
  if position.cells.size != @setup.runners.size { fail :wrong_cell_count }
  if position.cells.find_where(cell => not @has_cell(cell)) is some(runner) {
    fail :not_on_a_cell(runner)
  }

  var next = Plain { width: @width, height: @height, setup: @setup, positions: position.cells }
  for index, wall in position.walls {
    points = next.points_for(wall) catch reason { fail :bad_wall(index, reason) }
    next.filled.extend(points)
    next.walls.add(wall)
  }

  if next.trapped() is some(runner) { fail :no_route(runner) }
  self = next
}

pub fn Plain.read_position(self) -> Position {
  var walls = List<Wall>()
  for shape in 0..@setup.shapes.size {
    for y in 0..@height {
      for x in 0..@width {
        if @walls.has(Wall { shape, x, y }) { walls.push(Wall { shape, x, y }) }
      }
    }
  }

  Position { walls, cells: @positions }
}

fn neighbors(point: Point) -> List<Point> {
  directions.map(((dx, dy)) => (point.0 + dx, point.1 + dy))
}

// Tries every wall on a copy of the board. Returns each legal one with its delay for each runner.
pub fn Plain.survey(self) -> List<(Wall, List<Int>)> {
  var found = List<(Wall, List<Int>)>()
  before = @distances()
  for shape in 0..@setup.shapes.size {
    for y in -1..=@height {
      for x in -1..=@width {
        wall = Wall { shape, x, y }
        var trial = copy self
        trial.place(wall) catch _ { continue }
        after = trial.distances()
        found.push((wall, List.filled_by(after.size, runner => after[runner] - before[runner])))
      }
    }
  }

  found
}

fn Plain.distances(self) -> List<Int> {
  List.filled_by(@positions.size, runner => @distance(runner) else panic("a runner is trapped"))
}
