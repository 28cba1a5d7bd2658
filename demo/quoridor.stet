// The rules of Quoridor that the package leaves to a game: turns, jumps and the supply of walls.
import walls { Cell, Race, Runner, Setup, Shape, Wall }

pub const side = 9

const directions = [(0, -1), (0, 1), (-1, 0), (1, 0)]

pub type Move = step(Cell) | build(Wall)

pub type Game { pub readonly race: Race<side, side>, pub readonly walls_left: [Int; 2] = [10, 10] }

pub fn Game.new() -> Game {
  setup = Setup {
    shapes: [Shape.horizontal(2), Shape.vertical(2)],
    runners: [
      Runner { start: Cell { x: side / 2, y: side - 1 }, goals: row(0) },
      Runner { start: Cell { x: side / 2, y: 0 }, goals: row(side - 1) },
    ],
  }

  Game { race: Race<side, side>.new(setup) }
}

fn row(y: Int) -> List<Cell> { List.filled_by(side, x => Cell { x, y }) }

// The runner whose turn it is.
pub fn Game.player(self) -> Int { @race.turn_count() % 2 }

pub fn Game.is_over(self) -> Bool { @race.distance(0) == 0 or @race.distance(1) == 0 }

// A pawn steps to a neighboring cell, or jumps over the other pawn. If a wall or the rim is behind
// that pawn, it may land to either side of it.
pub fn Game.each_step(self, visit: fn(Cell)) {
  own = @race.position(@player())
  rival = @race.position(1 - @player())
  for (dx, dy) in directions {
    next = beside(own, dx, dy)
    if not @race.can_step(own, next) { continue }
    if next != rival {
      visit(next)
    } else if @race.can_step(rival, beside(rival, dx, dy)) {
      visit(beside(rival, dx, dy))
    } else {
      for landing in [beside(rival, dy, dx), beside(rival, -dy, -dx)] {
        if @race.can_step(rival, landing) { visit(landing) }
      }
    }
  }
}

fn beside(cell: Cell, dx: Int, dy: Int) -> Cell { Cell { x: cell.x + dx, y: cell.y + dy } }

pub fn Game.make(edit self, move: Move) {
  player = @player()
  match move {
    :step(cell) => @race.move_runner(player, cell)
    :build(wall) => {
      @race.place(wall)
      @walls_left[player] -= 1
    }
  }
}

// Takes back the move that was made last.
pub fn Game.unmake(edit self, move: Move) {
  @race.undo()
  if move is :build(_) { @walls_left[@player()] += 1 }
}
