// Reading a race's position, its key, and setting it, in cases that were worked out by hand.
import walls { Cell, Position, Race, Wall }
import ./games { quoridor }

const starts = [(4, 8), (4, 0)]

fn wall(shape: Int, x: Int, y: Int) -> Wall { Wall { shape, x, y } }

fn position(walls: [(Int, Int, Int)], cells: [(Int, Int)] = starts) -> Position {
  Position {
    walls: walls.map(((shape, x, y)) => wall(shape, x, y)),
    cells: cells.map(((x, y)) => Cell { x, y }),
  }
}

// A Quoridor race in which these walls have been placed.
fn played(walls: [(Int, Int, Int)]) -> Race<9, 9> {
  var race = Race<9, 9>.new(quoridor(9, 9))
  for (shape, x, y) in walls { race.place(wall(shape, x, y)) }
  race
}

test "a position doesn't depend on how it was reached" {
  var first = played([(1, 2, 3), (0, 3, 1)]), second = played([])
  first.move_runner(0, Cell { x: 4, y: 7 })
  second.move_runner(0, Cell { x: 3, y: 8 })
  second.move_runner(0, Cell { x: 4, y: 7 })
  second.place(wall(0, 3, 1))
  second.place(wall(1, 2, 3))

  expected = position([(0, 3, 1), (1, 2, 3)], [(4, 7), (4, 0)])
  expect first.read_position() == expected and second.read_position() == expected
  expect first.turn_count() == 3 and second.turn_count() == 4
}

test "walls are read by shape, then by y and then by x" {
  race = played([(1, 1, 0), (0, 0, 5), (0, 6, 2), (0, 2, 2)])
  expect race.read_position() == position([(0, 2, 2), (0, 6, 2), (0, 0, 5), (1, 1, 0)])
}
