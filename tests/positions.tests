// Reading a race's position, its key, and setting it, in cases that were worked out by hand.
import walls { Cell, Position, Race, Wall }
import ./games { quoridor }

const starts = [(4, 8), (4, 0)]

fn wall(shape: Int, x: Int, y: Int) -> Wall { Wall { shape, x, y } }

fn position(walls: [(Int, Int, Int)], cells: [(Int, Int)] = starts) -> Position {
  Position {
    walls: walls.map(((shape, x, y)) => wall(shape, x, y)),
    cells: cells.map(((x, y)) => Cell { x, y }),
  }
}

// A Quoridor race in which these walls have been placed.
fn played(walls: [(Int, Int, Int)]) -> Race<9, 9> {
  var race = Race<9, 9>.new(quoridor(9, 9))
  for (shape, x, y) in walls { race.place(wall(shape, x, y)) }
  race
}

test "a position doesn't depend on how it was reached" {
  var first = played([(1, 2, 3), (0, 3, 1)]), second = played([])
  first.move_runner(0, Cell { x: 4, y: 7 })
  second.move_runner(0, Cell { x: 3, y: 8 })
  second.move_runner(0, Cell { x: 4, y: 7 })
  second.place(wall(0, 3, 1))
  second.place(wall(1, 2, 3))

  expected = position([(0, 3, 1), (1, 2, 3)], [(4, 7), (4, 0)])
  expect first.read_position() == expected and second.read_position() == expected
  expect first.turn_count() == 3 and second.turn_count() == 4
  expect first.key() == second.key()
}

test "walls are read by shape, then by y and then by x" {
  race = played([(1, 1, 0), (0, 0, 5), (0, 6, 2), (0, 2, 2)])
  expect race.read_position() == position([(0, 2, 2), (0, 6, 2), (0, 0, 5), (1, 1, 0)])
}

// A separate program worked these out. If they change, every opening book is lost.
test "keys never change" {
  var race = played([])
  expect race.key() == 0x15af_4610_5b9e_ae2f
  race.place(wall(1, 2, 3))
  race.place(wall(0, 3, 1))
  race.move_runner(0, Cell { x: 4, y: 7 })
  expect race.key() == 0xbebf_9083_7d41_3352

  var oblong = Race<12, 14>.new(quoridor(12, 14))
  oblong.place(wall(1, 2, 3))
  expect oblong.key() == 0xf055_16ba_a426_deeb
}

// Visits the position after each way to place two walls in a row.
fn each_pair(visit: fn(Race<9, 9>)) {
  var race = played([])
  for first in race.legal_walls().walls().list() {
    race.place(first)
    for second in race.legal_walls().walls().list() {
      race.place(second)
      visit(race)
      race.undo()
    }

    race.undo()
  }
}

test "each pair of walls has one position and one key, in either order" {
  var ways = 0, positions = Set<Position>(), keys = Set<u64>()
  each_pair(race => {
    ways += 1
    positions.add(race.read_position())
    keys.add(race.key())
  })

  expect ways == 15_904 and positions.size == 7_952 and keys.size == 7_952
}

// Among n random numbers of b bits, n(n - 1) / 2^(b + 1) pairs are equal on average. The standard
// deviation is about the square root of that, and this allows four.
test "a key's low bits spread similar positions as random numbers would" {
  var keys = Set<u64>()
  each_pair(race => { keys.add(race.key()) })
  for bits in 1..=24 {
    var slots = Map<u64, Int>()
    for key in keys { slots.increment(key % (u64(1) << bits)) }
    pairs = slots.values().sum(count => count * (count - 1) / 2)
    expected = F64(keys.size * (keys.size - 1) / 2) / F64(1 << bits)
    expect (F64(pairs) - expected).abs() < 4.0 * expected.sqrt()
  }
}

fn key_with_runners(cells: [(Int, Int)]) -> u64 {
  var race = played([])
  for runner, (x, y) in cells { race.move_runner(runner, Cell { x, y }) }
  race.key()
}

test "runners that swap, or that share a cell, don't cancel out" {
  expect key_with_runners([(2, 4), (6, 4)]) != key_with_runners([(6, 4), (2, 4)])
  expect key_with_runners([(2, 4), (2, 4)]) != key_with_runners([(6, 4), (6, 4)])
}
