// Reading a race's position, its key, and setting it, in cases that were worked out by hand.
import walls { Cell, Position, PositionError, Race, Setup, Shape, Wall }
import ./games { quoridor }
import ./spread { expect_even_spread }

const starts = [(4, 8), (4, 0)]

fn wall(shape: Int, x: Int, y: Int) -> Wall { Wall { shape, x, y } }

fn position(walls: [(Int, Int, Int)], cells: [(Int, Int)] = starts) -> Position {
  Position {
    walls: walls.map(((shape, x, y)) => wall(shape, x, y)),
    cells: cells.map(((x, y)) => Cell { x, y }),
  }
}

// A Quoridor race in which these walls have been placed.
fn played(walls: [(Int, Int, Int)]) -> Race<9, 9> {
  var race = Race<9, 9>.new(quoridor(9, 9))
  for (shape, x, y) in walls { race.place(wall(shape, x, y)) }
  race
}

// Both runners' distances, and the number of legal walls.
fn outlook(race: Race<9, 9>) -> (Int, Int, Int) {
  (race.distance(0), race.distance(1), race.legal_walls().count())
}

test "a position doesn't depend on how it was reached" {
  var first = played([(1, 2, 3), (0, 3, 1)]), second = played([])
  first.move_runner(0, Cell { x: 4, y: 7 })
  second.move_runner(0, Cell { x: 3, y: 8 })
  second.move_runner(0, Cell { x: 4, y: 7 })
  second.place(wall(0, 3, 1))
  second.place(wall(1, 2, 3))

  expected = position([(0, 3, 1), (1, 2, 3)], [(4, 7), (4, 0)])
  expect first.read_position() == expected and second.read_position() == expected
  expect first.turn_count() == 3 and second.turn_count() == 4
  expect first.key() == second.key()

  var third = played([])
  third.set_position(Position { ..expected, walls: expected.walls.reversed() })
  expect third.read_position() == expected and third.key() == first.key()
  expect third.turn_count() == 1 and outlook(third) == (8, 9, 120)
}

test "walls are read by shape, then by y and then by x" {
  race = played([(1, 1, 0), (0, 0, 5), (0, 6, 2), (0, 2, 2)])
  expect race.read_position() == position([(0, 2, 2), (0, 6, 2), (0, 0, 5), (1, 1, 0)])
}

// A separate program worked these out. If they change, every opening book is lost.
test "keys never change" {
  var race = played([])
  expect race.key() == 0x15af_4610_5b9e_ae2f
  race.place(wall(1, 2, 3))
  race.place(wall(0, 3, 1))
  race.move_runner(0, Cell { x: 4, y: 7 })
  expect race.key() == 0xbebf_9083_7d41_3352

  var oblong = Race<12, 14>.new(quoridor(12, 14))
  oblong.place(wall(1, 2, 3))
  expect oblong.key() == 0xf055_16ba_a426_deeb
}

// The sum of many keys, which between them have each runner on every cell and every wall.
fn sum_of_keys<w, h>() -> u64 {
  var race = Race<w, h>.new(quoridor(w, h)), sum: u64 = 0
  for y in 0..h {
    for x in 0..w {
      race.set_position(position([], [(x, y), (w - 1 - x, h - 1 - y)]))
      sum = sum +% race.key()
      for shape in 0..2 {
        race.place(wall(shape, x, y)) catch _ { continue }
        sum = sum +% race.key()
        race.undo()
      }
    }
  }

  sum
}

test "no wall's or runner's part of a key ever changes" {
  expect sum_of_keys<9, 9>() == 0xe2be_1537_af04_dd7f
  expect sum_of_keys<12, 14>() == 0x6b78_24ed_d882_e8f6
}

// Visits the position after each way to place two walls in a row.
fn each_pair(visit: fn(Race<9, 9>)) {
  var race = played([])
  for first in race.legal_walls().walls().list() {
    race.place(first)
    for second in race.legal_walls().walls().list() {
      race.place(second)
      visit(race)
      race.undo()
    }

    race.undo()
  }
}

test "each pair of walls has one position and one key, in either order" {
  var ways = 0, positions = Set<Position>(), keys = Set<u64>()
  each_pair(race => {
    ways += 1
    positions.add(race.read_position())
    keys.add(race.key())
  })

  expect ways == 15_904 and positions.size == 7_952 and keys.size == 7_952
}

test "a key's low bits spread similar positions as random numbers would" {
  var keys = Set<u64>()
  each_pair(race => { keys.add(race.key()) })
  expect_even_spread(keys)
}

fn key_with_runners(cells: [(Int, Int)]) -> u64 {
  var race = played([])
  for runner, (x, y) in cells { race.move_runner(runner, Cell { x, y }) }
  race.key()
}

test "runners that swap, or that share a cell, don't cancel out" {
  expect key_with_runners([(2, 4), (6, 4)]) != key_with_runners([(6, 4), (2, 4)])
  expect key_with_runners([(2, 4), (2, 4)]) != key_with_runners([(6, 4), (6, 4)])
}

test "a setting can take away an old wall, and earlier turns can still be undone" {
  var race = played([(0, 3, 1), (0, 5, 1), (0, 1, 1)])
  key = race.key()
  expect outlook(race) == (11, 11, 118)

  race.set_position(position([(0, 5, 1), (0, 1, 1)]))
  expect race.turn_count() == 4 and outlook(race) == (8, 8, 120)
  expect race.legal_walls().has(wall(0, 3, 1))
  expect race.survey().delay(wall(0, 3, 1), 0) == 3 and race.survey().delay(wall(0, 3, 1), 1) == 3

  race.undo()
  expect outlook(race) == (11, 11, 118) and race.key() == key
  race.undo()
  expect outlook(race) == (10, 10, 121)
  expect race.read_position() == position([(0, 3, 1), (0, 5, 1)])
}

// These box in (4, 8) and (5, 8).
const box = [(0, 4, 8), (1, 4, 7), (1, 6, 7)]

test "routes are judged only in the finished position" {
  var race = played([])
  race.set_position(position(box, [(0, 4), (4, 0)]))
  expect outlook(race) == (4, 9, 120)

  race = played([])
  expect race.set_position(position(box, [(5, 8), (4, 0)])) fails :no_route(0)
  expect race.turn_count() == 0 and outlook(race) == (8, 8, 128) and race.key() == played([]).key()
}

test "a wall that has gone no longer helps to trap a runner" {
  var race = played(box[..2])
  lid = wall(1, 6, 7)
  expect not race.legal_walls().has(lid)

  race.set_position(position(box[..1]))
  expect race.legal_walls().count() == 124 and race.legal_walls().has(lid)
  expect race.survey().delay(lid, 0) == 0 and race.survey().delay(lid, 1) == 0

  race.undo()
  expect race.legal_walls().count() == 121 and not race.legal_walls().has(lid)

  key = race.key()
  race.set_position(race.read_position())
  expect race.turn_count() == 3 and race.key() == key and not race.legal_walls().has(lid)
}

// Why the race refuses the position, which must leave it as it was.
fn refusal(take race: Race<9, 9>, bad: Position) -> PositionError? {
  before = copy race
  race.set_position(bad) catch error {
    expect race == before
    return error
  }

  none
}

test "a bad position is refused for the first reason that applies" {
  race = each(played([]), played([(0, 3, 4), (1, 1, 1)]))
  expect refusal(race, position([(0, 3, 4), (1, 4, 3)])) == :bad_wall(1, :crosses)
  expect refusal(race, position([(0, 3, 4), (0, 3, 4)])) == :bad_wall(1, :overlaps)
  expect refusal(race, position([(2, 1, 1)])) == :bad_wall(0, :does_not_fit)
  expect refusal(race, position(box + [(0, 8, 1)])) == :bad_wall(3, :does_not_fit)
  expect refusal(race, position([(0, 8, 1)], [(4, 8), (9, 0)])) == :not_on_a_cell(1)
  expect refusal(race, position([], [(4, 8)])) == :wrong_cell_count

  expect refusal(race, position([], [(9, 9), (4, 0), (4, 4)])) == :wrong_cell_count
  expect refusal(race, position([], [(9, 9), (9, 0)])) == :not_on_a_cell(0)
  expect refusal(race, position(box, [(4, 8), (5, 8)])) == :no_route(0)

  // The last wall crosses the first and overlaps the second.
  expect refusal(race, position([(0, 3, 4), (1, 4, 4), (1, 4, 3)])) == :bad_wall(2, :overlaps)
}

test "a runner can't be set in a hole, or a wall along one" {
  race = Race<9, 9>.new(Setup { ..quoridor(9, 9), holes: [Cell { x: 2, y: 2 }] })
  expect refusal(race, position([], [(4, 8), (2, 2)])) == :not_on_a_cell(1)
  expect refusal(race, position([(0, 1, 2)])) == :bad_wall(0, :does_not_fit)
}

test "a position with a number that's far off the board is refused, and never overflows" {
  far = each(Int.min_value(), Int.min_value() + 4, -1, 1 << 32, (1 << 57) + 1, Int.max_value())
  race = played([])
  for bad in [(0, far, 4), (0, 4, far), (far, 4, 4)] {
    expect refusal(race, position([(1, 1, 1), bad])) == :bad_wall(1, :does_not_fit)
  }

  for bad in [(far, 4), (4, far)] {
    expect refusal(race, position([], [(4, 8), bad])) == :not_on_a_cell(1)
  }
}

test "a refusal says which wall is at fault" {
  expect "{PositionError.bad_wall(3, :crosses)}" == "at index 3, the wall crosses another"
}

test "different walls on the same segments make different positions" {
  shapes = [1, 2, 2].map(length => Shape.horizontal(length))
  var race = Race<9, 9>.new(Setup { ..quoridor(9, 9), shapes }), keys = Set<u64>()
  for same in [position([(0, 3, 4), (0, 4, 4)]), position([(1, 3, 4)]), position([(2, 3, 4)])] {
    race.set_position(same)
    expect race.read_position() == same
    keys.add(race.key())
  }

  expect keys.size == 3
}

test "a position needs no runners" {
  var race = Race<9, 9>.new(Setup { ..quoridor(9, 9), runners: [] })
  race.set_position(position(box, []))
  expect race.read_position() == position(box, [])
}
