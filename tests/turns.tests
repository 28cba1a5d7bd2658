// A move and a wall as one turn, in cases that were worked out by hand.
import walls { Cell, Position, Race, Refusal, Wall }
import ./games { quoridor }

fn cell(x: Int, y: Int) -> Cell { Cell { x, y } }

fn wall(shape: Int, x: Int, y: Int) -> Wall { Wall { shape, x, y } }

// A Quoridor race in which these walls have been placed.
fn played(walls: [Wall]) -> Race<9, 9> {
  var race = Race<9, 9>.new(quoridor(9, 9))
  for each_wall in walls { race.place(each_wall) }
  race
}

fn distances(race: Race<9, 9>) -> (Int, Int) { (race.distance(0), race.distance(1)) }

test "a move with a wall is one turn, and one undo takes back both" {
  var race = played([]), separate = played([])
  first_key = race.key()
  race.move_and_place(0, cell(4, 7), wall(0, 3, 1))
  expect race.turn_count() == 1 and distances(race) == (8, 9) and race.legal_walls().count() == 124

  separate.move_runner(0, cell(4, 7))
  separate.place(wall(0, 3, 1))
  expect race.read_position() == separate.read_position() and race.key() == separate.key()

  race.undo()
  expect race.turn_count() == 0 and distances(race) == (8, 8) and race.legal_walls().count() == 128
  expect race.key() == first_key
}

test "the wall can be right in front of the runner that moved" {
  var race = played([])
  race.move_and_place(0, cell(4, 6), wall(0, 4, 6))
  expect distances(race) == (7, 9)
  survey = race.survey()
  expect survey.delay(wall(0, 2, 6), 0) == 1 and survey.delay(wall(0, 2, 6), 1) == 1

  race.undo()
  expect race.position(0) == cell(4, 8) and distances(race) == (8, 8)
  expect race == played([])
}

test "these turns mix with walls, moves and settings" {
  var race = played([]), seen = List.filled(1, (distances(race), race.key()))
  race.place(wall(0, 3, 1))
  seen.push((distances(race), race.key()))
  race.move_and_place(1, cell(5, 0), wall(0, 5, 1))
  seen.push((distances(race), race.key()))
  race.move_runner(0, cell(4, 7))
  seen.push((distances(race), race.key()))
  race.set_position(Position { walls: [wall(0, 5, 1)], cells: [cell(4, 7), cell(5, 0)] })
  seen.push((distances(race), race.key()))
  race.move_and_place(0, cell(4, 5), wall(0, 3, 1))
  expect seen.map(((steps, _)) => steps) == [(8, 8), (9, 9), (10, 10), (9, 10), (7, 9)]
  expect distances(race) == (7, 10) and race.turn_count() == 5

  for turns, earlier in reverse seen {
    race.undo()
    expect (distances(race), race.key()) == earlier and race.turn_count() == turns
  }

  expect race == played([])
}

test "a bad move or a bad wall refuses the whole turn, and the move's reason comes first" {
  var race = played([wall(0, 3, 4)])
  before = copy race
  (to, tried, reason) = each(
    (cell(4, 7), wall(0, 3, 4), Refusal.overlaps),
    (cell(4, 7), wall(1, 4, 3), Refusal.crosses),
    (cell(4, 7), wall(0, 8, 1), Refusal.does_not_fit),
    (cell(9, 0), wall(0, 3, 1), Refusal.not_a_cell),
    (cell(9, 0), wall(0, 8, 1), Refusal.not_a_cell),
  )

  expect race.move_and_place(0, to, tried) fails refusal and refusal == reason
  expect race.turn_count() == 1 and race.position(0) == cell(4, 8)
  expect race.legal_walls().count() == 124 and race.key() == before.key()
  expect race == before
}

test "a wall that traps another runner refuses the turn" {
  var race = played([wall(0, 4, 1), wall(1, 4, 0)])
  before = copy race
  expect not race.legal_walls().has(wall(1, 6, 0))
  expect race.move_and_place(0, cell(4, 7), wall(1, 6, 0)) fails :traps(1)
  expect race.turn_count() == 2 and race.position(0) == cell(4, 8)
  expect distances(race) == (9, 10) and race.legal_walls().count() == 121
  expect race == before
}

test "the runner can stay where it is" {
  var race = played([])
  race.move_and_place(0, cell(4, 8), wall(0, 3, 1))
  expect race.turn_count() == 1 and distances(race) == (9, 9)
  expect race.key() == played([wall(0, 3, 1)]).key()
}

test "a move to a goal still builds its wall" {
  var race = played([])
  race.move_and_place(0, cell(0, 0), wall(0, 3, 1))
  expect race.read_position().walls == [wall(0, 3, 1)]
  expect distances(race) == (0, 9) and race.legal_walls().count() == 124
}

test "an offered wall is refused if it would trap the runner on its new cell" {
  var race = played([wall(0, 0, 7)])
  before = copy race
  race.move_runner(0, cell(1, 8))
  race.undo()
  expect race.legal_walls().has(wall(1, 2, 7))
  expect race.move_and_place(0, cell(1, 8), wall(1, 2, 7)) fails :traps(0)
  expect race == before
}

test "a runner can step out of a pocket and close it" {
  var race = played([wall(0, 4, 1), wall(1, 4, 0)])
  expect not race.legal_walls().has(wall(1, 6, 0))
  race.move_and_place(1, cell(6, 0), wall(1, 6, 0))
  expect race.turn_count() == 3 and distances(race) == (9, 8)
}

test "a move to a cell with no route gives its reason before a bad wall's" {
  var race = played([wall(0, 0, 7), wall(1, 2, 7)])
  before = copy race
  expect race.move_and_place(0, cell(1, 8), each(wall(0, 0, 7), wall(0, 8, 1))) fails :traps(0)
  expect race == before
}
