// A race that won't go back has to keep nothing of its past.
import random { Rng }
import walls { Cell, Position, Race, Wall }
import ./games { play_on, quoridor, random_cell, random_setup }

fn wall(shape: Int, x: Int, y: Int) -> Wall { Wall { shape, x, y } }

// The number of turns, and both runners' distances.
fn standing(race: Race<9, 9>) -> (Int, Int, Int) {
  (race.turn_count(), race.distance(0), race.distance(1))
}

test "later turns count from 1, and an earlier copy keeps its own past" {
  start = Race<9, 9>.new(quoridor(9, 9))
  var race = copy start
  race.place(wall(0, 3, 1))
  race.move_and_place(1, Cell { x: 5, y: 0 }, wall(0, 5, 1))
  race.move_runner(0, Cell { x: 4, y: 7 })
  race.set_position(Position { ..race.read_position(), walls: [wall(0, 5, 1)] })
  var earlier = copy race
  race.forget_past()
  expect standing(race) == (0, 7, 9) and race.legal_walls().count() == 124
  expect race.key() == earlier.key()

  race.move_and_place(0, Cell { x: 4, y: 5 }, wall(0, 3, 1))
  expect standing(race) == (1, 7, 10)
  race.undo()
  expect standing(race) == (0, 7, 9)

  expect earlier.turn_count() == 4
  for _ in 0..4 { earlier.undo() }
  expect earlier == start
}

test "walls whose turns are forgotten still stand, and still help to trap a runner" {
  var race = Race<9, 9>.new(quoridor(9, 9))
  start = race.read_position()
  race.place(wall(0, 4, 1))
  race.place(wall(1, 4, 0))
  race.forget_past()
  race.forget_past()
  expect standing(race) == (0, 9, 10) and race.legal_walls().count() == 121
  expect race.place(wall(1, 6, 0)) fails :traps(1)

  race.set_position(start)
  expect race.turn_count() == 1 and race.legal_walls().count() == 128
  race.undo()
  expect race.read_position().walls == [wall(0, 4, 1), wall(1, 4, 0)]
  expect race.turn_count() == 0 and race.legal_walls().count() == 121
}

test "forgetting changes nothing if there are no turns" {
  start = Race<9, 9>.new(quoridor(9, 9))
  var race = copy start
  race.forget_past()
  expect race == start
}

// `==` looks at all that two races hold, so whatever one kept of its past would show.
test "a race that forgets holds no more after a long game than after one setting" (seed: u64) {
  var rng = random.new(seed)
  setup = random_setup(edit rng, 5, 4)
  start = Race<5, 4>.new(setup) catch _ { return }
  var used = copy start
  for _ in 0..5 {
    for _ in 0..rng.below(40) { play_on(edit rng, edit used, setup.shapes.size) }
    var fresh = copy start
    position = used.read_position()
    used.set_position(position)
    fresh.set_position(position)
    used.forget_past()
    fresh.forget_past()
    expect used == fresh
  }
}

fn move_all_to(edit race: Race<5, 4>, cells: [Cell]) {
  for runner, cell in cells { race.move_runner(runner, cell) }
}

// A setting starts much of a race afresh, which could hide what other turns leave behind.
test "nor does it hold more after its runners have wandered and come back" (seed: u64) {
  var rng = random.new(seed)
  setup = random_setup(edit rng, 5, 4)
  var rested = Race<5, 4>.new(setup) catch _ { return }
  for _ in 0..rng.below(40) { play_on(edit rng, edit rested, setup.shapes.size) }
  var used = copy rested
  for _ in 0..rng.below(200) {
    used.move_runner(rng.below(used.runner_count()), random_cell(edit rng, 5, 4)) catch _ {}
  }

  cells = rested.read_position().cells
  move_all_to(edit used, cells)
  move_all_to(edit rested, cells)
  used.forget_past()
  rested.forget_past()
  expect used == rested
}
