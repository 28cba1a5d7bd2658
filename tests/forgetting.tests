// A race that won't go back has to keep nothing of its past.
import random { Rng }
import walls { Cell, Race }
import ./games { play_on, random_cell, random_setup }

// `==` looks at all that two races hold, so whatever one kept of its past would show.
test "a race that forgets holds no more after a long game than after one setting" (seed: u64) {
  var rng = random.new(seed)
  setup = random_setup(edit rng, 5, 4)
  start = Race<5, 4>.new(setup) catch _ { return }
  var used = copy start
  for _ in 0..5 {
    for _ in 0..rng.below(40) { play_on(edit rng, edit used, setup.shapes.size) }
    var fresh = copy start
    position = used.read_position()
    used.set_position(position)
    fresh.set_position(position)
    used.forget_past()
    fresh.forget_past()
    expect used == fresh
  }
}

fn move_all_to(edit race: Race<5, 4>, cells: [Cell]) {
  for runner, cell in cells { race.move_runner(runner, cell) }
}

// A setting starts much of a race afresh, which could hide what other turns leave behind.
test "nor does it hold more after its runners have wandered and come back" (seed: u64) {
  var rng = random.new(seed)
  setup = random_setup(edit rng, 5, 4)
  var rested = Race<5, 4>.new(setup) catch _ { return }
  for _ in 0..rng.below(40) { play_on(edit rng, edit rested, setup.shapes.size) }
  var used = copy rested
  for _ in 0..rng.below(200) {
    used.move_runner(rng.below(used.runner_count()), random_cell(edit rng, 5, 4)) catch _ {}
  }

  cells = rested.read_position().cells
  move_all_to(edit used, cells)
  move_all_to(edit rested, cells)
  used.forget_past()
  rested.forget_past()
  expect used == rested
}
