// A game that keeps an opening book has to be able to tell when its rules have changed.
import random { Rng }
import walls { Race, Runner, Segment, Setup, Shape, Wall }
import ./games { disturbed, quoridor, random_cell, random_setup, random_shape, wall_near }
import ./plain { Rules }

test "longer walls leave a position's key alone, but the book can tell" {
  longer = Setup { ..quoridor(9, 9), shapes: [Shape.horizontal(3), Shape.vertical(3)] }
  var short = Race<9, 9>.new(quoridor(9, 9)), long = Race<9, 9>.new(longer)
  short.place(Wall { shape: 0, x: 3, y: 1 })
  long.place(Wall { shape: 0, x: 3, y: 1 })
  expect short.distance(0) == 9 and short.distance(1) == 9
  expect long.distance(0) == 10 and long.distance(1) == 10
  expect short.key() == 0x9901_c733_0ce1_5dbc and long.key() == 0x9901_c733_0ce1_5dbc
  expect short.rules_key() != long.rules_key()
}

// The same rules, with other starts, and with the cells and segments shuffled and repeated.
fn restated(edit rng: Rng, setup: Setup) -> Setup {
  Setup {
    shapes: setup.shapes.map(shape => {
      (right, down) = (rng.below(9), rng.below(9))
      moved = shape.segments.map(s => Segment { side: s.side, x: s.x + right, y: s.y + down })
      Shape.of(jumbled(edit rng, moved))
    }),
    runners: setup.runners.map(runner => Runner {
      start: rng.choice(runner.goals + [runner.start]) else panic("there's a start"),
      goals: jumbled(edit rng, runner.goals),
    }),
    holes: jumbled(edit rng, setup.holes),
  }
}

fn jumbled<T: Copy>(edit rng: Rng, items: [T]) -> List<T> {
  var all = items + items[rng.below(items.size + 1)..]
  rng.shuffle(edit all)
  all
}

// The setup with one small change, which may make it a bad one or leave its rules as they were.
fn amended(edit rng: Rng, take setup: Setup) -> Setup {
  cell = random_cell(edit rng, 4, 4)
  (shape, runner) = (rng.below(setup.shapes.size), rng.below(setup.runners.size))
  match rng.below(10) {
    0 => setup.holes.push(cell)
    1 => _ = setup.holes.pop()
    2 => setup.shapes[shape] = random_shape(edit rng)
    3 => setup.shapes.push(setup.shapes[shape])
    4 => setup.shapes.swap(0, shape)
    5 => setup.runners[runner].goals.push(cell)
    6 => _ = setup.runners[runner].goals.pop()
    7 => setup.runners.push(setup.runners[runner])
    8 => setup.runners.swap(0, runner)
    else => if setup.runners[runner].goals.pop() is some(goal) { setup.runners[0].goals.push(goal) }
  }

  setup
}

// Tries a turn of any kind, or takes one back.
fn play_on<w, h>(edit rng: Rng, edit race: Race<w, h>, shapes: Int) {
  (runner, to) = (rng.below(race.runner_count()), random_cell(edit rng, w, h))
  wall = wall_near(edit rng, to, shapes)
  match rng.below(5) {
    0 => race.place(wall) catch _ {}
    1 => race.move_runner(runner, to) catch _ {}
    2 => race.move_and_place(runner, to, wall) catch _ {}
    3 => race.set_position(disturbed(edit rng, race.read_position(), shapes, w, h)) catch _ {}
    else => if race.turn_count() > 0 { race.undo() }
  }
}

// Starts a race if the setup is a good one, and compares it with all that were started before.
fn compare_with_earlier<w, h>(edit rng: Rng, setup: Setup, edit earlier: List<(Rules, u64)>) {
  var race = Race<w, h>.new(setup) catch _ { return }
  (rules, number) = (Rules.new(w, h, setup), race.rules_key())
  for (other_rules, other_number) in earlier {
    expect (number == other_number) == (rules == other_rules)
  }

  for _ in 0..10 {
    play_on(edit rng, edit race, setup.shapes.size)
    expect race.rules_key() == number
  }

  earlier.push((rules, number))
}

test "races share a number exactly if they have the same rules, whatever is played" (seed: u64) {
  var rng = random.new(seed), earlier = List<(Rules, u64)>()
  setup = random_setup(edit rng, 4, 4)
  compare_with_earlier<5, 4>(edit rng, setup, edit earlier)
  compare_with_earlier<4, 5>(edit rng, setup, edit earlier)
  compare_with_earlier<4, 4>(edit rng, setup, edit earlier)
  for _ in 0..10 {
    changed = amended(edit rng, setup)
    compare_with_earlier<4, 4>(edit rng, changed, edit earlier)
    compare_with_earlier<4, 4>(edit rng, restated(edit rng, changed), edit earlier)
  }
}
