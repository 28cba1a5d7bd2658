// A game that keeps an opening book has to be able to tell when its rules have changed.
import random { Rng }
import walls { Cell, Race, Runner, Segment, Setup, Shape, Wall }
import ./games { play_on, quarry, quoridor, random_cell, random_setup, random_shape }
import ./plain { Rules }
import ./spread { expect_even_spread }

test "longer walls leave a position's key alone, but the book can tell" {
  longer = Setup { ..quoridor(9, 9), shapes: [Shape.horizontal(3), Shape.vertical(3)] }
  var short = Race<9, 9>.new(quoridor(9, 9)), long = Race<9, 9>.new(longer)
  short.place(Wall { shape: 0, x: 3, y: 1 })
  long.place(Wall { shape: 0, x: 3, y: 1 })
  expect short.distance(0) == 9 and short.distance(1) == 9
  expect long.distance(0) == 10 and long.distance(1) == 10
  expect short.key() == 0x9901_c733_0ce1_5dbc and long.key() == 0x9901_c733_0ce1_5dbc
  expect short.rules_key() != long.rules_key()
}

fn rules_key_of(setup: Setup) -> u64 { Race<9, 9>.new(setup).rules_key() }

fn with_holes(holes: [(Int, Int)]) -> Setup {
  Setup { ..quoridor(9, 9), holes: holes.map(((x, y)) => Cell { x, y }) }
}

test "Quoridor and seven changes to it have eight different numbers" {
  usual = quoridor(9, 9)
  var fewer_goals = copy usual
  fewer_goals.runners[0].goals.retain(goal => goal != Cell { x: 8, y: 0 })
  numbers = [
    rules_key_of(usual),
    rules_key_of(with_holes([(0, 4)])),
    rules_key_of(Setup { ..usual, shapes: usual.shapes.reversed() }),
    rules_key_of(Setup { ..usual, runners: usual.runners.reversed() }),
    rules_key_of(Setup { ..usual, shapes: usual.shapes + [usual.shapes[0]] }),
    rules_key_of(fewer_goals),
    rules_key_of(Setup { ..usual, runners: usual.runners + [usual.runners[0]] }),
    Race<9, 10>.new(usual).rules_key(),
  ]

  expect Set.of(numbers).size == 8
}

test "it doesn't matter how the rules are written down, or where the runners start" {
  var setup = quoridor(9, 9)
  number = rules_key_of(setup)
  setup.runners[0].goals = setup.runners[0].goals.reversed() + [Cell { x: 0, y: 0 }]
  expect rules_key_of(setup) == number
  setup.runners[0].start = Cell { x: 0, y: 5 }
  expect rules_key_of(setup) == number
  setup.shapes[0] = Shape.of([6, 5].map(x => Segment { side: :top, x, y: 3 }))
  expect rules_key_of(setup) == number

  expect rules_key_of(with_holes([(0, 4), (8, 4)]))
    == rules_key_of(with_holes([(8, 4), (0, 4), (8, 4)]))
}

test "neither a turn nor forgetting changes the number for the rules" {
  var race = Race<9, 9>.new(quoridor(9, 9))
  (number, start) = (race.rules_key(), race.read_position())
  race.place(Wall { shape: 0, x: 3, y: 1 })
  expect race.rules_key() == number
  race.move_runner(0, Cell { x: 4, y: 7 })
  expect race.rules_key() == number
  race.move_and_place(1, Cell { x: 5, y: 0 }, Wall { shape: 0, x: 5, y: 1 })
  expect race.rules_key() == number
  race.set_position(start)
  expect race.rules_key() == number
  race.undo()
  expect race.rules_key() == number
  race.forget_past()
  expect race.rules_key() == number
}

// A separate program worked these out. If they change, every game throws its book away.
test "the numbers for rules never change" {
  expect rules_key_of(quoridor(9, 9)) == 0x2353_3db0_a165_558f
  expect Race<12, 14>.new(quoridor(12, 14)).rules_key() == 0x44b2_908e_ec95_cd51
  expect Race<11, 11>.new(quarry()).rules_key() == 0x9904_44c5_a5f7_c582
}

test "shapes that fit nowhere still count, and so does where one ends and the next begins" {
  var numbers = Set<u64>()
  corner = Segment { side: :top, x: 0, y: 0 }
  for far in [9, 9 + 256, 9 + (1 << 32), 1 << 56] {
    for (x, y) in [(far, 0), (0, far)] {
      end = Segment { side: :top, x, y }
      whole = Shape.of([corner, end, Segment { ..corner, side: :left }])
      numbers.add(rules_key_of(Setup { ..quoridor(9, 9), shapes: [whole] }))
      parts: List<Shape> = [Shape.of([corner, end]), Shape.vertical(1)]
      numbers.add(rules_key_of(Setup { ..quoridor(9, 9), shapes: parts }))
    }
  }

  expect numbers.size == 16
}

// Each bit stands for a cell of a 3 by 2 board.
fn cells_in(bits: Int) -> List<Cell> {
  List.filled_by(6, i => i).filter(i => (bits >> i) & 1 == 1).map(i => Cell { x: i % 3, y: i / 3 })
}

test "similar rules have numbers that spread as random ones would" {
  var numbers = Set<u64>(), count = 0
  for holes in 0..64 {
    for first in 1..64 {
      for second in 1..64 {
        if holes & (first | second) != 0 { continue }
        runners =
          [cells_in(first), cells_in(second)].map(goals => Runner { start: goals[0], goals })
        numbers.add(
          Race<3, 2>.new(Setup { shapes: [], runners, holes: cells_in(holes) }).rules_key()
        )
        count += 1
      }
    }
  }

  expect numbers.size == count
  expect_even_spread(numbers)
}

// The same rules, with other starts, and with the cells and segments shuffled and repeated.
fn restated(edit rng: Rng, setup: Setup) -> Setup {
  Setup {
    shapes: setup.shapes.map(shape => {
      (right, down) = (rng.below(9), rng.below(9))
      moved = shape.segments.map(s => Segment { side: s.side, x: s.x + right, y: s.y + down })
      Shape.of(jumbled(edit rng, moved))
    }),
    runners: setup.runners.map(runner => Runner {
      start: rng.choice(runner.goals + [runner.start]) else panic("there's a start"),
      goals: jumbled(edit rng, runner.goals),
    }),
    holes: jumbled(edit rng, setup.holes),
  }
}

fn jumbled<T: Copy>(edit rng: Rng, items: [T]) -> List<T> {
  var all = items + items[rng.below(items.size + 1)..]
  rng.shuffle(edit all)
  all
}

// The setup with one small change, which may make it a bad one or leave its rules as they were.
fn amended(edit rng: Rng, take setup: Setup) -> Setup {
  cell = random_cell(edit rng, 4, 4)
  (shape, runner) = (rng.below(setup.shapes.size), rng.below(setup.runners.size))
  match rng.below(10) {
    0 => setup.holes.push(cell)
    1 => _ = setup.holes.pop()
    2 => setup.shapes[shape] = random_shape(edit rng)
    3 => setup.shapes.push(setup.shapes[shape])
    4 => setup.shapes.swap(0, shape)
    5 => setup.runners[runner].goals.push(cell)
    6 => _ = setup.runners[runner].goals.pop()
    7 => setup.runners.push(setup.runners[runner])
    8 => setup.runners.swap(0, runner)
    else => if setup.runners[runner].goals.pop() is some(goal) { setup.runners[0].goals.push(goal) }
  }

  setup
}

// Starts a race if the setup is a good one, and compares it with all that were started before.
fn compare_with_earlier<w, h>(edit rng: Rng, setup: Setup, edit earlier: List<(Rules, u64)>) {
  var race = Race<w, h>.new(setup) catch _ { return }
  (rules, number) = (Rules.new(w, h, setup), race.rules_key())
  for (other_rules, other_number) in earlier {
    expect (number == other_number) == (rules == other_rules)
  }

  for _ in 0..10 {
    play_on(edit rng, edit race, setup.shapes.size)
    expect race.rules_key() == number
  }

  earlier.push((rules, number))
}

test "races share a number exactly if they have the same rules, whatever is played" (seed: u64) {
  var rng = random.new(seed), earlier = List<(Rules, u64)>()
  setup = random_setup(edit rng, 4, 4)
  compare_with_earlier<5, 4>(edit rng, setup, edit earlier)
  compare_with_earlier<4, 5>(edit rng, setup, edit earlier)
  compare_with_earlier<4, 4>(edit rng, setup, edit earlier)
  for _ in 0..10 {
    changed = amended(edit rng, setup)
    compare_with_earlier<4, 4>(edit rng, changed, edit earlier)
    compare_with_earlier<4, 4>(edit rng, restated(edit rng, changed), edit earlier)
  }
}
