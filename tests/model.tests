// Compares the package with the plain version, through random games on random boards.
import random { Rng }
import walls { Cell, Race, SetupError, Survey, Wall, WallSet }
import ./games { disturbed, nearby_cell, quoridor, random_setup, wall_near }
import ./plain { Plain }

fn refusal_of<E>(turn: fn() fails E) -> E? {
  turn() catch refusal { return refusal }
  none
}

// A search fills the same set and survey again and again, and so do these tests.
type Reused<w, h> { legal: WallSet<w, h>, survey: Survey<w, h> }

fn Reused.new() -> Reused<w, h> {
  Reused { legal: WallSet<w, h>.new(), survey: Survey<w, h>.new() }
}

// Nothing may be left of what they held before.
fn Reused.refill(edit self, race: Race<w, h>) {
  race.legal_walls_into(edit @legal)
  race.survey_into(edit @survey)
  expect @legal == race.legal_walls() and @survey == race.survey()
}

// What's offered is what's accepted, and a reported delay is what then happens.
fn expect_foreseen<w, h>(before: Race<w, h>, wall: Wall, is_accepted: Bool, after: Race<w, h>) {
  expect before.legal_walls().has(wall) == is_accepted
  if not is_accepted { return }
  survey = before.survey()
  for runner in 0..before.runner_count() {
    expect survey.delay(wall, runner) == after.distance(runner) - before.distance(runner)
  }
}

// Tries the same wall or move on both, and returns whether it was accepted.
fn try_turn<w, h>(edit rng: Rng, edit race: Race<w, h>, edit model: Plain) -> Bool {
  before = copy race
  cell = nearby_cell(edit rng, w, h)
  (actual, expected) = if rng.chance(0.9) {
    wall = Wall { shape: rng.below(model.setup.shapes.size), x: cell.x, y: cell.y }
    refusal = refusal_of(() => race.place(wall))
    expect_foreseen(before, wall, refusal is none, race)
    (refusal, refusal_of(() => model.place(wall)))
  } else {
    runner = rng.below(model.positions.size)
    (
      refusal_of(() => race.move_runner(runner, cell)),
      refusal_of(() => model.move_runner(runner, cell)),
    )
  }

  expect actual == expected
  if actual is not none { expect race == before }
  actual is none
}

// Tries the same move with a wall on both, and returns whether it was accepted.
fn try_move_and_wall<w, h>(edit rng: Rng, edit race: Race<w, h>, edit model: Plain) -> Bool {
  before = copy race
  (runner, to) = (rng.below(model.positions.size), nearby_cell(edit rng, w, h))
  wall = wall_near(edit rng, to, model.setup.shapes.size)
  refusal = refusal_of(() => race.move_and_place(runner, to, wall))
  expect refusal == refusal_of(() => model.move_and_place(runner, to, wall))
  if refusal is not none { expect race == before }
  refusal is none
}

// Tries to set the same position on both, and returns whether it was accepted.
fn try_setting<w, h>(edit rng: Rng, edit race: Race<w, h>, edit model: Plain) -> Bool {
  before = copy race
  position = disturbed(edit rng, race.read_position(), model.setup.shapes.size, w, h)
  refusal = refusal_of(() => race.set_position(position))
  expect refusal == refusal_of(() => model.set_position(position))
  if refusal is not none { expect race == before }
  refusal is none
}

// A new race that's set to this one's position gives the same answers.
fn expect_no_memory<w, h>(race: Race<w, h>, start: Race<w, h>) {
  var fresh = copy start
  fresh.set_position(race.read_position())
  expect fresh.read_position() == race.read_position() and fresh.key() == race.key()
  expect fresh.legal_walls() == race.legal_walls() and fresh.survey() == race.survey()
}

fn expect_same<w, h>(race: Race<w, h>, model: Plain) {
  expect race.runner_count() == model.positions.size
  expect race.read_position() == model.read_position()
  for runner, cell in model.positions {
    expect race.position(runner) == cell
    expect race.distance(runner) == model.distance(runner)
  }
}

fn expect_same_walls<w, h>(race: Race<w, h>, model: Plain, edit reused: Reused<w, h>) {
  reused.refill(race)
  expected = model.survey()
  legal = reused.legal
  expect legal.walls().list() == expected.map(((wall, _)) => wall)
  expect legal.count() == expected.size

  survey = reused.survey
  expect survey.legal == legal
  delaying = expected.filter(((_, delays)) => delays.any(delay => delay != 0))
  expect survey.delaying.walls().list() == delaying.map(((wall, _)) => wall)
  for (wall, delays) in expected {
    expect legal.has(wall)
    for runner, delay in delays { expect survey.delay(wall, runner) == delay }
  }
}

// Each undo goes back to the race before it, all the way to the first.
fn expect_undone<w, h>(take race: Race<w, h>, earlier: [(Race<w, h>, Plain)]) {
  for (old_race, _) in reverse earlier {
    race.undo()
    expect race == old_race
  }
}

fn compare<w, h>(seed: u64) {
  var rng = random.new(seed)
  setup = random_setup(edit rng, w, h)
  var model = Plain.new(w, h, setup)
  var race = Race<w, h>.new(setup) catch error {
    expect model.trapped() is some(runner) and error == SetupError.no_route(runner)
    return
  }

  start = copy race
  var earlier = List<(Race<w, h>, Plain)>(), reused = Reused<w, h>.new()
  for _ in 0..2 * w * h {
    if rng.chance(0.05) and earlier.pop() is some((old_race, old_model)) {
      race.undo()
      expect race == old_race
      model = old_model
    } else {
      before = (copy race, copy model)
      if try_turn(edit rng, edit race, edit model) { earlier.push(before) }
    }

    if rng.chance(0.15) {
      before = (copy race, copy model)
      if try_move_and_wall(edit rng, edit race, edit model) { earlier.push(before) }
    }

    if rng.below(w * h) < 3 {
      before = (copy race, copy model)
      if try_setting(edit rng, edit race, edit model) { earlier.push(before) }
    }

    if rng.below(2 * w * h) == 0 {
      remembering = copy race
      race.forget_past()
      expect race.key() == remembering.key() and race.survey() == remembering.survey()
      expect_undone(remembering, earlier)
      earlier.clear()
    }

    expect race.turn_count() == earlier.size
    expect_same(race, model)

    // The plain survey is slow, so a game has about six, however large its board is.
    if rng.below(w * h) < 3 {
      expect_same_walls(race, model, edit reused)
      expect_no_memory(race, start)
    }

    from = nearby_cell(edit rng, w, h)
    to = Cell { x: from.x + rng.between(-1, 1), y: from.y + rng.between(-1, 1) }
    expect race.can_step(from, to) == model.can_step(from, to)
  }

  expect_undone(race, earlier)
}

test "a small board" (seed: u64) { compare<5, 4>(seed) }
test "a board of even width" (seed: u64) { compare<8, 8>(seed) }
test "Quoridor's board" (seed: u64) { compare<9, 9>(seed) }
test "a board whose last row's edges wrap around the word" (seed: u64) { compare<11, 11>(seed) }
test "a board of two words" (seed: u64) { compare<11, 14>(seed) }
test "a board whose rows are half a word long" (seed: u64) { compare<64, 2>(seed) }
test "a board whose rows are a little longer" (seed: u64) { compare<67, 3>(seed) }

test "boards that are one cell thick" (seed: u64) {
  compare<1, 1>(seed)
  compare<1, 6>(seed)
  compare<6, 1>(seed)
}

// The races differ in their numbers of shapes and runners, or else just in what those are.
fn reuse_across_races<w, h>(seed: u64) {
  var rng = random.new(seed), reused = Reused<w, h>.new()
  for _ in 0..8 {
    reused.refill(Race<w, h>.new(random_setup(edit rng, w, h)) catch _ { continue })
  }
}

test "a set and a survey can go from one race to another" (seed: u64) {
  reuse_across_races<5, 4>(seed)
  reuse_across_races<11, 14>(seed)
}

// Visits each position that adding walls from the choices can make. Returns how many there are.
fn compare_all<w, h>(
  edit race: Race<w, h>,
  model: Plain,
  choices: [Wall],
  edit reused: Reused<w, h>,
) -> Int {
  expect_same(race, model)
  expect_same_walls(race, model, edit reused)
  var visited = 1
  for i, wall in choices {
    var next = copy model
    refusal = refusal_of(() => next.place(wall))
    expect refusal_of(() => race.place(wall)) == refusal
    if refusal is none {
      visited += compare_all(edit race, next, choices[i + 1..], edit reused)
      race.undo()
    }
  }

  visited
}

test "every way to put Quoridor's walls on a small board" {
  set_time_limit(120s)
  var race = Race<4, 4>.new(quoridor(4, 4)), reused = Reused<4, 4>.new()
  model = Plain.new(4, 4, quoridor(4, 4))
  choices = model.survey().map(((wall, _)) => wall)
  expect compare_all(edit race, model, choices, edit reused) > 1000
}

// Tries each cell with each wall, for both runners.
fn compare_all_pairs(edit race: Race<4, 4>, model: Plain, choices: [Wall]) {
  before = copy race
  for runner in 0..2 {
    for i in 0..16 {
      to = Cell { x: i % 4, y: i / 4 }
      for wall in choices {
        var next = copy model
        refusal = refusal_of(() => next.move_and_place(runner, to, wall))
        expect refusal_of(() => race.move_and_place(runner, to, wall)) == refusal
        expect_same(race, next)
        if refusal is none { race.undo() }
        expect race == before
      }
    }
  }
}

test "every move with a wall, after any one or two walls on a small board" {
  var race = Race<4, 4>.new(quoridor(4, 4)), model = Plain.new(4, 4, quoridor(4, 4))
  choices = model.survey().map(((wall, _)) => wall)
  first = each(0..choices.size)
  race.place(choices[first])
  model.place(choices[first])
  compare_all_pairs(edit race, model, choices)
  for second in choices[first + 1..] {
    var next = copy model
    next.place(second) catch _ { continue }
    race.place(second)
    compare_all_pairs(edit race, next, choices)
    race.undo()
  }
}
