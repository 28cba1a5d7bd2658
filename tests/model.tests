// Compares the package with the plain version, on random boards.
import random
import walls { Race, SetupError }
import ./games { random_setup }
import ./plain { Plain }

fn expect_same<w, h>(race: Race<w, h>, model: Plain) {
  expect race.runner_count() == model.positions.size
  for runner, cell in model.positions {
    expect race.position(runner) == cell
    expect race.distance(runner) == model.distance(runner)
  }
}

fn compare<w, h>(seed: u64) {
  var rng = random.new(seed)
  setup = random_setup(edit rng, w, h)
  model = Plain.new(w, h, setup)
  race = Race<w, h>.new(setup) catch error {
    expect model.trapped() is some(runner) and error == SetupError.no_route(runner)
    return
  }

  expect_same(race, model)
}

test "a board of part of a word" (seed: u64) { compare<5, 4>(seed) }
test "a board of exactly one word" (seed: u64) { compare<8, 8>(seed) }
test "a board of two words" (seed: u64) { compare<9, 9>(seed) }
test "a board of three words" (seed: u64) { compare<11, 14>(seed) }
test "a board whose rows are a word long" (seed: u64) { compare<64, 2>(seed) }
test "a board whose rows are longer than a word" (seed: u64) { compare<67, 3>(seed) }

test "boards that are one cell thick" (seed: u64) {
  compare<1, 1>(seed)
  compare<1, 6>(seed)
  compare<6, 1>(seed)
}
