// Compares the optimized package with the plain version, by filling boards with walls. The other
// tests run vector code a lane at a time, so only this one tries the processor's own instructions.
import random { Rng }
import walls { Race, Setup, Wall }
import ./games { quoridor, random_cell, random_setup }
import ./plain { Plain }

// Returns the number of walls that were compared.
fn fill_board<w, h>(edit rng: Rng, setup: Setup, most_walls: Int) -> Int {
  var model = Plain.new(w, h, setup), compared = 0
  if model.trapped() is not none { return 0 }
  var race = Race<w, h>.new(setup)
  for _ in 0..most_walls {
    expected = model.survey()
    if reported(race) != expected { panic("the surveys differ on a {w} by {h} board") }
    compared += expected.size

    survey = race.survey()
    if race.legal_walls() != survey.legal { panic("the legal walls differ on a {w} by {h} board") }
    choices = if survey.delaying.count() > 0 and rng.chance(0.5) {
      survey.delaying
    } else {
      survey.legal
    }

    wall = rng.choice(choices.walls().list()) else break
    before = copy race
    race.place(wall)
    race.undo()
    if race != before { panic("undo left something behind on a {w} by {h} board") }

    race.place(wall)
    model.place(wall)
    if rng.chance(0.3) { move_someone(edit rng, edit race, edit model) }
    for runner in 0..race.runner_count() {
      if model.distance(runner) != race.distance(runner) {
        panic("the distances differ on a {w} by {h} board")
      }
    }
  }

  compared
}

fn move_someone<w, h>(edit rng: Rng, edit race: Race<w, h>, edit model: Plain) {
  runner = rng.below(race.runner_count())
  to = random_cell(edit rng, w, h)
  race.move_runner(runner, to) catch _ {}
  model.move_runner(runner, to) catch _ {}
  if race.position(runner) != model.positions[runner] {
    panic("a move differs on a {w} by {h} board")
  }
}

fn reported<w, h>(race: Race<w, h>) -> List<(Wall, List<Int>)> {
  survey = race.survey()
  survey.legal.walls().map(wall => {
    (
      wall,
      List.filled_by(
        survey.runner_count,
        runner => survey.delay(wall, runner) else panic("a legal wall has no delay"),
      ),
    )
  })
}

fn soak<w, h>(games: Int, most_walls: Int = Int.max_value()) {
  var rng = random.new(w * h), compared = 0
  for game in 0..games {
    setup = if game % 2 == 0 { quoridor(w, h) } else { random_setup(edit rng, w, h) }
    compared += fill_board<w, h>(edit rng, setup, most_walls)
  }

  Console.print("{w} by {h}: {compared.with_commas()} legal walls and their delays agree")
}

fn main() {
  soak<5, 4>(2000)
  soak<9, 9>(100)
  soak<11, 11>(12)
  soak<11, 14>(12)
  soak<19, 19>(2)
  soak<67, 3>(10)
  soak<127, 2>(4, most_walls: 6)
  soak<131, 3>(4, most_walls: 6)
  soak<1, 128>(10)
  soak<64, 64>(1, most_walls: 1)
}
