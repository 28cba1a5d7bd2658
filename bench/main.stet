// Times the package on Quoridor positions from the opening to the last wall.
import random { Rng }
import walls { Cell, Race, Survey, Wall, WallSet }
import extra/timing
import /tests/games { neighbors, quoridor, random_cell }
import /tests/plain { Plain }

// There are too many for the processor to learn their branches.
const position_count = 2000

data Position { race: Race<9, 9>, model: Plain, legal: List<Wall> }

// Half of the walls are chosen to delay someone, as a player's would be.
fn random_position(edit rng: Rng, start: Race<9, 9>) -> Position {
  var race = copy start, model = Plain.new(9, 9, quoridor(9, 9))
  for runner in 0..2 {
    cell = random_cell(edit rng, 9, 5)
    to = Cell { x: cell.x, y: if runner == 0 { 8 - cell.y } else { cell.y } }
    race.move_runner(runner, to)
    model.move_runner(runner, to)
  }

  for _ in 0..rng.below(20) {
    survey = race.survey()
    choices = if rng.chance(0.5) { survey.delaying } else { survey.legal }
    wall = rng.choice(choices.walls().list()) else continue
    race.place(wall)
    model.place(wall)
  }

  Position { race, model, legal: race.legal_walls().walls().list() }
}

fn place_and_undo(edit race: Race<9, 9>, wall: Wall) -> Int {
  race.place(wall)
  lead = race.distance(1) - race.distance(0)
  race.undo()
  lead
}

// A move and a wall, in the position that has this index.
data Pair { at: Int, runner: Int, to: Cell, wall: Wall }

// The runner takes a step, and the wall is legal after it.
fn random_pair(edit rng: Rng, positions: [Position], at: Int) -> Pair {
  var race = copy positions[at].race
  runner = rng.below(2)
  to = rng.choice(neighbors(race, runner)) else race.position(runner)
  race.move_runner(runner, to)
  legal = race.legal_walls().walls().list()
  Pair { at, runner, to, wall: rng.choice(legal) else panic("twenty walls can't fill the board") }
}

fn as_one_turn(edit race: Race<9, 9>, pair: Pair) -> Int {
  race.move_and_place(pair.runner, pair.to, pair.wall)
  lead = race.distance(1) - race.distance(0)
  race.undo()
  lead
}

fn as_two_turns(edit race: Race<9, 9>, pair: Pair) -> Int {
  race.move_runner(pair.runner, pair.to)
  lead = place_and_undo(edit race, pair.wall)
  race.undo()
  lead
}

fn set_and_undo(edit race: Race<9, 9>, to: walls.Position) -> Int {
  race.set_position(to)
  lead = race.distance(1) - race.distance(0)
  race.undo()
  lead
}

// The same position, in a race that was set to many others first.
fn after_settings(start: Race<9, 9>, earlier: [walls.Position], position: Position) -> Position {
  var race = copy start
  for other in earlier { race.set_position(other) }
  race.set_position(position.race.read_position())
  Position { ..position, race }
}

// Places, surveys and takes back every legal wall of every position, over and over.
fn long_search(edit positions: List<Position>, steps_wanted: Int) {
  var survey = Survey<9, 9>.new(), steps = 0, delaying = 0
  start = Clock.monotonic()
  while steps < steps_wanted {
    for edit position in positions {
      for wall in position.legal {
        position.race.place(wall)
        position.race.survey_into(edit survey)
        position.race.undo()
        delaying += survey.delaying.count()
        steps += 1
      }
    }
  }

  Console.print(
    "{steps.with_commas()} steps of place, survey and undo took {Clock.monotonic() - start}"
  )
  Console.print("and found {delaying.with_commas()} walls that delay a runner.")
}

fn main() {
  var rng = random.new(1), legal = WallSet<9, 9>.new(), survey = Survey<9, 9>.new()
  start = Race<9, 9>.new(quoridor(9, 9))
  var positions = List.filled_by(position_count, _ => random_position(edit rng, start))
  indexes = timing.inputs(List.filled_by(position_count, i => i))
  turns = timing.inputs(List.filled_by(20 * position_count, i => {
    at = i / 20
    (at, rng.choice(positions[at].legal) else panic("twenty walls can't fill the board"))
  }))

  pairs = timing.inputs(
    List.filled_by(20 * position_count, i => random_pair(edit rng, positions, i / 20))
  )
  read_positions = positions.map(position => position.race.read_position())
  report = timing.run((edit bench) => {
    bench.time("legal_walls_into", indexes, i => {
      positions[i].race.legal_walls_into(edit legal)
      legal.count()
    })

    bench.time("survey_into", indexes, i => {
      positions[i].race.survey_into(edit survey)
      survey.delaying.count()
    })

    bench.time("place and undo", turns, ((i, wall)) => place_and_undo(edit positions[i].race, wall))
    bench.time(
      "move_and_place and undo",
      pairs,
      pair => as_one_turn(edit positions[pair.at].race, pair),
    )
    bench.time(
      "move, place and two undos",
      pairs,
      pair => as_two_turns(edit positions[pair.at].race, pair),
    )
    bench.time("key", indexes, i => positions[i].race.key())
    bench.time("read_position", indexes, i => positions[i].race.read_position())
    bench.time("set_position and undo", indexes, i => {
      set_and_undo(edit positions[i].race, read_positions[position_count - 1 - i])
    })

    bench.time("plain survey", timing.inputs([0, 1, 2, 3]), i => positions[i].model.survey().size)
  })

  Console.print(report.text())
  long_search(edit positions, 5_000_000)

  Console.print("The same positions, each set after 100 others:")
  positions = positions.map(position => after_settings(start, read_positions[..100], position))
  long_search(edit positions, 5_000_000)
}
