// Compares the optimized package with the plain version, by filling boards with walls. The other
// tests run vector code a lane at a time, so only this one tries the processor's own instructions.
import random { Rng }
import walls { Cell, Race, Refusal, Setup, Survey, Wall, WallSet }
import ./games { disturbed, nearby_cell, quarry, quoridor, random_setup, wall_near }
import ./plain { Plain }

// Every game on one size of board shares these, as the positions of a search would.
type Soak<w, h> {
  legal: WallSet<w, h>,
  survey: Survey<w, h>,
  // How much has been compared.
  legal_count: Int = 0,
  refusals: Map<Refusal, Int> = Map(),
  setting_count: Int = 0,
  pair_count: Int = 0,
}

fn confirm<w, h>(is_same: Bool, what: Str) {
  if not is_same { panic("{what} differ on a {w} by {h} board") }
}

fn refusal_of<E>(turn: fn() fails E) -> E? {
  turn() catch refusal { return refusal }
  none
}

fn Soak.fill_board(edit self, edit rng: Rng, setup: Setup, most_walls: Int) {
  var model = Plain.new(w, h, setup)
  if model.trapped() is not none { return }
  var race = Race<w, h>.new(setup)
  for _ in 0..most_walls {
    @compare_surveys(race, model)
    @compare_refusals(edit race, edit model)
    choices = if @survey.delaying.count() > 0 and rng.chance(0.5) {
      @survey.delaying
    } else {
      @survey.legal
    }

    wall = rng.choice(choices.walls().list()) else break
    before = copy race
    race.place(wall)
    race.undo()
    confirm<w, h>(race == before, "the positions before a wall and after its undo")

    race.place(wall)
    model.place(wall)
    if rng.chance(0.3) { move_someone(edit rng, edit race, edit model) }
    @compare_moves_with_walls(edit race, model)
    if rng.chance(0.3) { @set_nearby(edit rng, edit race, edit model) }
    if race.turn_count() > 20 { race.forget_past() }
    confirm_position(race, model)
  }
}

fn confirm_position<w, h>(race: Race<w, h>, model: Plain) {
  confirm<w, h>(race.read_position() == model.read_position(), "the walls or the cells")
  for runner in 0..race.runner_count() {
    confirm<w, h>(model.distance(runner) == race.distance(runner), "the distances")
  }
}

fn Soak.compare_surveys(edit self, race: Race<w, h>, model: Plain) {
  race.legal_walls_into(edit @legal)
  race.survey_into(edit @survey)
  confirm<w, h>(@legal == race.legal_walls(), "a reused set and a new one")
  confirm<w, h>(@survey == race.survey(), "a reused survey and a new one")

  expected = model.survey()
  delaying = expected.filter(((_, delays)) => delays.any(delay => delay != 0))
  confirm<w, h>(reported(@survey) == expected, "the surveys")
  confirm<w, h>(@legal == @survey.legal, "the legal walls")
  confirm<w, h>(
    @survey.delaying.walls().list() == delaying.map(((wall, _)) => wall),
    "the delaying walls",
  )
  @legal_count += expected.size
}

// Tries every wall that isn't offered, including those just off the board.
fn Soak.compare_refusals(edit self, edit race: Race<w, h>, edit model: Plain) {
  before = copy race
  for shape in 0..=model.setup.shapes.size {
    for y in -1..=h {
      for x in -1..=w {
        wall = Wall { shape, x, y }
        if @legal.has(wall) { continue }
        refusal = refusal_of(() => model.place(wall)) else panic("a legal wall wasn't offered")
        confirm<w, h>(refusal_of(() => race.place(wall)) == refusal, "the refusals of a wall")
        confirm<w, h>(race == before, "the positions before and after a refused wall")
        @refusals.increment(refusal)
      }
    }
  }
}

fn move_someone<w, h>(edit rng: Rng, edit race: Race<w, h>, edit model: Plain) {
  runner = rng.below(race.runner_count())
  to = Cell { x: rng.between(-1, w), y: rng.between(-1, h) }
  before = copy race
  refusal = refusal_of(() => race.move_runner(runner, to))
  confirm<w, h>(
    refusal == refusal_of(() => model.move_runner(runner, to)),
    "the refusals of a move",
  )
  confirm<w, h>(race.position(runner) == model.positions[runner], "a runner's cells")

  var undone = copy race
  if refusal is none { undone.undo() }
  confirm<w, h>(undone == before, "the positions before a move and after its refusal or undo")
}

fn Soak.compare_moves_with_walls(edit self, edit race: Race<w, h>, model: Plain) {
  var rng = random.new(race.key())
  before = copy race
  for _ in 0..20 {
    (runner, to) = (rng.below(race.runner_count()), nearby_cell(edit rng, w, h))
    wall = wall_near(edit rng, to, model.setup.shapes.size)
    var next = copy model
    refusal = refusal_of(() => race.move_and_place(runner, to, wall))
    confirm<w, h>(
      refusal == refusal_of(() => next.move_and_place(runner, to, wall)),
      "the refusals of a move with a wall",
    )

    confirm_position(race, next)
    if refusal is none {
      race.undo()
      @pair_count += 1
    }

    confirm<w, h>(race == before, "the races before a move with a wall and after it's gone")
  }
}

fn Soak.set_nearby(edit self, edit rng: Rng, edit race: Race<w, h>, edit model: Plain) {
  before = copy race
  position = disturbed(edit rng, race.read_position(), model.setup.shapes.size, w, h)
  refusal = refusal_of(() => race.set_position(position))
  confirm<w, h>(
    refusal == refusal_of(() => model.set_position(position)),
    "the refusals of a position",
  )

  var undone = copy race
  if refusal is none {
    undone.undo()
    @setting_count += 1
  }

  confirm<w, h>(undone == before, "the races before a setting and after its refusal or undo")
  undone.set_position(before.read_position())
  confirm<w, h>(undone.key() == before.key(), "the keys of a position that was played and set")
}

fn reported<w, h>(survey: Survey<w, h>) -> List<(Wall, List<Int>)> {
  survey.legal.walls().map(wall => {
    (
      wall,
      List.filled_by(
        survey.runner_count,
        runner => survey.delay(wall, runner) else panic("a legal wall has no delay"),
      ),
    )
  })
}

// Returns how many times each refusal of a wall was compared.
fn soak<w, h>(games: Int, most_walls: Int = Int.max_value()) -> Map<Refusal, Int> {
  var rng = random.new(w * h)
  var run = Soak { legal: WallSet<w, h>.new(), survey: Survey<w, h>.new() }
  for game in 0..games {
    setup = if game % 2 == 0 { quoridor(w, h) } else { random_setup(edit rng, w, h) }
    run.fill_board(edit rng, setup, most_walls)
  }

  legal = run.legal_count.with_commas()
  refused = run.refusals.values().sum().with_commas()
  settings = run.setting_count.with_commas()
  pairs = run.pair_count.with_commas()
  Console.print("{w} by {h}: {legal} legal walls, their delays, {refused} refusals,")
  Console.print("  {settings} settings and {pairs} moves with walls agree")
  run.refusals
}

// A wall that traps a later runner has to put back the routes of the earlier ones.
fn expect_every_kind(refusals: Map<Refusal, Int>) {
  for kind in [Refusal.does_not_fit, :overlaps, :crosses, :traps(0), :traps(1)] {
    if not refusals.has(kind) { panic("no wall was refused because {kind}") }
  }
}

// tests/positions.tests and tests/books.tests have the same keys, from a build that isn't
// optimized.
fn expect_known_keys() {
  var race = Race<9, 9>.new(quoridor(9, 9))
  race.place(Wall { shape: 1, x: 2, y: 3 })
  race.place(Wall { shape: 0, x: 3, y: 1 })
  race.move_runner(0, Cell { x: 4, y: 7 })
  confirm<9, 9>(race.key() == 0xbebf_9083_7d41_3352, "this build's key and the known one")
  confirm<11, 11>(
    Race<11, 11>.new(quarry()).rules_key() == 0x9904_44c5_a5f7_c582,
    "this build's key for the rules and the known one",
  )
}

fn main() {
  expect_known_keys()
  expect_every_kind(soak<5, 4>(2000))
  expect_every_kind(soak<9, 9>(100))
  expect_every_kind(soak<11, 11>(12))
  expect_every_kind(soak<11, 14>(12))
  expect_every_kind(soak<19, 19>(2))
  expect_every_kind(soak<67, 3>(10))
  _ = soak<127, 2>(4, most_walls: 6)
  _ = soak<131, 3>(4, most_walls: 6)
  _ = soak<1, 128>(10)
  _ = soak<64, 64>(1, most_walls: 1)
}
