// Times a computer player's depth-first search, from positions all through whole games.
//
// The searches are planned first and then replayed, so that choosing a move isn't timed. There are
// too many steps for the processor to learn their branches.
import random { Rng }
import walls { Cell, Race, Setup, Survey, Wall, WallSet }
import /tests/games { four_way_quoridor, neighbors, quarry, quoridor }

// Each search has 3 + 9 + 27 + 81 steps.
const branching = 3
const depth = 4

// A wall's shape or a runner's number, where it goes, and what the search does next.
data Step { is_wall: Bool, piece: u8, x: u8, y: u8, wants_delays: Bool }

data Search<w, h> { race: Race<w, h>, steps: List<Step> }

// A search keeps one of each for every depth.
data Scratch<w, h> { legal: WallSet<w, h>, survey: Survey<w, h> }

// Half of the walls delay someone, and the others don't.
fn random_wall<w, h>(edit rng: Rng, race: Race<w, h>) -> Wall? {
  survey = race.survey()
  harmless = survey.legal.walls().filter(wall => not survey.delaying.has(wall))
  choices = if rng.chance(0.5) { survey.delaying.walls().list() } else { harmless }
  try rng.choice(choices)
}

// Takes a step toward the runner's goal.
fn advance<w, h>(edit rng: Rng, edit race: Race<w, h>, runner: Int) {
  distance = race.distance(runner)
  var choices = neighbors(race, runner)
  rng.shuffle(edit choices)
  for to in choices {
    race.move_runner(runner, to)
    if race.distance(runner) < distance { return }
    race.undo()
  }
}

// Every position of a game, until its last wall is built or a runner is home.
fn play_game<w, h>(edit rng: Rng, start: Race<w, h>, wall_supply: Int) -> List<Race<w, h>> {
  var race = copy start, positions = List.filled(1, start), built = 0
  while built < wall_supply {
    runner = race.turn_count() % race.runner_count()
    if rng.chance(0.55) and random_wall(edit rng, race) is some(wall) {
      race.place(wall)
      built += 1
    } else {
      advance(edit rng, edit race, runner)
      if race.distance(runner) == 0 { break }
    }

    positions.push(race)
  }

  positions
}

fn random_step<w, h>(edit rng: Rng, race: Race<w, h>) -> Step {
  wants_delays = rng.chance(0.5)
  if rng.below(3) < 2 and random_wall(edit rng, race) is some(wall) {
    return Step { is_wall: true, piece: u8(wall.shape), x: u8(wall.x), y: u8(wall.y), wants_delays }
  }

  runner = rng.below(race.runner_count())
  to = rng.choice(neighbors(race, runner)) else race.position(runner)
  Step { is_wall: false, piece: u8(runner), x: u8(to.x), y: u8(to.y), wants_delays }
}

inline fn make<w, h>(edit race: Race<w, h>, step: Step) {
  if step.is_wall {
    race.place(Wall { shape: step.piece, x: step.x, y: step.y })
  } else {
    race.move_runner(step.piece, Cell { x: step.x, y: step.y })
  }
}

fn plan<w, h>(edit rng: Rng, edit race: Race<w, h>, depth_left: Size, edit steps: List<Step>) {
  decreases depth_left

  if depth_left == 0 { return }
  for _ in 0..branching {
    step = random_step(edit rng, race)
    steps.push(step)
    make(edit race, step)

    // allow(deep-input): it goes no deeper than `depth`.
    plan(edit rng, edit race, depth_left - 1, edit steps)
    race.undo()
  }
}

// Follows the plan from steps[at], and returns a sum of everything that it reads.
fn explore<w, h>(edit search: Search<w, h>, edit at: Int, edit scratch: [Scratch<w, h>]) -> Int {
  decreases scratch.size

  var sum = 0
  for _ in 0..branching {
    step = search.steps[at]
    at += 1
    make(edit search.race, step)
    for runner in 0..search.race.runner_count() { sum += search.race.distance(runner) }
    if step.wants_delays {
      edit survey = scratch[0].survey
      search.race.survey_into(edit survey)
      for wall in survey.delaying.walls() {
        for runner in 0..survey.runner_count {
          sum += (survey.delay(wall, runner) else panic("a delaying wall is legal")) * wall.x
        }
      }
    } else {
      edit legal = scratch[0].legal
      search.race.legal_walls_into(edit legal)
      for wall in legal.walls() { sum += wall.shape + 2 * wall.x + 4 * wall.y }
    }

    // allow(deep-input): it goes no deeper than `depth`.
    if scratch.size > 1 { sum += explore(edit search, edit at, edit scratch[1..]) }
    search.race.undo()
  }

  sum
}

fn time_game<w, h>(
  name: Str,
  setup: Setup,
  wall_supply: Int,
  positions: Int,
  rounds: Int,
) -> Duration {
  var rng = random.new(positions + w), searches = List<Search<w, h>>()
  start = Race<w, h>.new(setup)
  while searches.size < positions {
    for position in play_game(edit rng, start, wall_supply) {
      if searches.size == positions { break }
      var race = copy position, steps = List<Step>()
      plan(edit rng, edit race, depth, edit steps)
      steps.shrink_to_fit()
      searches.push(Search { race, steps })
    }
  }

  var scratch =
    List.filled(depth, Scratch { legal: WallSet<w, h>.new(), survey: Survey<w, h>.new() })
  var sum = 0, times = List<Duration>()
  for _ in 0..rounds {
    began = Clock.monotonic()
    for edit search in searches {
      var at = 0
      sum += explore(edit search, edit at, edit scratch)
    }

    times.push(Clock.monotonic() - began)
  }

  steps = searches.sum(search => search.steps.size)
  took = times.sum()
  best = times.min() else panic("there has to be a round")
  Console.print("{name}: {(rounds * steps).with_commas()} steps, sum {sum}")
  Log.line("  {took}, and {best.micros() * 1000 / steps} ns a step in the best round")
  took
}

// A round is 360,000 steps.
fn main() {
  rounds = Env.args().first()?.to_int() else 28
  two = time_game<9, 9>("9 by 9, two runners", quoridor(9, 9), 20, 2400, rounds)
  four = time_game<9, 9>("9 by 9, four runners", four_way_quoridor(9), 20, 300, rounds)
  large = time_game<11, 11>("11 by 11, holes and L shapes", quarry(), 28, 300, rounds)
  Log.line("{two + four + large} in all")
}
