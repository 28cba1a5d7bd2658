// Positions whose answers were worked out by hand.
import tasks
import walls { Cell, Race, Runner, Segment, Setup, Shape, Survey, Wall, WallSet }
import ./games { quoridor }

test "both runners start eight steps from home" {
  race = Race<9, 9>.new(quoridor(9, 9))
  expect race.distance(0) == 8 and race.distance(1) == 8
  expect race.position(0) == Cell { x: 4, y: 8 }
}

fn lone_runner(start: Cell, goals: [Cell], holes: [Cell] = []) -> Setup {
  Setup { shapes: [], runners: [Runner { start, goals }], holes }
}

test "a start, a goal or a hole that's off the board is refused" {
  inside = Cell { x: 0, y: 0 }
  outside = each(Cell { x: 3, y: 0 }, Cell { x: 0, y: -1 }, Cell { x: 1, y: Int.max_value() })
  expect Race<3, 3>.new(lone_runner(outside, [inside])) fails :off_board(_)
  expect Race<3, 3>.new(lone_runner(inside, [outside])) fails :off_board(_)
  expect Race<3, 3>.new(lone_runner(inside, [inside], [outside])) fails :off_board(_)
}

test "a runner can't start in a hole, or without a route" {
  start = Cell { x: 0, y: 0 }
  goals = [Cell { x: 0, y: 2 }]
  expect Race<1, 3>.new(lone_runner(start, goals, [start])) fails :off_board(_)
  expect Race<1, 3>.new(lone_runner(start, goals, [Cell { x: 0, y: 1 }])) fails :no_route(0)
  expect Race<1, 3>.new(lone_runner(start, [])) fails :no_route(0)
}

test "a goal in a hole is refused, even if the runner has another" {
  (start, hole) = (Cell { x: 0, y: 0 }, Cell { x: 0, y: 2 })
  setup = lone_runner(start, [Cell { x: 0, y: 1 }, hole], [hole])
  expect Race<1, 3>.new(setup) fails :off_board(Cell { x: 0, y: 2 })
}

fn horizontal(x: Int, y: Int) -> Wall { Wall { shape: 0, x, y } }
fn vertical(x: Int, y: Int) -> Wall { Wall { shape: 1, x, y } }

test "walls may touch, but not overlap or cross" {
  var race = Race<9, 9>.new(quoridor(9, 9))
  race.place(horizontal(3, 4))
  expect race.place(horizontal(4, 4)) fails :overlaps
  expect race.place(vertical(4, 3)) fails :crosses
  expect race.place(horizontal(8, 4)) fails :does_not_fit
  expect race.place(horizontal(Int.max_value(), Int.min_value())) fails :does_not_fit

  race.place(vertical(4, 4))  // This ends against the middle of the first.
  race.place(horizontal(1, 4))
  race.place(vertical(3, 3))  // This passes between the ends of two.
  expect race.turn_count() == 4
}

test "two L shapes can't share a corner" {
  opening = Shape.of([Segment { side: :top, x: 0, y: 0 }, Segment { side: :left, x: 0, y: 0 }])
  closing = Shape.of([Segment { side: :top, x: 0, y: 1 }, Segment { side: :left, x: 1, y: 0 }])
  var race = Race<9, 9>.new(Setup { ..quoridor(9, 9), shapes: [opening, closing] })
  race.place(Wall { shape: 0, x: 4, y: 4 })
  expect race.place(Wall { shape: 1, x: 3, y: 3 }) fails :crosses
}

// Runner 1 is at (4, 0), in a pocket that's two cells wide and open at the bottom.
fn pocket() -> Race<9, 9> {
  var race = Race<9, 9>.new(quoridor(9, 9))
  race.place(vertical(3, 0))
  race.place(vertical(5, 0))
  race
}

test "a wall that traps one runner is refused, and doesn't delay the other" {
  var race = pocket()
  expect race.place(horizontal(3, 2)) fails :traps(1)
  expect race.distance(0) == 8 and race.turn_count() == 2
}

test "a runner can't be moved to where it has no route" {
  var race = pocket()
  race.move_runner(1, Cell { x: 4, y: 2 })
  race.place(horizontal(3, 2))
  expect race.move_runner(1, Cell { x: 4, y: 1 }) fails :traps(1)
  expect race.move_runner(1, Cell { x: 9, y: 1 }) fails :not_a_cell
  expect race.distance(0) == 9 and race.distance(1) == 6
}

test "the wall that would close a pocket isn't offered, until a side is taken back" {
  var race = pocket()
  expect not race.legal_walls().has(horizontal(3, 2))
  expect race.legal_walls().has(horizontal(4, 2))
  race.undo()
  expect race.legal_walls().has(horizontal(3, 2))
  race.undo()
  expect race.legal_walls() == Race<9, 9>.new(quoridor(9, 9)).legal_walls()
  expect race.legal_walls().count() == 128
}

test "a set doesn't have walls that are off the board" {
  legal = Race<9, 9>.new(quoridor(9, 9)).legal_walls()
  expect not legal.has(each(horizontal(9, 1), horizontal(-2, 2), Wall { shape: 2, x: 1, y: 1 }))
}

test "a number that's far off the board is refused, and never overflows" {
  far = each(Int.min_value(), Int.min_value() + 4, -1, 1 << 32, (1 << 57) + 1, Int.max_value())
  var race = pocket()
  wall = each(horizontal(far, 4), horizontal(4, far), Wall { shape: far, x: 4, y: 4 })
  expect not race.legal_walls().has(wall) and race.survey().delay(wall, 0) is none
  expect race.place(wall) fails :does_not_fit

  (inside, outside) = (Cell { x: 4, y: 4 }, each(Cell { x: far, y: 4 }, Cell { x: 4, y: far }))
  expect not race.can_step(inside, outside) and not race.can_step(outside, inside)
  expect race.move_runner(0, outside) fails :not_a_cell
}

// Copies of a race share its tables.
test "tasks can search their own copies of a race at the same time" {
  race = pocket()
  survey = race.survey()
  choices = survey.delaying.walls().list()
  distances = tasks.map(choices, wall => {
    var own = copy race
    own.place(wall)
    distance = own.distance(1)
    own.undo()
    expect own.survey() == survey
    distance
  })

  for i, wall in choices {
    expect survey.delay(wall, 1) == distances[i] - race.distance(1)
  }
}

test "a set with no walls equals a new one" {
  corridor = lone_runner(Cell { x: 0, y: 0 }, [Cell { x: 0, y: 1 }])
  legal = Race<1, 2>.new(Setup { ..corridor, shapes: [Shape.horizontal(1)] }).legal_walls()
  expect legal.count() == 0 and legal == WallSet<1, 2>.new()
}

test "a shape that fits nowhere doesn't change the set of legal walls" {
  game = quoridor(9, 9)
  longer = Setup { ..game, shapes: game.shapes + [Shape.horizontal(10)] }
  expect Race<9, 9>.new(longer).legal_walls() == Race<9, 9>.new(game).legal_walls()
}

test "a race needs no runners, and no shapes" {
  expect Race<9, 9>.new(Setup { ..quoridor(9, 9), runners: [] }).legal_walls().count() == 128
  expect Race<9, 9>.new(Setup { ..quoridor(9, 9), shapes: [] }).legal_walls().walls().count() == 0
}

test "at the start, only the sixteen walls across the middle file delay anyone" {
  survey = Race<9, 9>.new(quoridor(9, 9)).survey()
  expect survey.delaying.count() == 16
  expect survey.delay(horizontal(3, 4), 0) == 1 and survey.delay(horizontal(4, 1), 1) == 1
  expect survey.delay(vertical(4, 4), 0) == 0
}

test "a wall across one of two equal routes is no delay" {
  corner = lone_runner(Cell { x: 0, y: 0 }, [Cell { x: 1, y: 1 }])
  setup = Setup { ..corner, shapes: [Shape.horizontal(1), Shape.vertical(1)] }
  survey = Race<2, 2>.new(setup).survey()
  expect survey.legal.count() == 4 and survey.delaying.count() == 0
}

test "a wall that would delay one runner and trap the other has no delays" {
  survey = pocket().survey()
  expect survey.delay(horizontal(3, 2), 0) is none and not survey.delaying.has(horizontal(3, 2))
  expect survey.delay(horizontal(4, 2), 0) == 1 and survey.delay(horizontal(4, 2), 1) == 1
}

test "a runner that's home can be boxed in" {
  home = Cell { x: 1, y: 1 }
  survey = Race<3, 3>.new(Setup { ..lone_runner(home, [home]), shapes: [games.box()] }).survey()
  expect survey.delay(Wall { shape: 0, x: 1, y: 1 }, 0) == 0
}

test "a reused set or survey keeps nothing from another race" {
  var legal = WallSet<9, 9>.new(), survey = Survey<9, 9>.new()
  home = Cell { x: 4, y: 4 }
  other = Race<9, 9>.new(Setup { ..lone_runner(home, [home]), shapes: [Shape.horizontal(3)] })
  for race in [pocket(), other, pocket()] {
    race.legal_walls_into(edit legal)
    race.survey_into(edit survey)
    expect legal == race.legal_walls() and survey == race.survey()
  }
}

// A board of more than 128 cells keeps its delays in a second, wider list.
test "a reused survey forgets a delay on a large board" {
  var race = Race<13, 13>.new(quoridor(13, 13)), survey = Survey<13, 13>.new()
  race.survey_into(edit survey)
  expect survey.delay(horizontal(6, 4), 0) == 1
  race.move_runner(0, Cell { x: 0, y: 12 })
  race.survey_into(edit survey)
  expect survey.delay(horizontal(6, 4), 0) == 0 and survey.delay(horizontal(6, 4), 1) == 1
}

test "a delay can be nearly as long as the board has cells" {
  setup = lone_runner(Cell { x: 0, y: 0 }, [Cell { x: 0, y: 1 }])
  var race =
    Race<150, 2>.new(Setup { ..setup, shapes: [Shape.horizontal(1), Shape.horizontal(148)] })
  race.place(Wall { shape: 1, x: 1, y: 1 })
  expect race.survey().delay(horizontal(0, 1), 0) == 298
  race.place(horizontal(0, 1))
  expect race.distance(0) == 299 and race.legal_walls().count() == 0
}

test "delays on each side of 128 are exact" {
  setup = lone_runner(Cell { x: 0, y: 0 }, [Cell { x: 0, y: 1 }])
  full = Race<64, 2>.new(Setup { ..setup, shapes: [Shape.horizontal(63)] })
  larger = Race<65, 2>.new(Setup { ..setup, shapes: [Shape.horizontal(64)] })
  expect full.survey().delay(horizontal(0, 1), 0) == 126
  expect larger.survey().delay(horizontal(0, 1), 0) == 128
}

test "every wall in a long corridor traps each of many runners" {
  runner = Runner { start: Cell { x: 0, y: 0 }, goals: [Cell { x: 0, y: 127 }] }
  at_home = Runner { ..runner, start: runner.goals[0] }
  (idle, running) = each((0, 1), (0, 9), (8, 1))
  runners = List.filled(idle, at_home) + List.filled(running, runner)
  race = Race<1, 128>.new(Setup { shapes: [Shape.horizontal(1)], runners })
  expect race.legal_walls().count() == 0 and race.survey().legal.count() == 0
}
