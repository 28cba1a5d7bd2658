// Positions whose answers were worked out by hand.
import walls { Cell, Race, Runner, Setup }
import ./games { quoridor }

test "both runners start eight steps from home" {
  race = Race<9, 9>.new(quoridor(9, 9))
  expect race.distance(0) == 8 and race.distance(1) == 8
  expect race.position(0) == Cell { x: 4, y: 8 }
}

fn lone_runner(start: Cell, goals: [Cell], holes: [Cell] = []) -> Setup {
  Setup { shapes: [], runners: [Runner { start, goals }], holes }
}

test "a start, a goal or a hole that's off the board is refused" {
  inside = Cell { x: 0, y: 0 }
  outside = each(Cell { x: 3, y: 0 }, Cell { x: 0, y: -1 }, Cell { x: 1, y: Int.max_value() })
  expect Race<3, 3>.new(lone_runner(outside, [inside])) fails :off_board(_)
  expect Race<3, 3>.new(lone_runner(inside, [outside])) fails :off_board(_)
  expect Race<3, 3>.new(lone_runner(inside, [inside], [outside])) fails :off_board(_)
}

test "a runner can't start in a hole, or without a route" {
  start = Cell { x: 0, y: 0 }
  goals = [Cell { x: 0, y: 2 }]
  expect Race<1, 3>.new(lone_runner(start, goals, [start])) fails :off_board(_)
  expect Race<1, 3>.new(lone_runner(start, goals, [Cell { x: 0, y: 1 }])) fails :no_route(0)
  expect Race<1, 3>.new(lone_runner(start, [])) fails :no_route(0)
}
