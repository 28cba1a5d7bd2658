// Setups and positions that are large in one way or another. Stet stops a test after a fixed number
// of steps, so these fail if a call takes far more work than the size calls for.
import walls { Cell, Position, Race, Runner, Segment, Setup, Shape, Wall }
import ./games

const corner = Cell { x: 0, y: 0 }

// One wall that winds to and fro over a square board, and stays a cell away from the rim.
fn winding(side: Size) -> List<Segment> {
  var segments = List<Segment>()
  for y in 1..side {
    for x in 1..side - 1 { segments.push(Segment { side: :top, x, y }) }
    if y < side - 1 {
      segments.push(Segment { side: :left, x: if y % 2 == 1 { side - 1 } else { 1 }, y })
    }
  }

  segments
}

test "a whole maze can be one wall" {
  runner = Runner { start: corner, goals: [Cell { x: 63, y: 63 }] }
  race = Race<64, 64>.new(Setup { shapes: [Shape.of(winding(64))], runners: [runner] })
  expect race.legal_walls().walls().list() == [Wall { shape: 0, x: 1, y: 1 }]
}

type Bulk = segments | shapes | runners | goals | holes

test "any of a setup's lists can be long" {
  (start, goal, hole) = (corner, Cell { x: 2, y: 2 }, Cell { x: 2, y: 0 })
  var setup = Setup { shapes: [Shape.horizontal(1)], runners: [Runner { start, goals: [goal] }] }
  match each(Bulk.all) {
    :segments => setup.shapes.push(Shape.of(winding(500)))
    :shapes => setup.shapes.grow_by(20_000, Shape.vertical(2))
    :runners => setup.runners.grow_by(100_000, Runner { start, goals: [goal] })
    :goals => setup.runners[0].goals.grow_by(250_000, goal)
    :holes => setup.holes.grow_by(250_000, hole)
  }

  var race = Race<3, 3>.new(setup)
  expect race.rules_key() != Race<3, 3>.new(games.quoridor(3, 3)).rules_key()

  wall = Wall { shape: 0, x: 0, y: 1 }
  expect race.legal_walls().has(wall) and race.survey().delay(wall, 0) == 0
  race.place(wall)
  expect race.distance(0) == 4

  race.move_and_place(0, Cell { x: 1, y: 1 }, Wall { shape: 0, x: 1, y: 2 })
  expect race.distance(0) == 2
  race.undo()
  expect race.distance(0) == 4
}

// Every segment of a 32 by 32 board that doesn't cut the way down its first column.
fn rungs() -> List<Wall> {
  List.filled_by(31 * 31, i => Wall { shape: 0, x: 1 + i % 31, y: 1 + i / 31 })
}

fn ladder() -> Race<32, 32> {
  runner = Runner { start: corner, goals: [Cell { x: 31, y: 31 }] }
  Race<32, 32>.new(Setup { shapes: [Shape.horizontal(1)], runners: [runner] })
}

test "a position can fill the board with walls, and a far longer list is refused" {
  var race = ladder()
  full = Position { walls: rungs(), cells: [corner] }
  race.set_position(Position { ..full, walls: full.walls.reversed() })
  expect race.read_position() == full and race.distance(0) == 62

  var endless = copy full
  endless.walls.grow_by(250_000, full.walls[0])
  expect race.set_position(endless) fails :bad_wall(961, :overlaps)
}

test "earlier settings add nothing to the work of a turn, a key or a reading" {
  var race = Race<3, 3>.new(games.quoridor(3, 3))
  position = Position { ..race.read_position(), walls: [Wall { shape: 0, x: 0, y: 1 }] }
  for _ in 0..20_000 { race.set_position(position) }
  key = race.key()
  for _ in 0..20_000 {
    race.place(Wall { shape: 0, x: 1, y: 2 })
    race.undo()
    expect race.key() == key and race.read_position() == position
  }
}
