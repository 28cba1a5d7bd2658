// Times a long maze on a square board: one corridor that winds through every cell.
import walls { Cell, Position, Race, Runner, Setup, Shape, Wall }

// Change this to time another board. `stet prove` proves the package for whichever size is here, so
// commit only one that proved.stet lists.
const side = 64

// Each row is shut off from the one above, except at alternate ends.
fn corridor() -> List<Wall> {
  var walls = List<Wall>()
  for y in 1..side {
    gap = if y % 2 == 1 { side - 1 } else { 0 }
    for x in 0..side {
      if x != gap { walls.push(Wall { shape: 0, x, y }) }
    }
  }

  walls
}

// The best of as many rounds as begin within a second.
fn best_time<E>(work: fn() fails E) -> Duration {
  var times = List<Duration>(), total = 0s
  while total < 1s {
    began = Clock.monotonic()
    work()
    took = Clock.monotonic() - began
    times.push(took)
    total += took
  }

  times.min() else panic("there has been a round")
}

fn main() {
  (first, last) = (Cell { x: 0, y: 0 }, Cell { x: (side % 2) * (side - 1), y: side - 1 })
  start = Race<side, side>.new(Setup {
    shapes: [Shape.horizontal(1), Shape.vertical(1)],
    runners: [Runner { start: first, goals: [last] }],
  })

  walls = corridor()
  var race = copy start
  playing = best_time(() => {
    race = copy start
    for wall in walls { race.place(wall) }
  })

  if race.distance(0) != side * side - 1 { panic("the corridor misses a cell") }
  finding = best_time(() => {
    if race.legal_walls().count() != 0 { panic("any wall would block the corridor") }
  })

  surveying = best_time(() => {
    if race.survey().legal.count() != 0 { panic("any wall would block the corridor") }
  })

  setting = best_time(() => {
    race = copy start
    race.set_position(Position { walls, cells: [first] })
  })

  Console.print(
    "{side} by {side}: legal walls {finding}, survey {surveying}, played {playing}, set {setting}"
  )
}
