// One race goes through millions of positions and moves, and the program has to stay small.
import unix { Process }
import walls { Cell, Position, Race, Wall }
import ./games { quoridor }

const turns = 5_000_000
const most_bytes = 20_000_000

fn peak_bytes() -> Int {
  :ok(_, _, peak) = Process.resource_usage() else panic("the peak of memory can't be read")
  peak
}

// This is checked along the way, so that a race that grows can't fill the machine.
fn expect_small(turn: Int, what: Str) {
  if turn % 100_000 == 0 and peak_bytes() >= most_bytes {
    Console.print("{turn.with_commas()} {what} took {peak_bytes().with_commas()} bytes.")
    panic("the race keeps growing")
  }
}

fn main() {
  var race = Race<9, 9>.new(quoridor(9, 9))
  walls = List.filled_by(10, i => Wall { shape: 0, x: 2 * (i % 4), y: 2 + 2 * (i / 4) })
  position = Position { ..race.read_position(), walls }
  for turn in 1..=turns {
    race.set_position(position)
    race.forget_past()
    expect_small(turn, "settings")
  }

  for turn in 1..=turns {
    race.move_runner(0, Cell { x: 4, y: 8 - turn % 2 })
    if turn % 100 == 0 { race.forget_past() }
    expect_small(turn, "moves")
  }

  if race.read_position() != position { panic("the race has left its position") }
  Console.print("The peak was {peak_bytes().with_commas()} bytes.")
}
