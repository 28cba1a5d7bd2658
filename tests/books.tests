// A game that keeps an opening book has to be able to tell when its rules have changed.
import walls { Race, Setup, Shape, Wall }
import ./games { quoridor }

// The only number that a game can store with its book.
fn stamp<w, h>(race: Race<w, h>) -> u64 { race.key() }

test "longer walls leave a position's key alone, but the book can tell" {
  longer = Setup { ..quoridor(9, 9), shapes: [Shape.horizontal(3), Shape.vertical(3)] }
  var short = Race<9, 9>.new(quoridor(9, 9)), long = Race<9, 9>.new(longer)
  short.place(Wall { shape: 0, x: 3, y: 1 })
  long.place(Wall { shape: 0, x: 3, y: 1 })
  expect short.distance(0) == 9 and short.distance(1) == 9
  expect long.distance(0) == 10 and long.distance(1) == 10
  expect short.key() == 0x9901_c733_0ce1_5dbc and long.key() == 0x9901_c733_0ce1_5dbc
  expect stamp(short) != stamp(long)
}
