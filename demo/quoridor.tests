fn steps(game: Game) -> List<(Int, Int)> {
  var found = List<(Int, Int)>()
  game.each_step(cell => found.push((cell.x, cell.y)))
  found
}

// The number of different ways to play the next few moves.
fn count_games(edit game: Game, depth: Int) -> Int {
  legal = game.race.legal_walls()
  if depth == 1 { return steps(game).size + legal.count() }
  var moves = legal.walls().map(wall => Move.build(wall)), total = 0
  game.each_step(cell => moves.push(:step(cell)))
  for move in moves {
    game.make(move)
    total += count_games(edit game, depth - 1)
    game.unmake(move)
  }

  total
}

// These are the figures that Quoridor programs are usually checked against.
test "the number of openings of up to three moves" {
  var game = Game.new()
  expect [1, 2, 3].map(depth => count_games(edit game, depth)) == [131, 16_677, 2_062_264]
}

test "a pawn jumps the other, or goes beside it if a wall is behind" {
  var game = Game.new()
  game.make(:step(Cell { x: 4, y: 4 }))
  game.make(:step(Cell { x: 4, y: 3 }))
  expect steps(game) == [(4, 2), (4, 5), (3, 4), (5, 4)]

  game.make(:build(Wall { shape: 0, x: 4, y: 3 }))
  game.make(:build(Wall { shape: 1, x: 4, y: 2 }))
  expect steps(game) == [(5, 3), (4, 5), (3, 4), (5, 4)]
  expect game.walls_left == [9, 9]
}
