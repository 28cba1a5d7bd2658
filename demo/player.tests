// Alpha-beta with no memory.
fn Player.plain_search(
  edit self,
  edit game: Game,
  depth: Int,
  floor: Int,
  ceiling: Int,
) -> (Int, Move?) {
  if game.is_over() { return (-win - depth, none) }
  if depth == 0 { return (evaluate(game), none) }

  var score = floor, best: Move? = none
  for choice in @choices(game) {
    @moves_tried += 1
    game.make(choice.move)
    (reply, _) = @plain_search(edit game, depth - 1, -ceiling, -score)
    game.unmake(choice.move)
    if -reply > score { (score, best) = (-reply, some(choice.move)) }
    if score >= ceiling { break }
  }

  (score, best)
}

test "remembering positions changes no choice, and saves moves" {
  depth = each(4, 5)
  var game = Game.new(), thinker = Player.new(), plain = Player.new()
  while not game.is_over() {
    (_, expected) = plain.plain_search(edit game, depth, -infinity, infinity)
    move = thinker.choose(edit game, depth)
    expect expected == move
    game.make(move)
  }

  expect thinker.moves_tried < plain.moves_tried
}

test "a player can be asked twice about one position" {
  var game = Game.new(), thinker = Player.new()
  first = thinker.choose(edit game, 3)
  expect thinker.choose(edit game, 3) == first
}
