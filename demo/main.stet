// Two computer players play Quoridor. A runs to the top row, and B to the bottom one.
import walls { Cell }
import ./player { Player }
import ./quoridor { Game, Move, side }

const names = ["A", "B"]

// Both players could shuffle back and forth forever, so a game this long is a draw.
const longest_game = 200

fn main() { play(8) }

fn play(depth: Int) {
  var game = Game.new(), thinker = Player.new()
  while not game.is_over() and game.race.turn_count() < longest_game {
    move = thinker.choose(edit game, depth)
    Console.print("{names[game.player()]} {describe(game, move)}")
    game.make(move)
  }

  Console.print(draw(game))
  outcome = if game.is_over() { "{names[1 - game.player()]} wins" } else { "It's a draw" }
  Console.print("{outcome}, after a search of {thinker.moves_tried.with_commas()} moves.")
}

fn describe(game: Game, move: Move) -> Text {
  match move {
    :step(cell) => "steps to ({cell.x}, {cell.y})"
    :build(wall) => {
      survey = game.race.survey()
      delays = [0, 1].map(runner => survey.delay(wall, runner) else panic("the wall is legal"))
      place = if wall.shape == 0 { "above" } else { "left of" }
      "builds {place} ({wall.x}, {wall.y}), one of {survey.legal.count()} legal walls: A +{delays[0]}, B +{delays[1]}"
    }
  }
}

fn draw(game: Game) -> Text {
  race = game.race
  var picture = "\n   0   1   2   3   4   5   6   7   8\n"
  for y in 0..side {
    var above = " ", row = "{y}"
    for x in 0..side {
      cell = Cell { x, y }
      above.add(if y == 0 or race.can_step(cell, Cell { x, y: y - 1 }) { "    " } else { " ━━━" })
      row.add(if x == 0 or race.can_step(cell, Cell { x: x - 1, y }) { " " } else { "┃" })
      runner = [0, 1].find_where(runner => race.position(runner) == cell)
      row.add(if runner is some(found) { " {names[found]} " } else { " · " })
    }

    picture.add("{above.trim_end()}\n{row.trim_end()}\n")
  }

  picture
}
