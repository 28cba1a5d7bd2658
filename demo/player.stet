// A computer player. It searches with alpha-beta, and uses the survey to try only the walls that
// cost its rival more than they cost itself, the most damaging first.
import walls { Survey, Wall }
import ./quoridor { Game, Move, side }

const win = 1000

// What a step of lead and a wall in hand are worth.
const step_value = 4
const wall_value = 5

// The gain is a guess at how many steps the move adds to the player's lead.
data Choice { move: Move, gain: Int }

pub type Player { survey: Survey<side, side>, pub readonly moves_tried: Int = 0 }

pub fn Player.new() -> Player { Player { survey: Survey<side, side>.new() } }

pub fn Player.choose(edit self, edit game: Game, depth: Int) -> Move {
  (_, best) = @search(edit game, depth, -2 * win, 2 * win)
  best else panic("a game that isn't over has a move")
}

// The score for the player to move, and the move that gets it, if any beats `floor`.
fn Player.search(edit self, edit game: Game, depth: Int, floor: Int, ceiling: Int) -> (Int, Move?) {
  // The last move won. A win with more depth to spare is a quicker one.
  if game.is_over() { return (-win - depth, none) }
  if depth == 0 { return (evaluate(game), none) }

  var score = floor, best: Move? = none
  for choice in @choices(game) {
    @moves_tried += 1
    game.make(choice.move)

    // allow(may-not-terminate): each call has less depth left, and 0 ends it.
    (reply, _) = @search(edit game, depth - 1, -ceiling, -score)
    game.unmake(choice.move)
    if -reply > score { (score, best) = (-reply, some(choice.move)) }
    if score >= ceiling { break }
  }

  (score, best)
}

fn Player.choices(edit self, game: Game) -> List<Choice> {
  own = game.player()
  forward = if own == 0 { -1 } else { 1 }
  var choices = List<Choice>()
  game.each_step(cell => {
    choices.push(Choice { move: :step(cell), gain: forward * (cell.y - game.race.position(own).y) })
  })

  if game.walls_left[own] > 0 {
    game.race.survey_into(edit @survey)
    for wall in @survey.delaying.walls() {
      gain = @delay(wall, 1 - own) - @delay(wall, own)
      if gain > 0 { choices.push(Choice { move: :build(wall), gain }) }
    }
  }

  choices.sort_by(choice => -choice.gain)
  choices
}

fn Player.delay(self, wall: Wall, runner: Int) -> Int {
  @survey.delay(wall, runner) else panic("a delaying wall is legal")
}

fn evaluate(game: Game) -> Int {
  own = game.player()
  lead = game.race.distance(1 - own) - game.race.distance(own)
  step_value * lead + wall_value * (game.walls_left[own] - game.walls_left[1 - own])
}
