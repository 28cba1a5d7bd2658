// A computer player. It searches with alpha-beta, and uses the survey to try only the walls that
// cost its rival more than they cost itself, the most damaging first. It remembers what it has
// searched, since many orders of the same moves lead to one position.
import walls { Survey, Wall }
import ./quoridor { Game, Move, side }

const win = 1000
const infinity = 2 * win

// What a step of lead and a wall in hand are worth.
const step_value = 4
const wall_value = 5

// The gain is a guess at how many steps the move adds to the player's lead.
data Choice { move: Move, gain: Int }

// Everything that a score depends on. The race's key leaves out whose turn it is and the walls in
// hand. A score from another depth would be a different one, and would change the choice of move.
data Situation { key: u64, player: Int, walls_left: [Int; 2], depth: Int }

// Alpha-beta often stops before it knows the exact score.
data Bounds { least: Int = -infinity, most: Int = infinity }

pub type Player {
  survey: Survey<side, side>,
  searched: Map<Situation, Bounds> = Map(),
  pub readonly moves_tried: Int = 0,
}

pub fn Player.new() -> Player { Player { survey: Survey<side, side>.new() } }

pub fn Player.choose(edit self, edit game: Game, depth: Int) -> Move {
  // Little of the last search is at the right depth for this one, and a remembered score has no
  // move.
  @searched.clear()
  (_, best) = @search(edit game, depth, -infinity, infinity)
  best else panic("a game that isn't over has a move")
}

// The score for the player to move, and the move that gets it, if any beats `floor` and the score
// wasn't remembered.
fn Player.search(edit self, edit game: Game, depth: Int, floor: Int, ceiling: Int) -> (Int, Move?) {
  // The last move won. A win with more depth to spare is a quicker one.
  if game.is_over() { return (-win - depth, none) }
  if depth == 0 { return (evaluate(game), none) }

  situation = Situation {
    key: game.race.key(),
    player: game.player(),
    walls_left: game.walls_left,
    depth,
  }

  var known = @searched.get(situation) else Bounds {}
  if known.most <= floor { return (floor, none) }
  if known.least >= ceiling or known.least == known.most { return (known.least, none) }

  var score = floor, best: Move? = none
  for choice in @choices(game) {
    @moves_tried += 1
    game.make(choice.move)

    // allow(may-not-terminate): each call has less depth left, and 0 ends it.
    (reply, _) = @search(edit game, depth - 1, -ceiling, -score)
    game.unmake(choice.move)
    if -reply > score { (score, best) = (-reply, some(choice.move)) }
    if score >= ceiling { break }
  }

  if score > floor { known.least = score }
  if score < ceiling { known.most = score }
  @searched[situation] = known
  (score, best)
}

fn Player.choices(edit self, game: Game) -> List<Choice> {
  own = game.player()
  forward = if own == 0 { -1 } else { 1 }
  var choices = List<Choice>()
  game.each_step(cell => {
    choices.push(Choice { move: :step(cell), gain: forward * (cell.y - game.race.position(own).y) })
  })

  if game.walls_left[own] > 0 {
    game.race.survey_into(edit @survey)
    for wall in @survey.delaying.walls() {
      gain = @delay(wall, 1 - own) - @delay(wall, own)
      if gain > 0 { choices.push(Choice { move: :build(wall), gain }) }
    }
  }

  choices.sort_by(choice => -choice.gain)
  choices
}

fn Player.delay(self, wall: Wall, runner: Int) -> Int {
  @survey.delay(wall, runner) else panic("a delaying wall is legal")
}

fn evaluate(game: Game) -> Int {
  own = game.player()
  lead = game.race.distance(1 - own) - game.race.distance(own)
  step_value * lead + wall_value * (game.walls_left[own] - game.walls_left[1 - own])
}
