// Runs several floods side by side, one in each lane of a vector.
//
// A single flood is a long chain of steps that each wait for the last, and it ends on a branch that
// can't be predicted. Lanes share both costs.
import ./bits { Bits }
import ./edges { Maze }

// This fills one vector with AVX-512, or two with AVX2.
pub const lanes = 8

// These are as wide as a bitboard's words, so that they line up in a vector. Their ranges show that
// arithmetic on them needs no guards.
type Passes = Int where 0 <= it < 1 << 32
pub type Steps = Int where 0 <= it < 1 << 34

// A set of cells in each lane.
pub data LaneCells<w, h, n> { even: Bits<w, h, n>, odd: Bits<w, h, n> }

// The length of each lane's shortest route, or 0 if it has none. No start may be a goal.
//
// The flood only looks at even cells, and each pass takes two steps. A cell beside an odd goal
// stands in for that goal, and an odd start takes its first step before the passes begin.
pub inline fn flood<w, h>(
  maze: Maze<w, h, lanes>,
  starts: LaneCells<w, h, lanes>,
  goals: LaneCells<w, h, lanes>,
) -> [Steps; lanes] {
  near_goals = goals.even.union(maze.from_odd(goals.odd))
  var reached = starts.even.union(maze.from_odd(starts.odd))

  // A lane needs at least this many passes to reach a goal, or to come within a step of one.
  var to_goal: [Passes; lanes] = [0; lanes], to_near: [Passes; lanes] = [0; lanes]
  var next_pass: Passes = 1
  put_off(edit to_goal, next_pass, reached.within(goals.even))
  put_off(edit to_near, next_pass, reached.within(near_goals))
  loop {
    // Nothing is lost by leaving out what was reached before, since two steps can lead back to it.
    grown = maze.from_odd(maze.from_even(reached))
    next_pass += 1
    put_off(edit to_near, next_pass, grown.within(near_goals))
    put_off(edit to_goal, next_pass, grown.within(goals.even))
    if not is_any_busy(reached, grown, near_goals) { break }
    reached = grown
  }

  odd_starts = starts.odd.folded()
  var lengths: [Steps; lanes] = [0; lanes]
  for lane in 0..lanes {
    steps = min(2 * to_goal[lane], 2 * to_near[lane] + 1) + Int(odd_starts[lane] != 0)
    lengths[lane] = if to_near[lane] == next_pass { 0 } else { steps }
  }

  lengths
}

// Each lane that has no hits yet needs another pass.
inline fn put_off<w, h>(edit needed: [Passes; lanes], next_pass: Passes, hits: Bits<w, h, lanes>) {
  any_hits = hits.folded()
  for lane in 0..lanes {
    needed[lane] = if any_hits[lane] == 0 { next_pass } else { needed[lane] }
  }
}

// Whether any lane is still growing, and hasn't reached a target.
inline fn is_any_busy<w, h>(
  before: Bits<w, h, lanes>,
  after: Bits<w, h, lanes>,
  targets: Bits<w, h, lanes>,
) -> Bool {
  hits = after.within(targets).folded()
  growth = after.toggled(before).folded()
  var busy: u8 = 0
  for lane in 0..lanes {
    // For a single word, comparing takes one instruction fewer.
    is_growing = if after.words.size == 1 {
      after.words[0][lane] != before.words[0][lane]
    } else {
      growth[lane] != 0
    }

    busy |= if (hits[lane] == 0) & is_growing { u8(1) << lane } else { 0 }
  }

  busy != 0
}
