// Runs several floods side by side, one in each lane of a vector.
//
// A single flood is a long chain of steps that each wait for the last, and it ends on a branch that
// can't be predicted. Lanes share both costs.
import ./bits { Bits }
import ./edges { Maze }

// This fills one vector with AVX-512, or two with AVX2.
pub const lanes = 8

pub type Row = [u64; lanes]

// A set of cells for each lane.
pub data LaneCells<w, h> { even: Bits<w, h, lanes>, odd: Bits<w, h, lanes> }

// A flood's length if it has no route.
pub const no_route = 0

// The length of each lane's shortest route. No start may be a goal.
//
// The flood only looks at even cells, two steps at a time. A cell beside an odd goal stands in for
// that goal, and an odd start takes its first step before the rest.
pub inline fn flood<w, h>(
  maze: Maze<w, h, lanes>,
  starts: LaneCells<w, h>,
  goals: LaneCells<w, h>,
) -> Row {
  near_goals = goals.even.union(maze.from_odd(goals.odd))
  var reached = starts.even.union(maze.from_odd(starts.odd)), passes: u64 = 0
  var near_misses = count_misses([u64(0); lanes], reached.within(near_goals))
  var goal_misses = count_misses([u64(0); lanes], reached.within(goals.even))
  loop {
    // Nothing is lost by leaving out what was reached before, since two steps can lead back.
    next = maze.from_odd(maze.from_even(reached))
    near_misses = count_misses(near_misses, next.within(near_goals))
    goal_misses = count_misses(goal_misses, next.within(goals.even))
    near = next.within(near_goals).folded()
    growth = next.toggled(reached).folded()
    var busy: u8 = 0
    for lane in 0..lanes {
      is_growing = if next.words.size == 1 {
        next.words[0][lane] != reached.words[0][lane]
      } else {
        growth[lane] != 0
      }

      busy |= if (near[lane] == 0) & is_growing { u8(1) << lane } else { 0 }
    }

    reached = next
    passes = passes +% 1
    if busy == 0 { break }
  }

  odd_starts = starts.odd.folded()
  var lengths = [u64(0); lanes]
  for lane in 0..lanes {
    steps = min(2 *% near_misses[lane] +% 1, 2 *% goal_misses[lane])
      +% if odd_starts[lane] == 0 { 0 } else { 1 }
    lengths[lane] = if near_misses[lane] > passes { no_route } else { steps }
  }

  lengths
}

inline fn count_misses<w, h>(counts: Row, hits: Bits<w, h, lanes>) -> Row {
  folded = hits.folded()
  var more = [u64(0); lanes]
  for lane in 0..lanes {
    more[lane] = if folded[lane] == 0 { counts[lane] +% 1 } else { counts[lane] }
  }

  more
}
