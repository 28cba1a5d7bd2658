// Runs several floods side by side, one in each lane of a vector.
//
// A single flood is a long chain of steps that each wait for the last, and it ends on a branch that
// can't be predicted. Lanes share both costs.
import ./bits { Bits }
import ./edges { Maze }

// This fills one vector with AVX-512, or two with AVX2.
pub const lanes = 8

pub type Row = [u64; lanes]

// A set of cells for each lane.
pub data LaneCells<w, h> { even: Bits<w, h, lanes>, odd: Bits<w, h, lanes> }

// The length of each lane's shortest route, or 0 if it has none. No start may be a goal.
pub inline fn flood<w, h>(
  maze: Maze<w, h, lanes>,
  starts: LaneCells<w, h>,
  goals: LaneCells<w, h>,
) -> Row {
  // Each pass takes two steps. A flood from an odd cell sits out the first step of all.
  var even = copy starts.even, odd = copy starts.odd
  var even_misses = [u64(0); lanes], odd_misses = [u64(0); lanes], passes: u64 = 0
  loop {
    odd = odd.union(maze.from_even(even))
    grown = even.union(maze.from_odd(odd))
    odd_goals = odd.within(goals.odd).folded()
    even_goals = grown.within(goals.even).folded()
    growth = grown.toggled(even).folded()

    var busy: u8 = 0
    for lane in 0..lanes {
      odd_misses[lane] = if odd_goals[lane] == 0 { odd_misses[lane] +% 2 } else { odd_misses[lane] }
      even_misses[lane] = if even_goals[lane] == 0 {
        even_misses[lane] +% 2
      } else {
        even_misses[lane]
      }

      is_growing = if even.words.size == 1 {
        grown.words[0][lane] != even.words[0][lane]
      } else {
        growth[lane] != 0
      }

      is_busy = (odd_goals[lane] == 0) & (even_goals[lane] == 0) & is_growing
      busy |= if is_busy { u8(1) << lane } else { 0 }
    }

    even = grown
    passes = passes +% 2
    if busy == 0 { break }
  }

  late = starts.odd.folded()
  var lengths = [u64(0); lanes]
  for lane in 0..lanes {
    steps = min(odd_misses[lane] +% 1, even_misses[lane] +% 2)
    lengths[lane] = if steps > passes {
      0
    } else {
      steps -% if late[lane] == 0 { 0 } else { 1 }
    }
  }

  lengths
}
