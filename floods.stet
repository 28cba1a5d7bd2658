// Runs several floods side by side, one in each lane of a vector.
//
// A single flood is a long chain of steps that each wait for the last, and it ends on a branch that
// can't be predicted. Lanes share both costs.
part proofs/floods

import ./bits { Bits }
import ./edges { Maze }
import ./proofs/waves
import ./rings { AnyInt, Ring }
import ./trips {
  Graph, Node, Nodes, Trip, are_same, depth_is, depths, even_node, far, has_nearer, is_cut_off,
  odd_node, step_from_even, step_from_odd, takes_the_least_depth,
}

// This fills one vector with AVX-512, or two with AVX2.
pub const lanes = 8

// These are as wide as a bitboard's words, so that they line up in a vector. Their ranges show that
// arithmetic on them needs no guards.
type Passes = Int where 0 <= it < 1 << 32
pub type Steps = Int where 0 <= it < 1 << 34

// A set of cells in each lane.
pub data LaneCells<w, h, n> { even: Bits<w, h, n>, odd: Bits<w, h, n> }

pub spec fn LaneCells.nodes(self, lane: Int) -> Nodes {
  require 0 <= lane < n

  Nodes { even: @even.ring(lane), odd: @odd.ring(lane) }
}

// Whether a lane has this trip's edges, start and goals, and the runner isn't home yet.
pub spec fn is_in_lane<w, h>(
  trip: Trip,
  maze: Maze<w, h, lanes>,
  starts: LaneCells<w, h, lanes>,
  goals: LaneCells<w, h, lanes>,
  lane: Int,
) -> Bool {
  opaque
  0 <= lane < lanes
    and maze.graph(lane).is_same(trip.graph)
    and waves.are_starts(trip, starts.nodes(lane))
    and starts.odd.has_any(lane) == trip.start.is_odd
    and are_same(goals.nodes(lane), trip.goals)
    and not trip.arrives(0)
}

pub spec fn is_length(trip: Trip, length: Int) -> Bool {
  if length == 0 { not trip.has_route() } else { trip.takes(length) }
}

// The length of each lane's shortest route, or 0 if it has none. No start may be a goal.
//
// The flood only looks at even cells, and each pass takes two steps. A cell beside an odd goal
// stands in for that goal, and an odd start takes its first step before the passes begin.
pub inline fn flood<w, h>(
  maze: Maze<w, h, lanes>,
  starts: LaneCells<w, h, lanes>,
  goals: LaneCells<w, h, lanes>,
) -> [Steps; lanes] {
  claim every lane in 0..lanes {
    every trip: Trip {
      if is_in_lane(trip, maze, starts, goals, lane) { is_length(trip, result[lane]) }
    }
  }

  near_goals = goals.even.union(maze.from_odd(goals.odd))
  var reached = starts.even.union(maze.from_odd(starts.odd))

  // A lane needs at least this many passes to reach a goal, or to come within a step of one.
  var to_goal: [Passes; lanes] = [0; lanes], to_near: [Passes; lanes] = [0; lanes]
  var next_pass: Passes = 1
  put_off(edit to_goal, next_pass, reached, goals.even)
  put_off(edit to_near, next_pass, reached, near_goals)
  prove every lane in 0..lanes {
    every trip: Trip {
      if is_in_lane(trip, maze, starts, goals, lane) {
        progress(reached, near_goals, to_goal, to_near, lane).is_before(trip, 1)
      }
    }
  } by {
    unfold is_in_lane(trip, maze, starts, goals, lane)
    same_steps(maze.graph(lane), trip.graph, goals.odd.ring(lane), trip.goals.odd)
    same_steps(maze.graph(lane), trip.graph, starts.odd.ring(lane), starts.odd.ring(lane))
    same_meeting(reached.ring(lane), goals.even.ring(lane), trip.goals.even)
    prove are_near_goals(trip, near_goals.ring(lane))
    first_pass(trip, starts.nodes(lane), progress(reached, near_goals, to_goal, to_near, lane))
  }

  loop {
    invariant every lane in 0..lanes {
      every trip: Trip {
        if is_in_lane(trip, maze, starts, goals, lane) {
          progress(reached, near_goals, to_goal, to_near, lane).is_before(trip, next_pass)
        }
      }
    }

    // Nothing is lost by leaving out what was reached before, since two steps can lead back to it.
    odd = maze.from_even(reached)
    grown = maze.from_odd(odd)
    spec (was_to_goal, was_to_near) = (to_goal, to_near)
    next_pass += 1
    put_off(edit to_near, next_pass, grown, near_goals)
    put_off(edit to_goal, next_pass, grown, goals.even)
    prove every lane in 0..lanes {
      every trip: Trip {
        if is_in_lane(trip, maze, starts, goals, lane) {
          progress(grown, near_goals, to_goal, to_near, lane).is_before(trip, next_pass)
        }
      }
    } by {
      unfold is_in_lane(trip, maze, starts, goals, lane)
      same_steps(maze.graph(lane), trip.graph, reached.ring(lane), reached.ring(lane))
      same_steps(maze.graph(lane), trip.graph, odd.ring(lane), odd.ring(lane))
      same_meeting(grown.ring(lane), goals.even.ring(lane), trip.goals.even)
      last = progress(reached, near_goals, was_to_goal, was_to_near, lane)
      next_pass_is_right(
        trip,
        last,
        odd.ring(lane),
        progress(grown, near_goals, to_goal, to_near, lane),
        next_pass,
      )
    }

    if not is_any_busy(reached, grown, near_goals) {
      prove every lane in 0..lanes {
        every trip: Trip {
          if is_in_lane(trip, maze, starts, goals, lane) {
            is_length(trip, length_of(trip, to_goal[lane], to_near[lane], next_pass))
          }
        }
      } by {
        last = progress(reached, near_goals, was_to_goal, was_to_near, lane)
        last_pass(trip, last, progress(grown, near_goals, to_goal, to_near, lane), next_pass)
      }

      break
    }

    reached = grown
  }

  odd_starts = starts.odd.folded()
  var lengths: [Steps; lanes] = [0; lanes]
  for lane in 0..lanes {
    steps = min(2 * to_goal[lane], 2 * to_near[lane] + 1) + Int(odd_starts[lane] != 0)
    lengths[lane] = if to_near[lane] == next_pass { 0 } else { steps }
  }

  lengths
}

// Each lane that has no hits yet needs another pass.
inline fn put_off<w, h>(
  edit needed: [Passes; lanes],
  next_pass: Passes,
  reached: Bits<w, h, lanes>,
  targets: Bits<w, h, lanes>,
) {
  claim every lane in 0..lanes {
    needed[lane]
      == if meet(reached.ring(lane), targets.ring(lane)) { (old needed)[lane] } else { next_pass }
  }

  any_hits = reached.within(targets).folded()
  for lane in 0..lanes {
    needed[lane] = if any_hits[lane] == 0 { next_pass } else { needed[lane] }
  }
}

// Whether any lane is still growing, and hasn't reached a target.
inline fn is_any_busy<w, h>(
  before: Bits<w, h, lanes>,
  after: Bits<w, h, lanes>,
  targets: Bits<w, h, lanes>,
) -> Bool {
  claim result or every lane in 0..lanes {
    meet(after.ring(lane), targets.ring(lane))
      or every b: AnyInt { after.holds(lane, b.n) == before.holds(lane, b.n) }
  }

  hits = after.within(targets).folded()
  growth = after.toggled(before).folded()
  var busy: u8 = 0
  for lane in 0..lanes {
    // For a single word, comparing takes one instruction fewer.
    is_growing = if after.words.size == 1 {
      after.words[0][lane] != before.words[0][lane]
    } else {
      growth[lane] != 0
    }

    prove is_growing or growth[lane] == 0 by { bits.empty_lanes(after.toggled(before)) }
    busy |= if (hits[lane] == 0) & is_growing { u8(1) << lane } else { 0 }
  }

  busy != 0
}
