// Why a flood over even cells alone finds a shortest route.
part of floods

// The cells that a lane has come to, apart from a start that has no open edge.
spec fn has_reached(trip: Trip, reached: Ring, passes: Int) -> Bool {
  opaque
  depth = 2 * passes + Int(trip.start.is_odd)
  0 <= passes < 1 << 32
    and (every b: AnyInt {
      if reached.has(b.n) { trip.depth(even_node(b.n)) <= depth }
    })
    and every e: AnyInt {
      every o: AnyInt {
        if trip.graph.links(e.n, o.n) and trip.depth(even_node(e.n)) <= depth { reached.has(e.n) }
      }
    }
}

// Whether the nearest target takes this many passes, or else at least `next_pass`.
spec fn is_needed(trip: Trip, targets: Ring, needed: Int, next_pass: Int) -> Bool {
  opaque
  depth = 2 * needed + Int(trip.start.is_odd)
  0 <= needed <= next_pass
    and (every b: AnyInt {
      if targets.has(b.n) { trip.depth(even_node(b.n)) >= depth }
    })
    and (needed == next_pass
      or any b: AnyInt { targets.has(b.n) and trip.depth(even_node(b.n)) <= depth })
}

spec fn are_near_goals(trip: Trip, near: Ring) -> Bool {
  opaque
  not trip.arrives(0) and every b: AnyInt {
    near.has(b.n) == (trip.goals.even.has(b.n) or trip.graph.is_beside_odd(trip.goals.odd, b.n))
  }
}

// One lane's part of the flood's variables.
spec data Progress { reached: Ring, near: Ring, to_goal: Int, to_near: Int }

spec fn progress<w, h>(
  reached: Bits<w, h, lanes>,
  near: Bits<w, h, lanes>,
  to_goal: [Passes; lanes],
  to_near: [Passes; lanes],
  lane: Int,
) -> Progress {
  require 0 <= lane < lanes

  Progress {
    reached: reached.ring(lane),
    near: near.ring(lane),
    to_goal: to_goal[lane],
    to_near: to_near[lane],
  }
}

spec fn Progress.is_before(self, trip: Trip, next_pass: Int) -> Bool {
  opaque
  has_reached(trip, @reached, next_pass - 1)
    and are_near_goals(trip, @near)
    and is_needed(trip, trip.goals.even, @to_goal, next_pass)
    and is_needed(trip, @near, @to_near, next_pass)
}

spec fn meet(a: Ring, b: Ring) -> Bool {
  opaque

  any i: AnyInt { a.has(i.n) and b.has(i.n) }
}

spec fn Progress.puts_off(self, trip: Trip, to_goal: Int, to_near: Int, next_pass: Int) -> Bool {
  @to_goal == (if meet(@reached, trip.goals.even) { to_goal } else { next_pass })
    and @to_near == (if meet(@reached, @near) { to_near } else { next_pass })
}

proof fn targets_have_edges(trip: Trip, near: Ring) {
  require are_near_goals(trip, near)
  claim every goal: Node {
    if trip.goals.has(goal) { trip.depth(goal) > 0 }
  }

  claim every e: AnyInt {
    if near.has(e.n) and trip.depth(even_node(e.n)) < far {
      any o: AnyInt { trip.graph.links(e.n, o.n) }
    }
  }
}

proof fn still_needed(trip: Trip, reached: Ring, targets: Ring, needed: Int, next_pass: Int) {
  require has_reached(trip, reached, next_pass - 1), is_needed(trip, targets, needed, next_pass - 1)
  require every e: AnyInt {
    if targets.has(e.n) and trip.depth(even_node(e.n)) < far {
      any o: AnyInt { trip.graph.links(e.n, o.n) }
    }
  }

  claim is_needed(trip, targets, if meet(reached, targets) { needed } else { next_pass }, next_pass)

  depths(trip)
}

proof fn first_pass(trip: Trip, starts: Nodes, now: Progress) {
  require waves.are_starts(trip, starts),
    are_near_goals(trip, now.near),
    now.puts_off(trip, 0, 0, 1)
  require every b: AnyInt {
    now.reached.has(b.n) == (starts.even.has(b.n) or trip.graph.is_beside_odd(starts.odd, b.n))
  }

  claim now.is_before(trip, 1)

  depths(trip)
  step_from_odd(trip, starts.odd, Int(trip.start.is_odd) - 1)
}

proof fn next_pass_is_right(trip: Trip, last: Progress, odd: Ring, now: Progress, next_pass: Int) {
  require last.is_before(trip, next_pass - 1), now.near == last.near, next_pass < 1 << 32
  require now.puts_off(trip, last.to_goal, last.to_near, next_pass)
  require every b: AnyInt { odd.has(b.n) == trip.graph.is_beside_even(last.reached, b.n) }
  require every b: AnyInt { now.reached.has(b.n) == trip.graph.is_beside_odd(odd, b.n) }

  claim now.is_before(trip, next_pass)

  unfold last.is_before(trip, next_pass - 1)
  two_steps(trip, last.reached, odd, now.reached, next_pass - 1)

  still_needed(trip, now.reached, trip.goals.even, last.to_goal, next_pass)
  still_needed(trip, now.reached, now.near, last.to_near, next_pass)
}

// Nothing is lost by leaving out what was reached before, since two steps can lead back to it.
proof fn two_steps(trip: Trip, last: Ring, odd: Ring, reached: Ring, passes: Int) {
  spec depth = 2 * passes + Int(trip.start.is_odd)

  require has_reached(trip, last, passes - 1), passes < 1 << 32
  require every b: AnyInt { odd.has(b.n) == trip.graph.is_beside_even(last, b.n) }
  require every b: AnyInt { reached.has(b.n) == trip.graph.is_beside_odd(odd, b.n) }

  claim has_reached(trip, reached, passes)

  depths(trip)
  step_from_even(trip, last, depth - 2)

  step_from_odd(trip, odd, depth - 1)
}

spec fn length_of(trip: Trip, to_goal: Int, to_near: Int, next_pass: Int) -> Int {
  if to_near == next_pass { 0 } else { min(2 * to_goal, 2 * to_near + 1) + Int(trip.start.is_odd) }
}

proof fn last_pass(trip: Trip, last: Progress, now: Progress, next_pass: Int) {
  require last.is_before(trip, next_pass - 1), now.is_before(trip, next_pass)
  require meet(now.reached, now.near)
    or every b: AnyInt { now.reached.has(b.n) == last.reached.has(b.n) }
  claim is_length(trip, length_of(trip, now.to_goal, now.to_near, next_pass))

  if now.to_near == next_pass {
    stopped_growing(trip, last.reached, now.reached, now.near, next_pass)
  } else {
    came_near(trip, now, next_pass)
  }
}

proof fn odd_goals_are_further(trip: Trip, near: Ring, depth: Int) {
  require are_near_goals(trip, near), depth < far
  require every b: AnyInt {
    if near.has(b.n) { trip.depth(even_node(b.n)) >= depth }
  }

  claim every b: AnyInt {
    if trip.goals.even.has(b.n) { near.has(b.n) }
  }

  claim every b: AnyInt {
    if trip.goals.odd.has(b.n) { trip.depth(odd_node(b.n)) > depth }
  } by {
    targets_have_edges(trip, near)
    has_nearer(trip, odd_node(b.n))
    prove every e: AnyInt {
      if trip.goals.odd.has(b.n) and trip.graph.links(e.n, b.n) { near.has(e.n) }
    }
  }
}

proof fn stopped_growing(trip: Trip, last: Ring, reached: Ring, near: Ring, next_pass: Int) {
  spec depth = 2 * next_pass - 2 + Int(trip.start.is_odd)

  require has_reached(trip, last, next_pass - 2), has_reached(trip, reached, next_pass - 1)
  require are_near_goals(trip, near), is_needed(trip, near, next_pass, next_pass)
  require every b: AnyInt { reached.has(b.n) == last.has(b.n) }

  claim not trip.has_route()

  depths(trip)
  odd_goals_are_further(trip, near, depth)
  is_cut_off(trip, depth)
}

proof fn came_near(trip: Trip, now: Progress, next_pass: Int) {
  spec length = length_of(trip, now.to_goal, now.to_near, next_pass)
  spec depth = 2 * now.to_near + Int(trip.start.is_odd)

  require now.to_near < next_pass <= 1 << 32, are_near_goals(trip, now.near)
  require is_needed(trip, trip.goals.even, now.to_goal, next_pass),
    is_needed(trip, now.near, now.to_near, next_pass)

  claim length > 0 and trip.takes(length)

  depths(trip)
  targets_have_edges(trip, now.near)
  odd_goals_are_further(trip, now.near, depth)

  prove any goal: Node { trip.goals.has(goal) and trip.depth(goal) <= length }
}

// Graphs that have the same edges take the same steps.
proof fn same_steps(a: Graph, b: Graph, cells: Ring, same: Ring) {
  require a.is_same(b), every i: AnyInt { cells.has(i.n) == same.has(i.n) }
  claim every i: AnyInt { a.is_beside_even(cells, i.n) == b.is_beside_even(same, i.n) } by {
    trips.even_neighbors(a, cells, i.n)
    trips.even_neighbors(b, same, i.n)
  }

  claim every i: AnyInt { a.is_beside_odd(cells, i.n) == b.is_beside_odd(same, i.n) } by {
    trips.odd_neighbors(a, cells, i.n)
    trips.odd_neighbors(b, same, i.n)
  }
}

proof fn same_meeting(cells: Ring, targets: Ring, same: Ring) {
  require every b: AnyInt { targets.has(b.n) == same.has(b.n) }
  claim meet(cells, targets) == meet(cells, same)
}
