// Why a flood with stripes, and a walk back through them, find a shortest route (route.stet).
import ../rings { AnyInt, Ring }
import ../trips {
  Node, Nodes, Trip, chain_leads, depths, even_node, far, has_nearer, is_cut_off, odd_node,
  step_from_even, step_from_odd, takes_the_least_depth,
}

// When the flood comes to a cell. An even cell's time is even, since an odd start sits out a step.
pub spec fn time(trip: Trip, node: Node) -> Int { trip.depth(node) + Int(trip.start.is_odd) }

// The cells that were reached by `last`, and a multiple of four steps from `stripe`.
spec fn is_striped(trip: Trip, cells: Ring, is_odd: Bool, last: Int, stripe: Int) -> Bool {
  every b: AnyInt {
    at = time(trip, Node { is_odd, bit: b.n })
    cells.has(b.n) == (at <= last and (stripe - at).floor_mod(4) == 0)
  }
}

pub spec data Wave { cells: Nodes, stripes: Nodes }

pub spec fn Wave.is_after(self, trip: Trip, passes: Int) -> Bool {
  opaque
  0 <= 2 * passes < far - 4
    and (every b: AnyInt {
      @cells.even.has(b.n) == (time(trip, even_node(b.n)) <= 2 * passes)
    })
    and (every b: AnyInt {
      @cells.odd.has(b.n)
        == (time(trip, odd_node(b.n)) < 2 * passes or trip.depth(odd_node(b.n)) == 0)
    })
    and is_striped(trip, @stripes.even, false, 2 * passes, 2 * passes)
    and is_striped(trip, @stripes.odd, true, 2 * passes - 1, 2 * passes - 1)
}

pub spec fn goals_are_after(trip: Trip, at: Int) -> Bool {
  opaque
  every goal: Node {
    if trip.goals.has(goal) { time(trip, goal) > at }
  }
}

pub spec fn has_odd_goal(trip: Trip, cells: Nodes) -> Bool {
  any b: AnyInt { cells.odd.has(b.n) and trip.goals.odd.has(b.n) }
}

pub spec fn has_goal(trip: Trip, cells: Nodes) -> Bool {
  has_odd_goal(trip, cells) or any b: AnyInt { cells.even.has(b.n) and trip.goals.even.has(b.n) }
}

pub spec fn are_starts(trip: Trip, cells: Nodes) -> Bool {
  (every b: AnyInt { cells.even.has(b.n) == trip.is_start(even_node(b.n)) })
    and (every b: AnyInt { cells.odd.has(b.n) == trip.is_start(odd_node(b.n)) })
}

pub proof fn at_the_start(trip: Trip, cells: Nodes) {
  require are_starts(trip, cells)
  claim if has_goal(trip, cells) {
    trip.takes(0)
  } else {
    goals_are_after(trip, 0) and not trip.arrives(0)
  }

  depths(trip)
  if has_goal(trip, cells) {
    prove any goal: Node { trip.goals.has(goal) and trip.is_start(goal) }
  }
}

pub proof fn first_wave(trip: Trip, wave: Wave) {
  require are_starts(trip, wave.cells)
  require every b: AnyInt {
    wave.stripes.even.has(b.n) == wave.cells.even.has(b.n) and not wave.stripes.odd.has(b.n)
  }

  claim wave.is_after(trip, 0)

  depths(trip)
}

pub spec fn Wave.follows(self, trip: Trip, last: Wave) -> Bool {
  (every b: AnyInt {
    @cells.odd.has(b.n)
      == (last.cells.odd.has(b.n) or trip.graph.is_beside_even(last.cells.even, b.n))
  })
    and (every b: AnyInt {
      @cells.even.has(b.n)
        == (last.cells.even.has(b.n) or trip.graph.is_beside_odd(@cells.odd, b.n))
    })
    and (every b: AnyInt {
      @stripes.odd.has(b.n) == (last.stripes.odd.has(b.n) != @cells.odd.has(b.n))
    })
    and (every b: AnyInt {
      @stripes.even.has(b.n) == (last.stripes.even.has(b.n) != @cells.even.has(b.n))
    })
}

pub proof fn next_wave(trip: Trip, last: Wave, wave: Wave, passes: Int) {
  require last.is_after(trip, passes - 1), wave.follows(trip, last), passes < 1 << 32
  claim wave.is_after(trip, passes)
  claim if not has_goal(trip, wave.cells) { goals_are_after(trip, 2 * passes) }
  claim if not has_goal(trip, wave.cells)
      and every b: AnyInt { wave.cells.even.has(b.n) == last.cells.even.has(b.n) } {
    not trip.has_route()
  }

  depths(trip)
  step_from_even(trip, last.cells.even, 2 * passes - 2 - Int(trip.start.is_odd))
  prove every b: AnyInt {
    wave.cells.odd.has(b.n) == (time(trip, odd_node(b.n)) < 2 * passes)
  }

  step_from_odd(trip, wave.cells.odd, 2 * passes - 1 - Int(trip.start.is_odd))
  prove every b: AnyInt {
    wave.cells.even.has(b.n) == (time(trip, even_node(b.n)) <= 2 * passes)
  }

  if not has_goal(trip, wave.cells)
      and every b: AnyInt { wave.cells.even.has(b.n) == last.cells.even.has(b.n) } {
    is_cut_off(trip, 2 * passes - Int(trip.start.is_odd))
  }
}

// The length of a route that a flood found in its last pass.
pub spec fn length_after(trip: Trip, wave: Wave, passes: Int) -> Int {
  2 * passes - Int(has_odd_goal(trip, wave.cells)) - Int(trip.start.is_odd)
}

pub spec fn Wave.has_arrived(self, trip: Trip, passes: Int) -> Bool {
  passes > 0
    and @is_after(trip, passes)
    and has_goal(trip, @cells)
    and goals_are_after(trip, 2 * passes - 2)
    and not trip.arrives(0)
}

// Both lanes flood the same board, so they come to a goal together.
pub proof fn both_arrive(trip: Trip, a: Wave, b: Wave, passes: Int) {
  require a.is_after(trip, passes), b.is_after(trip, passes)
  claim has_goal(trip, a.cells) == has_goal(trip, b.cells)
  claim has_odd_goal(trip, a.cells) == has_odd_goal(trip, b.cells)
}

pub proof fn last_wave(trip: Trip, wave: Wave, passes: Int) {
  spec length = length_after(trip, wave, passes)

  require wave.has_arrived(trip, passes)

  claim length > 0 and trip.takes(length)
  claim every goal: Node {
    if trip.goals.has(goal) { trip.depth(goal) >= length }
  }

  depths(trip)
  unfold wave.is_after(trip, passes)
  prove every goal: Node {
    if trip.goals.has(goal) { not trip.is_start(goal) }
  }

  prove every goal: Node {
    if trip.goals.has(goal) { trip.depth(goal) >= length }
  }
}

// A walk back has the cells that it took, and those that it may take next.
pub spec data Walk { taken: Nodes, choices: Ring, stripes: Nodes }

// Whether the cell is the end of a route, or comes just before one that was taken.
spec fn goes_on(trip: Trip, taken: Nodes, node: Node, length: Int) -> Bool {
  opaque
  (trip.depth(node) == length and trip.goals.has(node))
    or (trip.depth(node) < length and any next: Node {
      trip.graph.joins(node, next) and taken.has(next) and trip.depth(next) == trip.depth(node) + 1
    })
}

pub spec fn Walk.has_left(self, trip: Trip, passes: Int, length: Int, left: Int) -> Bool {
  opaque
  0 <= left <= passes
    and 2 * left - 1 <= length + Int(trip.start.is_odd) <= 2 * passes
    and is_striped(trip, @stripes.even, false, 2 * passes, 2 * left)
    and is_striped(trip, @stripes.odd, true, 2 * passes - 1, 2 * left - 1)
    and (every node: Node {
      if @taken.has(node) { goes_on(trip, @taken, node, length) }
    })
    and (every b: AnyInt {
      node = odd_node(b.n)
      if @choices.has(b.n) {
        time(trip, node) == 2 * left + 1
          or (time(trip, node) == 2 * left - 1 and goes_on(trip, @taken, node, length))
      }
    })
    and if left > 0 {
      any b: AnyInt {
        @choices.has(b.n) and time(trip, odd_node(b.n)) == 2 * left - 1
      }
    } else {
      any node: Node { @taken.has(node) and trip.depth(node) == 0 }
    }
}

pub proof fn first_walk(trip: Trip, wave: Wave, passes: Int, ends: Ring, walk: Walk) {
  spec length = length_after(trip, wave, passes)
  spec is_odd = has_odd_goal(trip, wave.cells)

  require wave.has_arrived(trip, passes), walk.stripes == wave.stripes
  require every b: AnyInt { not walk.taken.odd.has(b.n) }
  require picks(walk.taken.even, ends)
  require every b: AnyInt {
    ends.has(b.n) == (not is_odd and wave.cells.even.has(b.n) and trip.goals.even.has(b.n))
  }

  require every b: AnyInt {
    walk.choices.has(b.n)
      == (trip.graph.is_beside_even(walk.taken.even, b.n)
        or (wave.cells.odd.has(b.n) and trip.goals.odd.has(b.n)))
  }

  claim walk.has_left(trip, passes, length, passes)

  last_wave(trip, wave, passes)

  back_from_even(trip, walk.taken.even, walk.taken, length, length)
}

// Whether the step has only choices, and has one if there are any.
pub spec fn picks(step: Ring, choices: Ring) -> Bool {
  (every b: AnyInt {
    if step.has(b.n) { choices.has(b.n) }
  }) and (step.has_any() or not choices.has_any())
}

pub spec fn Walk.follows(
  self,
  trip: Trip,
  wave: Wave,
  last: Walk,
  nearer: Nodes,
  step: Nodes,
) -> Bool {
  picks(step.odd, nearer.odd)
    and picks(step.even, nearer.even)
    and (every b: AnyInt {
      nearer.odd.has(b.n) == (last.choices.has(b.n) and last.stripes.odd.has(b.n))
    })
    and (every b: AnyInt {
      nearer.even.has(b.n) == (trip.graph.is_beside_odd(step.odd, b.n) and @stripes.even.has(b.n))
    })
    and (every b: AnyInt {
      @stripes.odd.has(b.n) == (last.stripes.odd.has(b.n) != wave.cells.odd.has(b.n))
    })
    and (every b: AnyInt {
      @stripes.even.has(b.n) == (last.stripes.even.has(b.n) != wave.cells.even.has(b.n))
    })
    and (every b: AnyInt {
      @choices.has(b.n) == trip.graph.is_beside_even(step.even, b.n)
    })
    and (every b: AnyInt {
      @taken.odd.has(b.n) == (last.taken.odd.has(b.n) or step.odd.has(b.n))
    })
    and (every b: AnyInt {
      @taken.even.has(b.n) == (last.taken.even.has(b.n) or step.even.has(b.n))
    })
}

pub proof fn next_walk(
  trip: Trip,
  wave: Wave,
  passes: Int,
  length: Int,
  left: Int,
  last: Walk,
  nearer: Nodes,
  step: Nodes,
  walk: Walk,
) {
  spec depth = 2 * left - 1 - Int(trip.start.is_odd)

  require left > 0, wave.is_after(trip, passes), last.has_left(trip, passes, length, left)
  require walk.follows(trip, wave, last, nearer, step)

  claim walk.has_left(trip, passes, length, left - 1)

  other_stripes(trip, wave, passes, left, last.stripes, walk.stripes)
  goes_on_still(trip, last.taken, walk.taken, length)
  prove nearer.odd.has_any()
  prove every b: AnyInt {
    if step.odd.has(b.n) {
      trip.depth(odd_node(b.n)) == depth and goes_on(trip, last.taken, odd_node(b.n), length)
    }
  }

  back_from_odd(trip, step.odd, walk.taken, depth, length)
  prove every b: AnyInt {
    if step.even.has(b.n) { trip.depth(even_node(b.n)) == depth - 1 }
  }

  prove every node: Node {
    if walk.taken.has(node) { goes_on(trip, walk.taken, node, length) }
  }

  back_from_even(trip, step.even, walk.taken, depth - 1, length)
}

proof fn other_stripes(
  trip: Trip,
  wave: Wave,
  passes: Int,
  left: Int,
  last: Nodes,
  stripes: Nodes,
) {
  require wave.is_after(trip, passes), passes > 0
  require is_striped(trip, last.even, false, 2 * passes, 2 * left),
    is_striped(trip, last.odd, true, 2 * passes - 1, 2 * left - 1)
  require every b: AnyInt {
    stripes.odd.has(b.n) == (last.odd.has(b.n) != wave.cells.odd.has(b.n))
  }

  require every b: AnyInt {
    stripes.even.has(b.n) == (last.even.has(b.n) != wave.cells.even.has(b.n))
  }

  claim 2 * passes < far - 4
  claim is_striped(trip, stripes.even, false, 2 * passes, 2 * left - 2)
  claim is_striped(trip, stripes.odd, true, 2 * passes - 1, 2 * left - 3)

  depths(trip)
}

proof fn goes_on_still(trip: Trip, fewer: Nodes, taken: Nodes, length: Int) {
  require every node: Node {
    if fewer.has(node) { taken.has(node) }
  }

  claim every node: Node {
    if goes_on(trip, fewer, node, length) { goes_on(trip, taken, node, length) }
  }
}

proof fn back_from_odd(trip: Trip, step: Ring, taken: Nodes, depth: Int, length: Int) {
  require depth <= length < far - 1
  require every b: AnyInt {
    if step.has(b.n) { taken.odd.has(b.n) and trip.depth(odd_node(b.n)) == depth }
  }

  claim every b: AnyInt {
    node = even_node(b.n)
    if trip.graph.is_beside_odd(step, b.n) {
      trip.depth(node) == depth + 1
        or (trip.depth(node) == depth - 1 and goes_on(trip, taken, node, length))
    }
  }

  claim if depth > 0 and step.has_any() {
    any b: AnyInt {
      trip.graph.is_beside_odd(step, b.n) and trip.depth(even_node(b.n)) == depth - 1
    }
  }

  depths(trip)
  prove every e: AnyInt {
    every o: AnyInt {
      if trip.graph.links(e.n, o.n) and step.has(o.n) and trip.depth(even_node(e.n)) == depth - 1 {
        goes_on(trip, taken, even_node(e.n), length) and trip.graph.is_beside_odd(step, e.n)
      }
    }
  }

  prove every o: AnyInt {
    if depth > 0 and step.has(o.n) {
      any b: AnyInt {
        trip.graph.is_beside_odd(step, b.n) and trip.depth(even_node(b.n)) == depth - 1
      }
    }
  } by {
    has_nearer(trip, odd_node(o.n))
  }
}

proof fn back_from_even(trip: Trip, step: Ring, taken: Nodes, depth: Int, length: Int) {
  require depth <= length < far - 1
  require every b: AnyInt {
    if step.has(b.n) { taken.even.has(b.n) and trip.depth(even_node(b.n)) == depth }
  }

  claim every b: AnyInt {
    node = odd_node(b.n)
    if trip.graph.is_beside_even(step, b.n) {
      trip.depth(node) == depth + 1
        or (trip.depth(node) == depth - 1 and goes_on(trip, taken, node, length))
    }
  }

  claim if depth > 0 and step.has_any() {
    any b: AnyInt {
      trip.graph.is_beside_even(step, b.n) and trip.depth(odd_node(b.n)) == depth - 1
    }
  }

  depths(trip)
  prove every e: AnyInt {
    every o: AnyInt {
      if trip.graph.links(e.n, o.n) and step.has(e.n) and trip.depth(odd_node(o.n)) == depth - 1 {
        goes_on(trip, taken, odd_node(o.n), length) and trip.graph.is_beside_even(step, o.n)
      }
    }
  }

  prove every e: AnyInt {
    if depth > 0 and step.has(e.n) {
      any b: AnyInt {
        trip.graph.is_beside_even(step, b.n) and trip.depth(odd_node(b.n)) == depth - 1
      }
    }
  } by {
    has_nearer(trip, even_node(e.n))
  }
}

pub proof fn last_walk(trip: Trip, passes: Int, length: Int, walk: Walk, cells: Nodes) {
  require length >= 0, walk.has_left(trip, passes, length, 0)
  require every b: AnyInt { cells.even.has(b.n) == walk.taken.even.has(b.n) }
  require every b: AnyInt { cells.odd.has(b.n) == walk.taken.odd.has(b.n) }
  claim trip.runs_through(cells, length)

  depths(trip)
  chain_leads(trip, cells, length, length)
}
