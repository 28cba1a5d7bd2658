// Lemmas about routes.
part of trips

pub proof fn even_neighbors(graph: Graph, cells: Ring, odd: Int) {
  claim graph.is_beside_even(cells, odd)
    == ((graph.south.has(odd) and cells.has(odd))
      or (graph.east.has(odd) and cells.has(odd - graph.rise))
      or (graph.west.has(odd + graph.rise + 1) and cells.has(odd + graph.rise + 1))
      or (graph.north.has(odd + graph.rise + 1) and cells.has(odd + 1)))
}

pub proof fn odd_neighbors(graph: Graph, cells: Ring, even: Int) {
  claim graph.is_beside_odd(cells, even)
    == ((graph.south.has(even) and cells.has(even))
      or (graph.east.has(even + graph.rise) and cells.has(even + graph.rise))
      or (graph.west.has(even) and cells.has(even - graph.rise - 1))
      or (graph.north.has(even + graph.rise) and cells.has(even - 1)))
}

pub proof fn comes_from(trip: Trip, last: Node, node: Node, steps: Int) {
  claim if trip.graph.joins(last, node) and trip.reaches(last, steps - 1) {
    trip.reaches(node, steps)
  }
}

pub proof fn reaches_later(trip: Trip, node: Node, steps: Int, more: Int) {
  require trip.reaches(node, steps), steps <= more
  decreases more - steps
  claim trip.reaches(node, more)

  if steps < more { reaches_later(trip, node, steps, more - 1) }
}

pub proof fn arrives_later(trip: Trip, steps: Int, more: Int) {
  claim if trip.arrives(steps) and steps <= more { steps >= 0 and trip.arrives(more) }

  prove every goal: Node {
    if trip.reaches(goal, steps) and steps <= more { trip.reaches(goal, more) }
  } by {
    reaches_later(trip, goal, steps, more)
  }
}

pub proof fn one_distance(trip: Trip, a: Int, b: Int) {
  claim if trip.takes(a) and trip.arrives(b) { 0 <= a <= b and trip.has_route() }

  arrives_later(trip, b, a - 1)
}

// Whether the trips differ only in their edges.
pub spec fn Trip.is_like(self, other: Trip) -> Bool {
  @period == other.period and @start == other.start and @goals == other.goals
}

pub spec fn Graph.is_within(self, other: Graph) -> Bool {
  every even: AnyInt {
    every odd: AnyInt {
      if @links(even.n, odd.n) { other.links(even.n, odd.n) }
    }
  }
}

// Walls never make a route shorter.
pub proof fn walls_never_help(walled: Trip, trip: Trip, steps: Int) {
  require walled.is_like(trip), walled.graph.is_within(trip.graph)
  claim if walled.arrives(steps) { trip.arrives(steps) }

  reaches_without_walls(walled, trip, steps)
}

pub proof fn stays_home(walled: Trip, trip: Trip) {
  require walled.is_like(trip), trip.arrives(0)
  claim walled.arrives(0)
}

proof fn reaches_without_walls(walled: Trip, trip: Trip, steps: Int) {
  require walled.is_like(trip), walled.graph.is_within(trip.graph)
  decreases steps
  claim every node: Node {
    if walled.reaches(node, steps) { trip.reaches(node, steps) }
  }

  if steps > 0 { reaches_without_walls(walled, trip, steps - 1) }
}

// Whether this graph has each of the other's edges that joins two of the cells.
pub spec fn Graph.spares(self, other: Graph, cells: Nodes) -> Bool {
  every even: AnyInt {
    every odd: AnyInt {
      if other.links(even.n, odd.n) and cells.even.has(even.n) and cells.odd.has(odd.n) {
        @links(even.n, odd.n)
      }
    }
  }
}

// A wall that misses a route leaves the runner that route.
pub proof fn missed_route_remains(walled: Trip, trip: Trip, cells: Nodes, steps: Int) {
  require walled.is_like(trip), walled.graph.spares(trip.graph, cells)
  require trip.runs_through(cells, steps)
  claim walled.runs_through(cells, steps) and walled.arrives(steps)

  still_leads(walled, trip, cells, steps)
  leads_home(walled, cells, 0, steps)
}

proof fn still_leads(walled: Trip, trip: Trip, cells: Nodes, steps: Int) {
  require walled.is_like(trip), walled.graph.spares(trip.graph, cells)
  decreases steps
  claim every node: Node {
    if trip.leads(cells, node, steps) { walled.leads(cells, node, steps) }
  }

  if steps > 0 { still_leads(walled, trip, cells, steps - 1) }
}

proof fn leads_home(trip: Trip, cells: Nodes, done: Int, left: Int) {
  require done >= 0
  decreases left
  claim every node: Node {
    if trip.reaches(node, done) and trip.leads(cells, node, left) { trip.arrives(done + left) }
  }

  if left > 0 { leads_home(trip, cells, done + 1, left - 1) }
}

// This is more steps than any flood can count.
pub const far = 1 << 40

// The steps from the start to the cell, or `far` if it's no nearer than that.
pub spec fn Trip.depth(self, node: Node) -> Int {
  opaque

  claim 0 <= result <= far

  @capped_depth(node, far)
}

spec fn Trip.capped_depth(self, node: Node, cap: Int) -> Int {
  opaque

  decreases cap
  claim 0 <= result <= max(cap, 0)
  claim result >= cap or @reaches(node, result)
  claim not @reaches(node, result - 1)

  if cap > 0 and @reaches(node, cap - 1) { @capped_depth(node, cap - 1) } else { max(cap, 0) }
}

pub proof fn depth_is(trip: Trip, node: Node, steps: Int) {
  require steps < far
  claim trip.reaches(node, steps) == (trip.depth(node) <= steps)

  depth = trip.depth(node)
  if trip.reaches(node, steps) and steps < depth { reaches_later(trip, node, steps, depth - 1) }
}

// A cell past the start has a neighbor that's one step nearer.
pub proof fn has_nearer(trip: Trip, node: Node) {
  claim if 0 < trip.depth(node) < far {
    any last: Node {
      trip.graph.joins(last, node) and trip.depth(last) == trip.depth(node) - 1
    }
  }

  depth = trip.depth(node)
  if 0 < depth < far { depth_is(trip, node, depth - 1) }
}

proof fn one_step(trip: Trip, last: Node, node: Node) {
  require trip.graph.joins(last, node)
  claim trip.depth(node) <= trip.depth(last) + 1

  depth = trip.depth(last)
  if depth + 1 < far { depth_is(trip, node, depth + 1) }
}

proof fn colors_alternate(trip: Trip, depth: Int) {
  require 0 <= depth < far
  decreases depth
  claim every node: Node {
    if trip.depth(node) == depth { (depth % 2 == 0) == (node.is_odd == trip.start.is_odd) }
  }

  if depth > 0 { colors_alternate(trip, depth - 1) }
  prove every node: Node {
    if trip.depth(node) == depth { (depth % 2 == 0) == (node.is_odd == trip.start.is_odd) }
  } by {
    has_nearer(trip, node)
  }
}

// What the floods' proofs need to know of depths, apart from `has_nearer`.
pub proof fn depths(trip: Trip) {
  claim every node: Node { (trip.depth(node) == 0) == trip.is_start(node) }

  claim every node: Node {
    if trip.depth(node) < far {
      (trip.depth(node) % 2 == 0) == (node.is_odd == trip.start.is_odd)
    }
  } by {
    colors_alternate(trip, trip.depth(node))
  }

  claim every even: AnyInt {
    every odd: AnyInt {
      if trip.graph.links(even.n, odd.n) {
        -1 <= trip.depth(even_node(even.n)) - trip.depth(odd_node(odd.n)) <= 1
      }
    }
  } by {
    one_step(trip, even_node(even.n), odd_node(odd.n))
    one_step(trip, odd_node(odd.n), even_node(even.n))
  }
}

// A step from the cells that are within some depth gets to those that are within one more.
pub proof fn step_from_even(trip: Trip, cells: Ring, depth: Int) {
  require depth + 1 < far
  require every b: AnyInt {
    if cells.has(b.n) { trip.depth(even_node(b.n)) <= depth }
  }

  require every e: AnyInt {
    every o: AnyInt {
      if trip.graph.links(e.n, o.n) and trip.depth(even_node(e.n)) <= depth { cells.has(e.n) }
    }
  }

  claim every b: AnyInt {
    if trip.graph.is_beside_even(cells, b.n) { trip.depth(odd_node(b.n)) <= depth + 1 }
  } by {
    depths(trip)
  }

  claim every b: AnyInt {
    if 0 < trip.depth(odd_node(b.n)) <= depth + 1 { trip.graph.is_beside_even(cells, b.n) }
  } by {
    has_nearer(trip, odd_node(b.n))
  }
}

pub proof fn step_from_odd(trip: Trip, cells: Ring, depth: Int) {
  require depth + 1 < far
  require every b: AnyInt {
    if cells.has(b.n) { trip.depth(odd_node(b.n)) <= depth }
  }

  require every e: AnyInt {
    every o: AnyInt {
      if trip.graph.links(e.n, o.n) and trip.depth(odd_node(o.n)) <= depth { cells.has(o.n) }
    }
  }

  claim every b: AnyInt {
    if trip.graph.is_beside_odd(cells, b.n) { trip.depth(even_node(b.n)) <= depth + 1 }
  } by {
    depths(trip)
  }

  claim every b: AnyInt {
    if 0 < trip.depth(even_node(b.n)) <= depth + 1 { trip.graph.is_beside_odd(cells, b.n) }
  } by {
    has_nearer(trip, even_node(b.n))
  }
}

pub proof fn takes_the_least_depth(trip: Trip, steps: Int) {
  require steps < far
  require any goal: Node { trip.goals.has(goal) and trip.depth(goal) <= steps }
  require every goal: Node {
    if trip.goals.has(goal) { trip.depth(goal) >= steps }
  }

  claim trip.takes(steps)

  prove every node: Node { trip.reaches(node, steps) == (trip.depth(node) <= steps) } by {
    depth_is(trip, node, steps)
  }
}

// If a flood stops growing at this depth before it has met a goal, there's no route.
pub proof fn is_cut_off(trip: Trip, depth: Int) {
  require 0 < depth < far, every node: Node { trip.depth(node) != depth }
  require every goal: Node {
    if trip.goals.has(goal) { trip.depth(goal) >= depth }
  }

  claim not trip.has_route()

  prove every steps: AnyInt { not trip.arrives(steps.n) } by { stays_shallow(trip, depth, steps.n) }
}

proof fn stays_shallow(trip: Trip, depth: Int, steps: Int) {
  require 0 < depth < far, every node: Node { trip.depth(node) != depth }
  decreases steps
  claim every node: Node {
    if trip.reaches(node, steps) { trip.depth(node) < depth }
  }

  depths(trip)
  if steps > 0 { stays_shallow(trip, depth, steps - 1) }
}

// Whether each of the cells is a goal at this distance, or has a next one that's a step further.
pub spec fn Trip.is_chain(self, cells: Nodes, steps: Int) -> Bool {
  every node: Node {
    if cells.has(node) {
      (@depth(node) == steps and @goals.has(node))
        or (@depth(node) < steps and any next: Node {
          @graph.joins(node, next) and cells.has(next) and @depth(next) == @depth(node) + 1
        })
    }
  }
}

pub proof fn chain_leads(trip: Trip, cells: Nodes, steps: Int, left: Int) {
  require trip.is_chain(cells, steps), left >= 0
  decreases left
  claim every node: Node {
    if cells.has(node) and trip.depth(node) == steps - left { trip.leads(cells, node, left) }
  }

  if left > 0 { chain_leads(trip, cells, steps, left - 1) }
}
