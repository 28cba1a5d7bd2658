// A journey on the grid is the same thing as a trip through the bitboards.
part of journeys

// Whether each open edge is between two cells.
pub spec fn Floor.is_on(self, cells: Cells<w, h>) -> Bool {
  every x: AnyInt {
    every y: AnyInt {
      every side: Side {
        if @is_open(x.n, y.n, side) { is_passage(cells, x.n, y.n, side) }
      }
    }
  }
}

// Whether the bitboard has exactly the open edges.
pub spec fn Floor.is_shown_by(self, edges: Edges<w, h>) -> Bool {
  opaque
  every n: AnyInt {
    every side: Side {
      has_edge(edges, n.n, side) == @is_open(x_of<w, h>(n.n), y_of<w, h>(n.n), side)
    }
  }
}

pub spec fn Journey.is_on(self, cells: Cells<w, h>) -> Bool {
  @floor.is_on(cells) and is_cell(cells, @x, @y)
}

pub spec fn Journey.agrees_with(self, trip: Trip) -> Bool {
  (every steps: AnyInt { @arrives(steps.n) == trip.arrives(steps.n) })
    and @has_route() == trip.has_route()
}

pub proof fn is_a_trip<w, h>(journey: Journey<w, h>, cells: Cells<w, h>, edges: Edges<w, h>) {
  spec trip = trip_of(edges, number<w>(journey.x, journey.y), journey.goals)

  require journey.is_on(cells), journey.floor.is_shown_by(edges)

  claim journey.agrees_with(trip)

  prove every steps: AnyInt { journey.arrives(steps.n) == trip.arrives(steps.n) } by {
    same_arrivals(journey, cells, edges, steps.n)
  }
}

spec fn number_of(node: Node) -> Int { 2 * node.bit + Int(node.is_odd) }

proof fn same_arrivals<w, h>(
  journey: Journey<w, h>,
  cells: Cells<w, h>,
  edges: Edges<w, h>,
  steps: Int,
) {
  spec trip = trip_of(edges, number<w>(journey.x, journey.y), journey.goals)

  require journey.is_on(cells), journey.floor.is_shown_by(edges)

  claim journey.arrives(steps) == trip.arrives(steps)

  prove every x in 0..w {
    every y in 0..h {
      if journey.is_goal(x, y) and journey.reaches(x, y, steps) { trip.arrives(steps) }
    }
  } by {
    same_reach(journey, cells, edges, number<w>(x, y), steps)
  }

  prove every goal: Node {
    if trip.goals.has(goal) and trip.reaches(goal, steps) { journey.arrives(steps) }
  } by {
    n = number_of(goal)
    same_reach(journey, cells, edges, n, steps)
    stays_on_cells(journey, cells, x_of<w, h>(n), y_of<w, h>(n), steps)
    route.goals_repeat(journey.goals, n)
    prove journey.is_goal(x_of<w, h>(n), y_of<w, h>(n))
  }
}

pub proof fn stays_on_cells<w, h>(
  journey: Journey<w, h>,
  cells: Cells<w, h>,
  x: Int,
  y: Int,
  steps: Int,
) {
  require journey.is_on(cells)
  decreases steps
  claim if journey.reaches(x, y, steps) { is_cell(cells, x, y) }

  if steps > 0 { stays_on_cells(journey, cells, x, y, steps - 1) }
}

proof fn same_reach<w, h>(
  journey: Journey<w, h>,
  cells: Cells<w, h>,
  edges: Edges<w, h>,
  n: Int,
  steps: Int,
) {
  spec trip = trip_of(edges, number<w>(journey.x, journey.y), journey.goals)

  require journey.is_on(cells), journey.floor.is_shown_by(edges)
  decreases steps

  claim trip.reaches(node_at(n), steps) == journey.reaches(x_of<w, h>(n), y_of<w, h>(n), steps)

  if steps > 0 {
    same_reach(journey, cells, edges, n, steps - 1)
    same_reach(journey, cells, edges, n - 1, steps - 1)
    same_reach(journey, cells, edges, n + 1, steps - 1)
    same_reach(journey, cells, edges, n - stride<w>(), steps - 1)
    same_reach(journey, cells, edges, n + stride<w>(), steps - 1)
    four_ways_in(trip, edges, n, steps)
    no_way_wraps(journey.floor, cells, edges, n)
  }
}

proof fn four_ways_in<w, h>(trip: Trip, edges: Edges<w, h>, n: Int, steps: Int) {
  require steps > 0, trip.graph == graph_of(edges)
  claim trip.reaches(node_at(n), steps)
    == (trip.reaches(node_at(n), steps - 1)
      or (has_edge(edges, n, :top) and trip.reaches(node_at(n - stride<w>()), steps - 1))
      or (has_edge(edges, n, :left) and trip.reaches(node_at(n - 1), steps - 1))
      or (has_edge(edges, n + stride<w>(), :top)
        and trip.reaches(node_at(n + stride<w>()), steps - 1))
      or (has_edge(edges, n + 1, :left) and trip.reaches(node_at(n + 1), steps - 1)))

  unfold trip.reaches(node_at(n), steps)
  prove every last: Node {
    trip.graph.joins(last, node_at(n))
      == ((has_edge(edges, n, :top) and last == node_at(n - stride<w>()))
        or (has_edge(edges, n, :left) and last == node_at(n - 1))
        or (has_edge(edges, n + stride<w>(), :top) and last == node_at(n + stride<w>()))
        or (has_edge(edges, n + 1, :left) and last == node_at(n + 1)))
  }

  trips.comes_from(trip, node_at(n - stride<w>()), node_at(n), steps)
}

// An open edge joins numbers whose cells really are neighbors.
proof fn no_way_wraps<w, h>(floor: Floor<w, h>, cells: Cells<w, h>, edges: Edges<w, h>, n: Int) {
  spec x = x_of<w, h>(n)
  spec y = y_of<w, h>(n)
  spec s = stride<w>()

  require floor.is_on(cells), floor.is_shown_by(edges)

  claim has_edge(edges, n, :top) == floor.is_open(x, y, :top)
    and has_edge(edges, n, :left) == floor.is_open(x, y, :left)
  claim has_edge(edges, n + s, :top) == floor.is_open(x, y + 1, :top)
  claim has_edge(edges, n + 1, :left) == floor.is_open(x + 1, y, :left)
  claim if has_edge(edges, n, :top) { x_of<w, h>(n - s) == x and y_of<w, h>(n - s) == y - 1 }
  claim if has_edge(edges, n, :left) { x_of<w, h>(n - 1) == x - 1 and y_of<w, h>(n - 1) == y }
  claim if has_edge(edges, n + s, :top) { x_of<w, h>(n + s) == x and y_of<w, h>(n + s) == y + 1 }
  claim if has_edge(edges, n + 1, :left) { x_of<w, h>(n + 1) == x + 1 and y_of<w, h>(n + 1) == y }

  unfold floor.is_shown_by(edges)
  geometry.moved<w, h>(n, n - s, 0, -1)
  geometry.moved<w, h>(n, n - 1, -1, 0)
  geometry.moved<w, h>(n, n + s, 0, 1)
  geometry.moved<w, h>(n, n + 1, 1, 0)
  geometry.moved<w, h>(n + s, n, 0, -1)
  geometry.moved<w, h>(n + 1, n, -1, 0)
}

// A shortest route visits no cell twice, so it has fewer steps than the board has cells.
pub proof fn is_shorter_than_the_board<w, h>(
  journey: Journey<w, h>,
  cells: Cells<w, h>,
  steps: Int,
) {
  require journey.is_on(cells), journey.takes(steps)
  claim steps < w * h

  prove every x in 0..w {
    every y in 0..h {
      if journey.reaches(x, y, steps) and not journey.reaches(x, y, steps - 1) { steps < w * h }
    }
  } by {
    each_step_adds_a_cell(journey, cells, x, y, steps)
  }
}

// How many of the first few cells the runner can get to.
spec fn reached_count<w, h>(journey: Journey<w, h>, count: Int, steps: Int) -> Int {
  opaque

  claim 0 <= result <= max(count, 0)

  if count <= 0 or w <= 0 { return 0 }
  reached_count(journey, count - 1, steps)
    + Int(journey.reaches((count - 1) % w, (count - 1) / w, steps))
}

proof fn one_more_cell<w, h>(journey: Journey<w, h>, x: Int, y: Int, steps: Int, count: Int) {
  require 0 <= x < w, 0 <= y < h, journey.reaches(x, y, steps), not journey.reaches(x, y, steps - 1)
  decreases count
  claim reached_count(journey, count, steps)
    >= reached_count(journey, count, steps - 1) + Int(w * y + x < count)

  if count > 0 { one_more_cell(journey, x, y, steps, count - 1) }
}

proof fn each_step_adds_a_cell<w, h>(
  journey: Journey<w, h>,
  cells: Cells<w, h>,
  x: Int,
  y: Int,
  steps: Int,
) {
  require journey.is_on(cells)
  decreases steps
  claim if journey.reaches(x, y, steps) and not journey.reaches(x, y, steps - 1) {
    reached_count(journey, w * h, steps) > steps
  }

  if journey.reaches(x, y, steps) and not journey.reaches(x, y, steps - 1) {
    one_more_cell(journey, x, y, steps, w * h)
    if steps > 0 {
      each_step_adds_a_cell(journey, cells, x, y - 1, steps - 1)
      each_step_adds_a_cell(journey, cells, x - 1, y, steps - 1)
      each_step_adds_a_cell(journey, cells, x, y + 1, steps - 1)
      each_step_adds_a_cell(journey, cells, x + 1, y, steps - 1)
    }
  }
}

// Journeys that have the same open sides have the same distance.
pub proof fn one_distance<w, h>(a: Journey<w, h>, b: Journey<w, h>, a_steps: Int, b_steps: Int) {
  require are_alike(a, b), a.takes(a_steps), b.takes(b_steps)
  claim a_steps == b_steps

  if a_steps < b_steps { still_reaches(a, b, a_steps, b_steps - 1) }
  if b_steps < a_steps { still_reaches(b, a, b_steps, a_steps - 1) }
}

pub proof fn same_arrivals_if_alike<w, h>(a: Journey<w, h>, b: Journey<w, h>) {
  require are_alike(a, b)
  claim every steps: AnyInt { a.arrives(steps.n) == b.arrives(steps.n) }
  claim a.has_route() == b.has_route()

  prove every steps: AnyInt { a.arrives(steps.n) == b.arrives(steps.n) } by {
    still_arrives(a, b, steps.n)
    still_arrives(b, a, steps.n)
  }
}

proof fn still_arrives<w, h>(a: Journey<w, h>, b: Journey<w, h>, steps: Int) {
  require are_alike(a, b)
  claim if a.arrives(steps) { b.arrives(steps) }

  // Without these steps, some sizes of board need the longer search.
  still_reaches(a, b, steps, steps)
  prove every x in 0..w {
    every y in 0..h {
      if a.is_goal(x, y) and a.reaches(x, y, steps) { b.is_goal(x, y) and b.reaches(x, y, steps) }
    }
  }
}

pub spec fn are_alike<w, h>(a: Journey<w, h>, b: Journey<w, h>) -> Bool {
  a.x == b.x and a.y == b.y and a.goals == b.goals and every x: AnyInt {
    every y: AnyInt {
      every side: Side {
        a.floor.is_open(x.n, y.n, side) == b.floor.is_open(x.n, y.n, side)
      }
    }
  }
}

proof fn still_reaches<w, h>(a: Journey<w, h>, b: Journey<w, h>, steps: Int, more: Int) {
  require are_alike(a, b), steps <= more
  decreases more
  claim every x: AnyInt {
    every y: AnyInt {
      if a.reaches(x.n, y.n, steps) { b.reaches(x.n, y.n, more) }
    }
  }

  if more > 0 { still_reaches(a, b, min(steps, more - 1), more - 1) }
}
