// Finds two shortest routes, by flooding from the runner to a goal and then walking back.
//
// One walk takes the lowest cell wherever it has a choice. The other does the same on a copy of the
// board that's upside down, in a second lane. So the two keep to opposite sides of all the shortest
// routes, and a wall that cuts both nearly always cuts the rest.
part proofs/route

import ./bits { Bits, Cells, nodes_of, only, pair, stride }
import ./edges { Edges, Maze, above_left, above_right, cuts, edges_among, graph_of, is_walled }
import ./proofs/waves { Walk, Wave }
import ./rings { AnyInt, Ring }
import ./trips { Graph, Nodes, Trip, missed_route_remains, node_at, are_same, walls_never_help }

// Its cells are enough to say which way a shortest route goes, since any other open edge among them
// would be a shortcut.
pub data Routes<w, h> { first: Cells<w, h>, second: Cells<w, h>, start: u32, length: u32 }

// A set of cells in lane 0, and the same set upside down in lane 1.
pub type TwoWays<w, h> { even: Bits<w, h, 2>, odd: Bits<w, h, 2> }
  claim are_same(seen(@even, @odd, 1), seen(@even, @odd, 0))

pub spec fn TwoWays.nodes(self) -> Nodes { seen(@even, @odd, 0) }

pub spec fn trip_of<w, h>(open: Edges<w, h>, start: Int, goals: TwoWays<w, h>) -> Trip {
  Trip {
    graph: graph_of(open),
    period: 64 * open.words.size,
    start: node_at(start),
    goals: goals.nodes(),
  }
}

// Whether the length is the trip's distance, and each set of cells has a route of that length. A
// runner that's home has no routes to cut.
pub spec fn Routes.are_shortest(self, trip: Trip) -> Bool {
  trip.takes(@length)
    and if @length == 0 {
      @first.is_blank() and @second.is_blank()
    } else {
      trip.runs_through(nodes_of(@first), @length) and trip.runs_through(nodes_of(@second), @length)
    }
}

pub spec fn is_shortest<w, h>(
  routes: Routes<w, h>,
  open: Edges<w, h>,
  goals: TwoWays<w, h>,
) -> Bool {
  opaque
  routes.are_shortest(trip_of(open, routes.start, goals))
}

// A wall that misses either of a runner's routes doesn't delay it. If it misses both, they're still
// shortest routes.
pub proof fn missed_route_is_no_delay<w, h>(
  routes: Routes<w, h>,
  open: Edges<w, h>,
  goals: TwoWays<w, h>,
  wall: Edges<w, h>,
  walled: Edges<w, h>,
) {
  spec trip = trip_of(open, routes.start, goals)
  spec after = trip_of(walled, routes.start, goals)

  require is_shortest(routes, open, goals), is_walled(walled, open, wall)

  claim if not cuts(wall, routes.first) or not cuts(wall, routes.second) {
    after.takes(routes.length)
  }

  claim if not cuts(wall, routes.first) and not cuts(wall, routes.second) {
    is_shortest(routes, walled, goals)
  }

  spared(walled, open, wall, routes.first)
  spared(walled, open, wall, routes.second)
  walls_never_help(after, trip, routes.length - 1)
  if routes.length == 0 {
    trips.stays_home(after, trip)
  } else {
    if not cuts(wall, routes.first) {
      missed_route_remains(after, trip, nodes_of(routes.first), routes.length)
    }

    // Either route will do.
    if not cuts(wall, routes.second) {
      missed_route_remains(after, trip, nodes_of(routes.second), routes.length)
    }
  }
}

pub inline fn TwoWays.of(cells: Cells<w, h>) -> TwoWays<w, h> {
  claim are_same(result.nodes(), nodes_of(cells))

  flipped = upside_down(cells)
  (even, odd) = (pair(cells, flipped, 0), pair(cells, flipped, 1))

  // Turning the board over twice puts each cell back.
  prove every b: AnyInt {
    even.holds(1, -1 - above_right<w>() - b.n) == even.holds(0, b.n)
  }

  prove every b: AnyInt {
    odd.holds(1, -1 - above_left<w>() - b.n) == odd.holds(0, b.n)
  }

  TwoWays { even, odd }
}

pub fn TwoWays.has(self, x: Int, y: Int) -> Bool {
  require 0 <= x < w, 0 <= y < h
  claim result == @nodes().has(node_at(stride<w>() * y + x))

  number = stride<w>() * y + x
  if number % 2 == 0 { @even.has(0, number / 2) } else { @odd.has(0, number / 2) }
}

// Reversing the bits takes each post to its place on the turned board, and a cell's bottom right
// corner becomes its top left.
inline fn upside_down<w, h>(cells: Cells<w, h>) -> Cells<w, h> {
  claim every b: AnyInt {
    result.holds(0, b.n) == cells.holds(0, -1 - above_right<w>() - b.n)
  }

  claim every b: AnyInt {
    result.holds(1, b.n) == cells.holds(1, -1 - above_left<w>() - b.n)
  }

  cells.reversed().turned_each([-above_right<w>(), -above_left<w>()])
}

// Shortest routes from the start to any goal, or none if they're all cut off.
pub inline fn find_routes<w, h>(
  open: Edges<w, h>,
  start_number: u32,
  goals: TwoWays<w, h>,
) -> Routes<w, h>? {
  spec trip = trip_of(open, start_number, goals)
  claim (result is not none) == trip.has_route()
  claim if result is some(routes) { routes.start == start_number and routes.are_shortest(trip) }

  start = TwoWays<w, h>.of(only<w, h>(start_number))
  proof waves.at_the_start(trip, start.nodes())
  if has_goal(start.even, start.odd, goals, proof_only(trip)) {
    return Routes {
      first: Cells<w, h>.empty(),
      second: Cells<w, h>.empty(),
      start: start_number,
      length: 0,
    }
  }

  maze = TwoWayMaze<w, h>.of(open)

  // Each pass takes two steps. A flood from an odd cell sits out the first step of all.
  var flood = Flood {
    even: start.even,
    odd: start.odd,
    even_stripes: start.even,
    odd_stripes: Bits<w, h, 2>.empty(),
  }

  var passes: u32 = 0
  proof is_seen(flood.odd_stripes)
  prove every lane in 0..2 { flood.wave(lane).is_after(trip, 0) } by {
    waves.first_wave(trip, flood.wave(lane))
  }

  loop {
    invariant waves.goals_are_after(trip, 2 * passes)

    spec last = flood
    growth = flood.spread(maze, proof_only(trip))
    passes += 1
    proof {
      waves.next_wave(trip, last.wave(0), flood.wave(0), passes)
      waves.next_wave(trip, last.wave(1), flood.wave(1), passes)
    }

    if has_goal(flood.even, flood.odd, goals, proof_only(trip)) { break }
    if growth.is_empty() { return none }
  }

  proof waves.both_arrive(trip, flood.wave(0), flood.wave(1), passes)
  walk_back(maze, flood, passes, start_number, goals, proof_only(trip))
}

// A maze in lane 0, and the same maze upside down in lane 1.
type TwoWayMaze<w, h> { maze: Maze<w, h, 2>, graph: ProofOnly<Graph> }
  claim shows_both_ways(@maze, @graph)

inline fn TwoWayMaze.of(open: Edges<w, h>) -> TwoWayMaze<w, h> {
  claim result.graph == graph_of(open)

  // Turning the board swaps west with east, and north with south.
  flipped = open.reversed()
  maze = Maze<w, h, 2>.from_arms(arm => two_way_arm(open, flipped, arm))
  TwoWayMaze { maze, graph: proof_only(graph_of(open)) }
}

inline fn two_way_arm<w, h>(open: Edges<w, h>, flipped: Edges<w, h>, arm: Int) -> Bits<w, h, 2> {
  claim every b: AnyInt { result.holds(0, b.n) == open.holds(arm, b.n) }
  claim every b: AnyInt { result.holds(1, b.n) == flipped.holds(arm ^ 1, b.n) }

  Bits<w, h, 2>.from_words((i, lane) => if lane == 0 {
    open.words[i][arm]
  } else {
    flipped.words[i][arm ^ 1]
  })
}

inline fn TwoWayMaze.from_even(self, even: Bits<w, h, 2>) -> Bits<w, h, 2> {
  claim every lane in 0..2 {
    every b: AnyInt {
      odd_seen(result, lane).has(b.n) == @graph.is_beside_even(even_seen(even, lane), b.n)
    }
  } by {
    steps_both_ways(@maze, @graph, even, lane, b.n)
  }

  @maze.from_even(even)
}

inline fn TwoWayMaze.from_odd(self, odd: Bits<w, h, 2>) -> Bits<w, h, 2> {
  claim every lane in 0..2 {
    every b: AnyInt {
      even_seen(result, lane).has(b.n) == @graph.is_beside_odd(odd_seen(odd, lane), b.n)
    }
  } by {
    steps_both_ways(@maze, @graph, odd, lane, b.n)
  }

  @maze.from_odd(odd)
}

// The cells that a flood has reached. Its stripes have those that it reached in the last pass, or
// an even number of passes before it.
type Flood<w, h> {
  even: Bits<w, h, 2>,
  odd: Bits<w, h, 2>,
  even_stripes: Bits<w, h, 2>,
  odd_stripes: Bits<w, h, 2>,
}

// Takes two steps, and returns the even cells that are new.
inline fn Flood.spread(edit self, maze: TwoWayMaze<w, h>, trip: ProofOnly<Trip>) -> Bits<w, h, 2> {
  proved require maze.graph == trip.graph
  claim every lane in 0..2 { @wave(lane).follows(trip, (old self).wave(lane)) }
  claim every b: AnyInt {
    result.holds(0, b.n) == (@wave(0).cells.even.has(b.n) != (old self).wave(0).cells.even.has(b.n))
  }

  spec last = self
  @odd = @odd.union(maze.from_even(@even))
  grown = @even.union(maze.from_odd(@odd))
  @odd_stripes = @odd_stripes.toggled(@odd)
  @even_stripes = @even_stripes.toggled(grown)
  proof {
    seen_union(last.odd, maze.from_even(@even))
    seen_union(@even, maze.from_odd(@odd))
    seen_toggled(last.odd_stripes, @odd)
    seen_toggled(last.even_stripes, grown)
  }

  growth = grown.toggled(@even)
  @even = grown
  growth
}

inline fn has_goal<w, h>(
  even: Bits<w, h, 2>,
  odd: Bits<w, h, 2>,
  goals: TwoWays<w, h>,
  trip: ProofOnly<Trip>,
) -> Bool {
  proved require trip.goals == goals.nodes()
  claim result
    == (waves.has_goal(trip, seen(even, odd, 0)) or waves.has_goal(trip, seen(even, odd, 1)))

  hits = odd.within(goals.odd).union(even.within(goals.even))
  proof {
    is_seen(odd.within(goals.odd))
    seen_within(odd, goals.odd)
    seen_within(even, goals.even)
    is_seen(even.within(goals.even))
  }

  not hits.is_empty()
}

// A cell's neighbors are one step nearer the start or one step further, in opposite stripes.
inline fn walk_back<w, h>(
  maze: TwoWayMaze<w, h>,
  flood: Flood<w, h>,
  passes: u32,
  start: u32,
  goals: TwoWays<w, h>,
  trip: ProofOnly<Trip>,
) -> Routes<w, h> {
  proved require maze.graph == trip.graph
    and trip.goals == goals.nodes()
    and trip.start == node_at(start)
  proved require every lane in 0..2 { flood.wave(lane).has_arrived(trip, passes) }
  claim result.start == start and result.are_shortest(trip)

  spec length = waves.length_after(trip, flood.wave(0), passes)
  proof {
    waves.both_arrive(trip, flood.wave(0), flood.wave(1), passes)
    waves.last_wave(trip, flood.wave(0), passes)
  }

  odd_goals = flood.odd.within(goals.odd)
  proof {
    is_seen(odd_goals)
    seen_within(flood.odd, goals.odd)
    seen_within(flood.even, goals.even)
  }

  prove every lane in 0..2 {
    odd_goals.has_any(lane) == waves.has_odd_goal(trip, flood.wave(lane).cells)
  }

  even_goals = flood.even.within(goals.even).unless(odd_goals)
  even_cells = lowest_seen(even_goals)
  var walker = Walker {
    even_cells,
    odd_cells: Bits<w, h, 2>.empty(),
    choices: maze.from_even(even_cells).union(odd_goals),
    even_stripes: flood.even_stripes,
    odd_stripes: flood.odd_stripes,
  }

  proof {
    seen_union(maze.from_even(even_cells), odd_goals)
    is_seen(walker.odd_cells)
    is_seen(even_goals)
    prove every lane in 0..2 {
      every b: AnyInt {
        even_seen(even_goals, lane).has(b.n)
          == (not odd_goals.has_any(lane)
            and even_seen(flood.even.within(goals.even), lane).has(b.n))
      }
    }

    waves.first_walk(trip, flood.wave(0), passes, even_seen(even_goals, 0), walker.walk(0))
    waves.first_walk(trip, flood.wave(1), passes, even_seen(even_goals, 1), walker.walk(1))
  }

  for done in 0..passes {
    walker.step_back(
      maze,
      flood,
      proof_only(trip),
      proof_only(passes),
      proof_only(length),
      proof_only(passes - done),
    )
  }

  first = pair(walker.even_cells, walker.odd_cells, 0)
  second = upside_down(pair(walker.even_cells, walker.odd_cells, 1))
  proof {
    prove every b: AnyInt {
      first.holds(0, b.n) == even_seen(walker.even_cells, 0).has(b.n)
    }

    prove every b: AnyInt {
      first.holds(1, b.n) == odd_seen(walker.odd_cells, 0).has(b.n)
    }

    prove every b: AnyInt {
      second.holds(0, b.n) == even_seen(walker.even_cells, 1).has(b.n)
    }

    prove every b: AnyInt {
      second.holds(1, b.n) == odd_seen(walker.odd_cells, 1).has(b.n)
    }

    waves.last_walk(trip, passes, length, walker.walk(0), nodes_of(first))
    waves.last_walk(trip, passes, length, walker.walk(1), nodes_of(second))
  }

  Routes {
    first,
    second,
    start,
    length: 2 * passes - u32(Int(not odd_goals.is_empty())) - (start & 1),
  }
}

// The cells that a walk has taken, the odd ones that it may take next, and the stripes to look in.
type Walker<w, h> {
  even_cells: Bits<w, h, 2>,
  odd_cells: Bits<w, h, 2>,
  choices: Bits<w, h, 2>,
  even_stripes: Bits<w, h, 2>,
  odd_stripes: Bits<w, h, 2>,
}

// Takes back two steps.
inline fn Walker.step_back(
  edit self,
  maze: TwoWayMaze<w, h>,
  flood: Flood<w, h>,
  trip: ProofOnly<Trip>,
  passes: ProofOnly<Int>,
  length: ProofOnly<Int>,
  left: ProofOnly<Int>,
) {
  proved require maze.graph == trip.graph and left > 0
  proved require every lane in 0..2 {
    flood.wave(lane).is_after(trip, passes) and @walk(lane).has_left(trip, passes, length, left)
  }

  claim every lane in 0..2 { @walk(lane).has_left(trip, passes, length, left - 1) }

  odd_nearer = @choices.within(@odd_stripes)
  odd_step = lowest_seen(odd_nearer)
  @odd_stripes = @odd_stripes.toggled(flood.odd)
  @even_stripes = @even_stripes.toggled(flood.even)
  even_nearer = maze.from_odd(odd_step).within(@even_stripes)
  even_step = lowest_seen(even_nearer)
  @choices = maze.from_even(even_step)
  @odd_cells = @odd_cells.union(odd_step)
  @even_cells = @even_cells.union(even_step)
  spec last = old self
  proof {
    seen_within(last.choices, last.odd_stripes)
    seen_toggled(last.odd_stripes, flood.odd)
    seen_toggled(last.even_stripes, flood.even)
    seen_within(maze.from_odd(odd_step), @even_stripes)
    seen_union(last.odd_cells, odd_step)
    seen_union(last.even_cells, even_step)
  }

  prove every lane in 0..2 { @walk(lane).has_left(trip, passes, length, left - 1) } by {
    waves.next_walk(
      trip,
      flood.wave(lane),
      passes,
      length,
      left,
      last.walk(lane),
      seen(even_nearer, odd_nearer, lane),
      seen(even_step, odd_step, lane),
      @walk(lane),
    )
  }
}

inline fn lowest_seen<w, h>(cells: Bits<w, h, 2>) -> Bits<w, h, 2> {
  claim every lane in 0..2 { waves.picks(even_seen(result, lane), even_seen(cells, lane)) }

  claim every lane in 0..2 { waves.picks(odd_seen(result, lane), odd_seen(cells, lane)) }

  lowest = cells.lowest()

  lowest
}

// Whether any of these edges joins two cells of the routes.
pub inline fn Routes.may_cross(self, edges: Edges<w, h>) -> Bool {
  claim result or not (cuts(edges, @first) or cuts(edges, @second))

  edges_among(@first.union(@second)).meets(edges)
}
