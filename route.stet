// Finds a shortest route, by flooding from the runner to a goal and then walking back.
import ./bits { Bits, Cells, pair }
import ./edges { Edges, Maze }

// No two of a shortest route's cells have an open edge between them but its own, so the cells are
// enough to say which way it goes.
pub data Route<w, h> { length: Int, cells: Cells<w, h> }

// One shortest route from the start to any goal, or none if they're all cut off.
pub fn find_route<w, h>(open: Edges<w, h>, start: Cells<w, h>, goals: Cells<w, h>) -> Route<w, h>? {
  if start.meets(goals) { return Route { length: 0, cells: start } }

  // Each pass takes two steps. A flood from an odd cell sits out the first step of all.
  maze = Maze<w, h, 1>.of(open)
  var even = start.lane(0), odd = start.lane(1), passes = 0

  // These have the cells that were reached in the last pass, or an even number of passes before it.
  var even_stripes = copy even, odd_stripes = Bits<w, h, 1>.empty()
  loop {
    odd = odd.union(maze.from_even(even))
    grown = even.union(maze.from_odd(odd))
    odd_stripes = odd_stripes.toggled(odd)
    even_stripes = even_stripes.toggled(grown)
    passes += 1
    is_stuck = grown == even
    even = grown
    if not odd.within(goals.lane(1)).union(even.within(goals.lane(0))).is_empty() { break }
    if is_stuck { return none }
  }

  // A cell's neighbors are one step nearer the start or one step further, in opposite stripes.
  odd_goals = odd.within(goals.lane(1))
  ends_odd = not odd_goals.is_empty()
  var at = Bits<w, h, 1>
    .from_words((i, _) => even.words[i][0] & goals.words[i][0] & (u64(Int(ends_odd)) -% 1))
    .lowest()
  var even_cells = copy at, odd_cells = Bits<w, h, 1>.empty()
  var choices = maze.from_even(at).union(odd_goals)
  for _ in 0..passes {
    at = choices.within(odd_stripes).lowest()
    odd_cells = odd_cells.union(at)
    odd_stripes = odd_stripes.toggled(odd)
    even_stripes = even_stripes.toggled(even)
    at = maze.from_odd(at).within(even_stripes).lowest()
    even_cells = even_cells.union(at)
    choices = maze.from_even(at)
  }

  length = 2 * passes - Int(ends_odd) - Int(start.lane(0).is_empty())
  Route { length, cells: pair(even_cells, odd_cells) }
}
