// Finds two shortest routes, by flooding from the runner to a goal and then walking back.
//
// One walk takes the lowest cell wherever it has a choice. The other does the same on a copy of the
// board that's upside down, in a second lane. So the two keep to opposite sides of all the shortest
// routes, and a wall that cuts both nearly always cuts the rest.
import ./bits { Bits, Cells, only, pair }
import ./edges { Edges, Maze, above_left, above_right, edges_among }

// Its cells are enough to say which way a shortest route goes, since any other open edge among them
// would be a shortcut.
pub data Routes<w, h> { first: Cells<w, h>, second: Cells<w, h>, start: u32, length: u32 }

// A set of cells in lane 0, and the same set upside down in lane 1.
pub data TwoWays<w, h> { even: Bits<w, h, 2>, odd: Bits<w, h, 2> }

pub inline fn TwoWays.of(cells: Cells<w, h>) -> TwoWays<w, h> {
  flipped = upside_down(cells)
  TwoWays { even: pair(cells, flipped, 0), odd: pair(cells, flipped, 1) }
}

// Reversing the bits takes each post to its place on the turned board, and a cell's bottom right
// corner becomes its top left.
inline fn upside_down<w, h>(cells: Cells<w, h>) -> Cells<w, h> {
  cells.reversed().turned_each([-above_right<w>(), -above_left<w>()])
}

// Shortest routes from the start to any goal, or none if they're all cut off.
pub inline fn find_routes<w, h>(
  open: Edges<w, h>,
  start_number: u32,
  goals: TwoWays<w, h>,
) -> Routes<w, h>? {
  start = TwoWays<w, h>.of(only<w, h>(start_number))
  if not start.even.within(goals.even).union(start.odd.within(goals.odd)).is_empty() {
    return Routes {
      first: Cells<w, h>.empty(),
      second: Cells<w, h>.empty(),
      start: start_number,
      length: 0,
    }
  }

  // Turning the board swaps west with east, and north with south.
  flipped = open.reversed()
  maze = Maze<w, h, 2>.from_arms(arm => {
    Bits<w, h, 2>.from_words((i, lane) => if lane == 0 {
      open.words[i][arm]
    } else {
      flipped.words[i][arm ^ 1]
    })
  })

  // Each pass takes two steps. A flood from an odd cell sits out the first step of all.
  var even = copy start.even, odd = copy start.odd, passes: u32 = 0

  // These have the cells that were reached in the last pass, or an even number of passes before it.
  var even_stripes = copy even, odd_stripes = Bits<w, h, 2>.empty()
  loop {
    odd = odd.union(maze.from_even(even))
    grown = even.union(maze.from_odd(odd))
    odd_stripes = odd_stripes.toggled(odd)
    even_stripes = even_stripes.toggled(grown)
    passes += 1
    growth = grown.toggled(even)
    even = grown
    if not odd.within(goals.odd).union(even.within(goals.even)).is_empty() { break }
    if growth.is_empty() { return none }
  }

  // A cell's neighbors are one step nearer the start or one step further, in opposite stripes.
  odd_goals = odd.within(goals.odd)
  var even_cells = even.within(goals.even).unless(odd_goals).lowest()
  var odd_cells = Bits<w, h, 2>.empty(), choices = maze.from_even(even_cells).union(odd_goals)
  for _ in 0..passes {
    odd_step = choices.within(odd_stripes).lowest()
    odd_stripes = odd_stripes.toggled(odd)
    even_stripes = even_stripes.toggled(even)
    even_step = maze.from_odd(odd_step).within(even_stripes).lowest()
    choices = maze.from_even(even_step)
    odd_cells = odd_cells.union(odd_step)
    even_cells = even_cells.union(even_step)
  }

  Routes {
    first: pair(even_cells, odd_cells, 0),
    second: upside_down(pair(even_cells, odd_cells, 1)),
    start: start_number,
    length: 2 * passes - u32(Int(not odd_goals.is_empty())) - (start_number & 1),
  }
}

// Whether any of these edges joins two cells of the routes.
pub inline fn Routes.may_cross(self, edges: Edges<w, h>) -> Bool {
  edges_among(@first.union(@second)).meets(edges)
}
