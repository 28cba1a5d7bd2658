import random
import ./bits { Cells, only, stride }
import ./mazes { random_cell, random_maze }
import ./route { TwoWays, find_routes }

fn side_by_side<w, h, n>(boards: [Bits<w, h, n>], part: Int) -> Bits<w, h, lanes> {
  Bits<w, h, lanes>.from_words((i, lane) => boards[lane].words[i][part])
}

fn lane_cells<w, h>(cells: [Cells<w, h>]) -> LaneCells<w, h, lanes> {
  LaneCells { even: side_by_side(cells, 0), odd: side_by_side(cells, 1) }
}

fn compare<w, h>(seed: u64) {
  var rng = random.new(seed)
  mazes = List.filled_by(lanes, _ => random_maze<w, h>(edit rng))
  numbers = List.filled_by(lanes, _ => stride<w>() * rng.below(h) + rng.below(w))
  starts = numbers.map(number => only<w, h>(number))
  goals = starts.map(
    start => random_cell<w, h>(edit rng).union(random_cell<w, h>(edit rng)).without(start)
  )
  maze = Maze<w, h, lanes>.from_arms(arm => side_by_side(mazes, arm))
  lengths = flood(maze, lane_cells(starts), lane_cells(goals))
  for lane in 0..lanes {
    routes = find_routes(mazes[lane], u32(numbers[lane]), TwoWays<w, h>.of(goals[lane]))
    expect lengths[lane] == (routes?.length else 0)
  }
}

test "each lane agrees with a single flood" (seed: u64) {
  compare<3, 3>(seed)
  compare<9, 9>(seed)
  compare<11, 11>(seed)
  compare<70, 4>(seed)
}
