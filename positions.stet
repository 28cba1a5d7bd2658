// A race's position, apart from how it was reached.
part of walls

// The walls that stand, and each runner's cell in the order of the setup's runners.
pub data Position { walls: List<Wall>, cells: List<Cell> }

// Why a position was refused. If several reasons apply, it's the earliest of these cases, for the
// first runner or wall that it applies to.
pub type PositionError =
  | wrong_cell_count
  // This runner is off the board, or in a hole.
  | not_on_a_cell(Int)
  // The wall at this index of the list doesn't fit, or overlaps or crosses an earlier one.
  | bad_wall(Int, Refusal)
  | no_route(Int)

PositionError is Shown {
  fn text(self) -> Text {
    match self {
      :wrong_cell_count => "there isn't exactly one cell for each runner"
      :not_on_a_cell(runner) => "runner {runner} isn't on a cell of the board"
      :bad_wall(index, reason) => "at index {index}, {reason}"
      :no_route(runner) => "runner {runner} has no route to a goal"
    }
  }
}

// The walls come by shape, then by y and then by x, so two positions that were read are equal
// exactly if they're the same.
pub fn Race.read_position(self) -> Position {
  require w > 0
  claim @is_at(result)
  claim every j in 0..result.walls.size {
    every i in 0..j { comes_before(result.walls[i], result.walls[j]) }
  }

  proof none_stands_twice(@layout, @walls)
  Position {
    walls: @walls.sorted_by(wall => (wall.shape, wall.y, wall.x)),
    cells: List.filled_by(@routes.size, runner => @position(runner)),
  }
}

// A number for the position, which is the same in every race that has this size of board and this
// setup, on any machine. Two different positions can have the same key, as rarely as two random
// numbers are equal. Any of its bits will do for a table's index.
pub inline fn Race.key(self) -> u64 { keys.key_of(@key_sum) }

// A number for the rules, to keep with an opening book, since a position's key says nothing of
// them. It depends on just the board's size and holes, the shapes and each runner's goals, and is
// the same on any machine. Different rules share one as rarely as two random numbers are equal.
pub fn Race.rules_key(self) -> u64 {
  keys.of_rules<w, h>(hole_grid(@layout), @layout.shapes, goal_grids(@layout))
}

fn hole_grid<w, h>(board: Layout<w, h>) -> keys.Grid {
  claim result.size == w * h
  claim every i in 0..w * h { result[i] == not is_cell(board.cells, i % w, i / w) }

  List.filled_by(w * h, i => board.number_of(Cell { x: i % w, y: i / w }) is none)
}

fn goal_grids<w, h>(board: Layout<w, h>) -> List<keys.Grid> {
  claim result.size == board.goals.size
  claim every r in 0..result.size {
    result[r].size == w * h and every i in 0..w * h {
      result[r][i] == board.goals[r].nodes().has(trips.node_at(number<w>(i % w, i / w)))
    }
  }

  board.goals.map(goals => List.filled_by(w * h, i => goals.has(i % w, i / w)))
}

// Replaces all of the walls and moves every runner, as one turn. The walls may be in any order. If
// the position is a bad one, this fails and changes nothing.
pub fn Race.set_position(edit self, position: Position) fails PositionError {
  require w > 0, h > 0
  claim succeeds == (old self).accepts(position)
  claim if fails error { (old self).rejects(position, error) }
  claim if succeeds { @is_at(position) }
  claim if fails { identical(self, old self) } else { @is_one_turn_after(old self) }

  if position.cells.size != @routes.size { fail :wrong_cell_count }
  starts = starts_of(@layout, position.cells)
  built = build_all(@layout, position.walls)
  prove every r in 0..starts.size {
    has_route_in(@layout, position, r)
      == trip_of(built.open, starts[r], @layout.goals[r]).has_route()
  } by {
    route_in_is_trip(built.open, @layout, position, r)
  }

  routes = route_all(built.open, starts, @layout.goals)

  // The groups start afresh, or walls that have gone would slow every later search.
  groups = Groups<w, h>.new(built.posts, @layout.stencils)
  proof sides_stay_closed(groups.groups, built.posts, @layout.cells, Floor { open: built.open })
  proof cells_are(routes, position.cells)
  spec before = self
  snapshot = Snapshot {
    open: replace(edit @open, built.open),
    joints: replace(edit @joints, built.joints),
    groups: replace(edit @groups, groups),
    routes: replace(edit @routes, routes),
    walls: replace(edit @walls, copy position.walls),
  }

  key_sum = replace(edit @key_sum, keys.sum_of<w, h>(position.walls, position.cells))
  push_snugly(edit @snapshots, snapshot)
  push_snugly(edit @history, Turn { wall: u32(@layout.no_wall() + 1), replaced_count: 0, key_sum })
  prove @state().undone(@layout) == before.state()
}

// What a setting replaced.
type Snapshot<w, h> {
  open: Edges<w, h>,
  joints: Cells<w, h>,
  groups: Groups<w, h>,
  routes: List<Routes<w, h>>,
  walls: List<Wall>,
}

fn Race.undo_setting(edit self) {
  proved require @history.last() is some(latest) and latest.wall > @layout.no_wall()
  claim (old self).is_one_turn_after(self)

  spec before = self
  turn = @history.pop() else panic("there's a turn to undo")
  Snapshot { open, joints, groups, routes, walls } =
    @snapshots.pop() else panic("a setting leaves a snapshot")
  @open = open
  @joints = joints
  @groups = groups
  @routes = routes
  @walls = walls
  @key_sum = turn.key_sum
  prove before.state().undone(@layout) == @state()
}

// The number of each runner's cell.
fn starts_of<w, h>(board: Layout<w, h>, cells: [Cell]) -> List<u32> fails PositionError {
  claim if succeeds { are_numbers_of(result, cells, board.cells) }
  claim if fails error {
    error is :not_on_a_cell(r) and is_first_stray(board, cells, r)
  }

  var starts = List<u32>()
  for runner, cell in cells {
    starts.push(u32(board.number_of(cell) else fail :not_on_a_cell(runner)))
  }

  starts
}

// A board with some walls on it. `posts` has those of the rim, of each hole and of each wall.
data Built<w, h> { open: Edges<w, h>, joints: Cells<w, h>, posts: List<Cells<w, h>> }

// Builds the walls on an empty board, with no thought for the runners.
fn build_all<w, h>(board: Layout<w, h>, walls: [Wall]) -> Built<w, h> fails PositionError {
  proved require board.has_right_tables()
  claim succeeds == can_stand(board, walls)
  claim if fails error {
    error is :bad_wall(i, reason) and is_first_bad_wall(board, walls, i, reason)
  }

  claim if succeeds {
    are_built(result.open, result.joints, board, walls) and are_on_board(result.open, board.cells)
  }

  claim if succeeds {
    loops.has_closed_sides(result.posts, board.cells, Floor { open: result.open })
  }

  var open = copy board.passages, joints = Cells<w, h>.empty(), posts = board.borders()
  proof borders_are_closed(posts, posts, board.cells, board.passages)
  proof nothing_is_built(board, joints)
  for done, wall in walls {
    // The bitboards show just the earlier walls, so they say what's in this one's way.
    invariant are_built(open, joints, board, walls[..done]) and are_on_board(open, board.cells)

    proof obstacle_is_in_tables(open, joints, board, walls[..done], wall)
    index = find_room(open, joints, board, wall) catch reason { fail :bad_wall(done, reason) }
    proof {
      one_more_is_built(open, joints, board, walls[..done], wall)
      bits.toggling_a_part(open, board.edges[index])
      bits.toggling_apart(joints, board.joints[index])
      wall_is_in_a_group(posts, posts_on(board.edges[index]), board.cells, open, board.edges[index])
      stays_on_board(open, board.edges[index], [], [], board.cells)
    }

    toggle_wall(edit open, edit joints, board, index)
    posts.push(posts_on(board.edges[index]))
  }

  Built { open, joints, posts }
}

fn route_all<w, h>(open: Edges<w, h>, starts: [u32], goals: [TwoWays<w, h>]) -> List<Routes<w, h>>
    fails PositionError {
  proved require starts.size == goals.size
  claim if succeeds {
    has_shortest_routes(result, open, goals)
      and every r in 0..starts.size { result[r].start == starts[r] }
  }

  claim if succeeds {
    every r in 0..starts.size { trip_of(open, starts[r], goals[r]).has_route() }
  }

  claim if fails error {
    error is :no_route(r)
      and 0 <= r < starts.size
      and not trip_of(open, starts[r], goals[r]).has_route()
      and every earlier in 0..r { trip_of(open, starts[earlier], goals[earlier]).has_route() }
  }

  var routes = List<Routes<w, h>>()
  routes.reserve_exact(starts.size)
  for runner, start in starts {
    routes.push(find_routes(open, start, goals[runner]) else fail :no_route(runner))
  }

  routes
}
