// Legal walls, and how much each would delay every runner, for wall-placing race games such as
// Quoridor. Start with Race.new.

pub module

part positions, rules, survey, proofs/positions, proofs/race, proofs/survey, proofs/turns

import cpu/simd512
import ./bits { Cells, number_count }
import ./delays { Delays }
import ./edges { Edges, cuts, edge_at, edges_among, has_edge, is_among, is_walled, posts_on }
import ./floods { lanes }
import ./geometry { fits, has_number, is_cell, number, overlap, x_of, y_of }
import ./journeys { Floor, Journey }
import ./keys
import ./proofs/loops
import ./rings { AnyInt }
import ./groups { Groups }
import ./layout { Layout, cell_at, has_wall, stencil_of }
import ./lists { push_snugly }
import ./route { Routes, TwoWays, find_routes, is_shortest, trip_of }
import ./setup
import ./stencil { Anchors }
import ./trials { Member, Outcomes, Trials, squad_size, trials_are_in_order }
import ./trips { Trip }
import ./wall_set { has_index_in, index_of }

pub type Cell = setup.Cell
pub type Runner = setup.Runner
pub type Segment = setup.Segment
pub type Setup = setup.Setup
pub type Shape = setup.Shape
pub type Side = setup.Side
pub type Wall = setup.Wall
pub type WallIterator<w, h> = wall_set.WallIterator<w, h>
pub type WallSet<w, h> = wall_set.WallSet<w, h>

// A game on a board that is w cells wide and h high. Every runner always has a route.
// Runners are numbered in the order of the setup's list. Copies share the board's tables.
pub type Race<w, h> {
  layout: Frozen<Layout<w, h>>,
  open: Edges<w, h>,
  // The posts that walls run through, or bend at.
  joints: Cells<w, h>,
  groups: Groups<w, h>,
  // Each runner's cell, and two of its shortest routes.
  routes: List<Routes<w, h>>,
  // The walls that stand, with the latest last.
  walls: List<Wall> = [],
  // The sum of the walls' and the runners' terms (keys.stet).
  key_sum: u64,
  history: List<Turn> = [],
  replaced: List<Replaced<w, h>> = [],
  snapshots: List<Snapshot<w, h>> = [],
}
  // Every runner always has a route, and its stored distance is exact.
  claim has_shortest_routes(@routes, @open, @layout.goals)
  // No edge is open that leads off the board or into a hole, and every runner is on a cell.
  claim is_on_board(@open, @routes, @layout.cells)
  // Walls that touch are in one group, along with the rim or the holes that they touch.
  claim are_groups(@groups.groups, @groups.masks, @open, @layout)
  // The bitboards show just the walls that stand, and those fit and neither overlap nor cross.
  claim are_built(@open, @joints, @layout, @walls)
  // The key is that of the position.
  claim keys.is_sum_of<w, h>(@key_sum, @walls, cells_of(@routes))
  // The same goes for every position that undo could go back to.
  claim @state().is_sound(@layout)
  claim @layout.has_right_tables() and @layout.has_right_squads()
  claim layout.are_stencils(@layout.stencils, @layout.cells, @layout.shapes)

// What undo needs: the index of the wall, how many times routes were replaced, and the key's
// earlier sum. A plain move has the layout's `no_wall`, so that walls and moves are taken back
// without a branch. A setting has the index after that, and leaves a snapshot.
type Turn { wall: u32, replaced_count: u32, key_sum: u64 }

type Replaced<w, h> { runner: u32, routes: Routes<w, h> }

// Why a wall or a move was refused. `traps` holds the first runner that would have no route.
pub type Refusal = does_not_fit | overlaps | crosses | not_a_cell | traps(Int)

Refusal is Shown {
  fn text(self) -> Text {
    match self {
      :does_not_fit => "the wall doesn't fit on the board"
      :overlaps => "the wall overlaps another"
      :crosses => "the wall crosses another"
      :not_a_cell => "that isn't a cell of the board"
      :traps(runner) => "runner {runner} would have no route to a goal"
    }
  }
}

// Why a setup was refused. `no_route` holds the runner's number.
pub type SetupError = off_board(Cell) | no_route(Int)

SetupError is Shown {
  fn text(self) -> Text {
    match self {
      :off_board(cell) => "({cell.x}, {cell.y}) isn't a cell of the board"
      :no_route(runner) => "runner {runner} has no route to a goal"
    }
  }
}

// Starts a race with no walls.
pub fn Race.new(game: Setup) -> Race<w, h> fails SetupError {
  require w > 0, h > 0
  claim if succeeds { result.begins(game) and result.walls.size == 0 }
  claim if succeeds { has_only_cells<w, h>(game) }
  claim if fails fault { is_fault_of<w, h>(game, fault) }

  var holes = Cells<w, h>.empty()
  for done, hole in game.holes {
    invariant every i in 0..done { 0 <= game.holes[i].x < w and 0 <= game.holes[i].y < h }
    invariant every y in 0..h {
      every x in 0..w {
        has_number(holes, number<w>(x, y))
          == any i in 0..done { game.holes[i].x == x and game.holes[i].y == y }
      }
    }

    layout.add_number(edit holes, layout.number_at<w, h>(hole.x, hole.y) else fail :off_board(hole))
  }

  var board = Layout<w, h>.new(holes, game.shapes)
  prove has_cells_of(game, board.cells)
  var goals = List<Cells<w, h>>()
  var routes = List<Routes<w, h>>()
  for done, runner in game.runners {
    invariant routes.size == done and goals.size == done
    invariant every r in 0..done {
      every goal in game.runners[r].goals { is_cell(board.cells, goal.x, goal.y) }
    }

    at = board.number_of(runner.start) else fail :off_board(runner.start)
    cells = set_of(board, runner.goals)
    proof first_trip(game, done, board.cells, board.passages, at, cells, TwoWays<w, h>.of(cells))
    found = find_routes(board.passages, u32(at), TwoWays<w, h>.of(cells))
    routes.push(found else fail :no_route(done))
    goals.push(cells)
  }

  board.set_goals(goals)
  borders = board.borders()
  groups = Groups<w, h>.new(borders, board.stencils)
  proof borders_are_closed(groups.groups, borders, board.cells, board.passages)
  proof nothing_is_built(board, Cells<w, h>.empty())
  starts = game.runners.map(runner => runner.start)
  proof cells_are(routes, starts)
  race = Race {
    groups,
    open: board.passages,
    layout: Frozen.of(board),
    joints: Cells<w, h>.empty(),
    routes,
    key_sum: keys.sum_of<w, h>([], starts),
  }

  proof race_begins(race, game, goals)
  race
}

fn set_of<w, h>(board: Layout<w, h>, cells: [Cell]) -> Cells<w, h> fails SetupError {
  claim if succeeds { has_exactly(result, cells) }
  claim succeeds == every cell in cells { is_cell(board.cells, cell.x, cell.y) }
  claim if fails fault {
    fault is :off_board(cell) and cells.has(cell) and not is_cell(board.cells, cell.x, cell.y)
  }

  var set = Cells<w, h>.empty()
  for cell in cells {
    layout.add_number(edit set, board.number_of(cell) else fail :off_board(cell))
  }

  set
}

pub fn Race.runner_count(self) -> Size { @routes.size }

pub fn Race.position(self, runner: Int) -> Cell {
  require w > 0, 0 <= runner < @runner_count()
  claim result.x == @journey(runner).x and result.y == @journey(runner).y

  cell_at<w>(@routes[runner].start)
}

// The number of steps from the runner to its nearest goal, ignoring other runners.
pub fn Race.distance(self, runner: Int) -> Int {
  require 0 <= runner < @runner_count()
  claim @journey(runner).takes(result) by { journey_is_trip(self, runner) }

  @routes[runner].length
}

// Whether two cells are neighbors with no wall between them. Runners aren't obstacles.
pub fn Race.can_step(self, from: Cell, to: Cell) -> Bool {
  claim result
    == ((from.x == to.x
        and (from.y - to.y).abs() == 1
        and @floor().is_open(to.x, max(from.y, to.y), :top))
      or (from.y == to.y
        and (from.x - to.x).abs() == 1
        and @floor().is_open(max(from.x, to.x), to.y, :left)))

  proof floor_is_on(@open, @layout.cells)
  start = @layout.number_of(from) else return false
  end = @layout.number_of(to) else return false
  (arm, bit) = match ((from.x - to.x).abs(), (from.y - to.y).abs()) {
    (1, 0) => edge_at<w, h>(max(start, end), :left)
    (0, 1) => edge_at<w, h>(max(start, end), :top)
    else => return false
  }

  proof bits.wraps_around(@open, arm, 0, edges.bit_of<w>(max(start, end), edges.side_of(arm)))
  @open.has(arm, bit)
}

// Builds a wall if it's legal. Otherwise it fails, and changes nothing.
pub simd fn Race.place(edit self, wall: Wall) fails Refusal {
  require w > 0, h > 0
  claim succeeds == (old self).allows(wall)
  claim if fails reason { (old self).refuses(wall, reason) }
  claim if fails { identical(self, old self) } else { @is_one_turn_after(old self) }
  claim if succeeds {
    @is_with_wall(old self, wall) and @walls == old @walls + [wall]
  }

  claim if succeeds {
    @history.last() is some(turn) and turn.wall < @layout.no_wall()
  }

  simd512.enable()
  proof rule_is_in_tables(self, wall)
  proof reasons_are_in_tables(self, wall)
  index = find_room(@open, @joints, @layout, wall)
  edges = @layout.edges[index]

  spec before = self
  proof {
    prove index == index_of<w, h>(wall) and @is_clear(index)
    obstacle_is_in_tables(@open, @joints, @layout, @walls, wall)
    one_more_is_built(@open, @joints, @layout, @walls, wall)
    bits.toggling_a_part(@open, edges)
    bits.toggling_apart(@joints, @layout.joints[index])
    bits.toggling_twice(@open, edges)
    bits.toggling_twice(@joints, @layout.joints[index])
  }

  toggle_wall(edit @open, edit @joints, @layout, index)
  replaced_before = @replaced.size
  trapped = reroute_around(
    edges,
    @open,
    @layout.goals,
    edit @routes,
    edit @replaced,
    proof_only(before.open),
  )
  turn = Turn {
    wall: u32(index),
    replaced_count: u32(@replaced.size - replaced_before),
    key_sum: @key_sum,
  }

  if trapped is some(runner) {
    prove every r in 0..runner { before.trip_past(index, r).has_route() }

    toggle_wall(edit @open, edit @joints, @layout, index)
    restore_routes(edit @routes, edit @replaced, turn.replaced_count)

    // Rule 5: the wall was built to try it, and this has taken all of it back.
    prove identical(self, before)
    fail :traps(runner)
  }

  @groups.add_wall(posts_on(edges), @layout.stencils)
  push_snugly(edit @walls, wall)
  @key_sum = @key_sum +% keys.wall_term<w, h>(wall)
  push_snugly(edit @history, turn)
  proof wall_is_in_a_group(
    before.groups.groups,
    @groups.groups[before.groups.groups.size],
    @layout.cells,
    before.open,
    edges,
  )
  proof cells_are(@routes, cells_of(before.routes))
  proof keys.after_a_wall<w, h>(before.key_sum, before.walls, cells_of(@routes), wall)
  proof stays_on_board(before.open, edges, before.routes, @routes, @layout.cells)
  prove @state().undone(@layout) == before.state()
  prove every r in 0..@routes.size { before.trip_past(index, r).has_route() } by {
    route.has_a_route(@routes[r], @open, @layout.goals[r])
  }

  // This spares the next step a long search.
  prove @state().is_sound(@layout)
  proof wall_is_built(before, self, wall)
}

// Puts a runner on any cell that has a route to its goals. Otherwise it fails, and changes nothing.
// How far a runner may go in a turn is up to the game, which can ask can_step.
pub simd fn Race.move_runner(edit self, runner: Int, to: Cell) fails Refusal {
  require w > 0, h > 0, 0 <= runner < @runner_count()
  claim succeeds
    == (is_cell(@layout.cells, to.x, to.y)
      and Journey { ..(old self).journey(runner), x: to.x, y: to.y }.has_route())
  claim if fails reason {
    reason
      == if is_cell(@layout.cells, to.x, to.y) { Refusal.traps(runner) } else { Refusal.not_a_cell }
  }

  claim if fails { identical(self, old self) } else { @position(runner) == to }
  claim if succeeds { @is_one_turn_after(old self) }
  claim @open == old @open and @joints == old @joints and @walls == old @walls
  claim if succeeds {
    @history.last() is some(turn) and turn.wall == @layout.no_wall()
  }

  claim every r in 0..@routes.size { r == runner or @routes[r] == (old @routes)[r] }

  simd512.enable()
  start = @layout.number_of(to) else fail :not_a_cell
  proof move_is_trip(self, runner, to.x, to.y)
  routes = find_routes(@open, u32(start), @layout.goals[runner]) else fail :traps(runner)
  spec before = self
  from = @position(runner)
  replace_routes(edit @routes, edit @replaced, runner, routes)
  push_snugly(edit @history, Turn {
    wall: u32(@layout.no_wall()),
    replaced_count: 1,
    key_sum: @key_sum,
  })

  @key_sum = @key_sum -% keys.runner_term<w, h>(runner, from) +% keys.runner_term<w, h>(runner, to)
  proof {
    bits.toggling_nothing(@open, @layout.edges[@layout.no_wall()])
    bits.toggling_nothing(@joints, @layout.joints[@layout.no_wall()])
    prove cells_of(before.routes)[runner] == from and cells_of(@routes)[runner] == to
    keys.after_a_move<w, h>(
      before.key_sum,
      @walls,
      cells_of(before.routes),
      cells_of(@routes),
      runner,
    )
    prove all_restored(@routes, @replaced[before.replaced.size..]) == before.routes
    prove @state().undone(@layout) == before.state()
  }
}

// Moves a runner and then builds a wall, as one turn. If either half is refused, it fails with that
// half's reason and changes nothing. The wall is judged with the runner on its new cell, so one
// that was offered before the move is still refused if it would trap the runner there.
pub fn Race.move_and_place(edit self, runner: Int, to: Cell, wall: Wall) fails Refusal {
  require w > 0, h > 0, 0 <= runner < @runner_count()
  claim succeeds == (old self).allows_both(runner, to, wall)
  claim if fails reason { (old self).refuses_both(runner, to, wall, reason) }
  claim if fails { identical(self, old self) } else { @is_one_turn_after(old self) }
  claim if succeeds { @position(runner) == to and @walls == old @walls + [wall] }
  claim every r in 0..@routes.size { r == runner or @routes[r].start == (old @routes)[r].start }

  spec before = self
  @move_runner(runner, to)
  spec moved = self
  proof wall_is_judged_after(before, moved, runner, to, wall)
  @place(wall) catch reason {
    @undo()
    fail reason
  }

  // The two records become one, which goes back to before the move.
  spec placed = self
  placing = @history.pop() else panic("a wall leaves a turn")
  edit turn = @history[@history.size - 1]
  turn.wall = placing.wall
  turn.replaced_count += placing.replaced_count
  proof turns_are_joined(before.state(), moved.state(), placed.state(), @state(), @layout)
}

// The number of turns that can be taken back. A wall, a move, a move with a wall and a setting are
// one each.
pub fn Race.turn_count(self) -> Size { @history.size }

// Takes back the latest turn. It never floods.
pub simd fn Race.undo(edit self) {
  require @turn_count() > 0
  claim (old self).is_one_turn_after(self)

  spec before = self
  turn = @history[@history.size - 1]
  if turn.wall > @layout.no_wall() { return @undo_setting() }
  @history.truncate(@history.size - 1)
  @key_sum = turn.key_sum
  toggle_wall(edit @open, edit @joints, @layout, turn.wall)
  restore_routes(edit @routes, edit @replaced, turn.replaced_count)
  wall_count = Int(turn.wall != @layout.no_wall())
  @groups.remove_last_walls(wall_count, @layout.stencils.size)
  @walls.truncate(@walls.size - wall_count)
  prove before.state().undone(@layout) == @state()
}

// Frees what undo would need for the turns so far, so that none of them can be taken back. The race
// stays in its position, with no turns. This isn't a turn itself.
pub fn Race.forget_past(edit self) {
  claim @state().has_no_past()
  claim identical(self, Race {
    ..old self,
    history: @history,
    replaced: @replaced,
    snapshots: @snapshots,
  })

  claim if (old self).turn_count() == 0 { identical(self, old self) }

  // These are new lists, since `clear` would keep the memory of the longest past that there's been.
  @history = []
  @replaced = []
  @snapshots = []
}

// A race breaks its claims partway through a turn, so these helpers take its fields and not itself.

// The wall's index, if it fits, and neither overlaps nor crosses another.
inline fn find_room<w, h>(
  open: Edges<w, h>,
  joints: Cells<w, h>,
  layout: Layout<w, h>,
  wall: Wall,
) -> Int fails Refusal {
  index = layout.index_of(wall) else fail :does_not_fit
  if not layout.edges[index].without(open).is_empty() { fail :overlaps }
  if layout.joints[index].meets(joints) { fail :crosses }
  index
}

// Builds a wall that isn't there, or removes one that is.
inline fn toggle_wall<w, h>(
  edit open: Edges<w, h>,
  edit joints: Cells<w, h>,
  layout: Layout<w, h>,
  index: Int,
) {
  open.toggle(layout.edges[index])
  joints.toggle(layout.joints[index])
}

// Replaces the routes that a new wall may have cut. It stops at the first runner that has none
// left, and returns its number.
inline fn reroute_around<w, h>(
  wall: Edges<w, h>,
  open: Edges<w, h>,
  goals: [TwoWays<w, h>],
  edit routes: List<Routes<w, h>>,
  edit replaced: List<Replaced<w, h>>,
  was_open: ProofOnly<Edges<w, h>>,
) -> Int? {
  spec kept = old replaced.size
  proved require has_shortest_routes(routes, was_open, goals) and is_walled(open, was_open, wall)
  claim replaced.size >= kept and replaced[..kept] == old replaced
  claim all_restored(routes, replaced[kept..]) == old routes
  claim every r in 0..routes.size { routes[r].start == (old routes)[r].start }
  claim if result is some(r) {
    0 <= r < routes.size
      and not trip_of(open, routes[r].start, goals[r]).has_route()
      and every earlier in 0..r { is_shortest(routes[earlier], open, goals[earlier]) }
  } else {
    has_shortest_routes(routes, open, goals)
  }

  for runner in 0..routes.size {
    invariant every r in 0..runner {
      is_shortest(routes[r], open, goals[r]) and routes[r].start == (old routes)[r].start
    }

    // A wall can't make a route shorter, so one that it misses is still a shortest route.
    proof route.missed_route_is_no_delay(routes[runner], was_open, goals[runner], wall, open)
    if routes[runner].may_cross(wall) {
      found = find_routes(open, routes[runner].start, goals[runner]) else return runner
      replace_routes(edit routes, edit replaced, runner, found)
    }
  }

  none
}

inline fn replace_routes<w, h>(
  edit routes: List<Routes<w, h>>,
  edit replaced: List<Replaced<w, h>>,
  runner: Int,
  found: Routes<w, h>,
) {
  push_snugly(edit replaced, Replaced { runner: u32(runner), routes: routes[runner] })
  routes[runner] = found
}

// This goes from the latest back, so a runner whose routes were replaced twice gets its first ones.
inline fn restore_routes<w, h>(
  edit routes: List<Routes<w, h>>,
  edit replaced: List<Replaced<w, h>>,
  count: u32,
) {
  claim count <= old replaced.size and replaced == (old replaced)[..old replaced.size - count]
  claim routes == all_restored(old routes, (old replaced)[replaced.size..])

  kept = replaced.size - count
  for earlier in reverse replaced[kept..] { routes[earlier.runner] = earlier.routes }

  replaced.truncate(kept)
}
