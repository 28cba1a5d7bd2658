// What a race keeps true, and what undo goes back to.
part of walls

// Everything about a race that a turn can change.
spec data State<w, h> {
  open: Edges<w, h>,
  joints: Cells<w, h>,
  groups: [Cells<w, h>],
  masks: [Anchors<w, h>],
  routes: [Routes<w, h>],
  walls: [Wall],
  key_sum: u64,
  history: [Turn],
  replaced: [Replaced<w, h>],
  snapshots: [Snapshot<w, h>],
}

spec fn Race.state(self) -> State<w, h> {
  State {
    open: @open,
    joints: @joints,
    groups: @groups.groups,
    masks: @groups.masks,
    routes: @routes,
    walls: @walls,
    key_sum: @key_sum,
    history: @history,
    replaced: @replaced,
    snapshots: @snapshots,
  }
}

// What a runner's routes were, before any of these replacements.
spec fn restored<w, h>(
  routes: Routes<w, h>,
  runner: Int,
  replaced: [Replaced<w, h>],
) -> Routes<w, h> {
  latest = replaced.last() else return routes
  earlier = if latest.runner == runner { latest.routes } else { routes }
  restored(earlier, runner, replaced[..replaced.size - 1])
}

spec fn all_restored<w, h>(routes: [Routes<w, h>], replaced: [Replaced<w, h>]) -> [Routes<w, h>] {
  opaque

  claim result.size == routes.size
  claim every r in 0..routes.size { result[r] == restored(routes[r], r, replaced) }

  range_list(0, routes.size).map(r => restored(routes[r], r, replaced))
}

// The state before the latest turn, or none if there's no record of one.
spec fn State.undone(self, layout: Layout<w, h>) -> State<w, h>? {
  opaque

  claim if result is some(earlier) { earlier.history.size == @history.size - 1 }

  turn = try @history.last()
  if turn.wall > number_count<w, h>() * layout.shapes.size {
    snapshot = try @snapshots.last()
    return State {
      open: snapshot.open,
      joints: snapshot.joints,
      groups: snapshot.groups.groups,
      masks: snapshot.groups.masks,
      routes: snapshot.routes,
      walls: snapshot.walls,
      key_sum: turn.key_sum,
      history: @history[..@history.size - 1],
      replaced: @replaced,
      snapshots: @snapshots[..@snapshots.size - 1],
    }
  }

  walls = Int(turn.wall != number_count<w, h>() * layout.shapes.size)
  group_count = @groups.size - walls
  masks_count = @masks.size - walls * layout.stencils.size
  kept = @replaced.size - turn.replaced_count
  if group_count < 0 or masks_count < 0 or kept < 0 or @walls.size < walls { return none }
  State {
    open: @open.toggled(try layout.edges.get(turn.wall)),
    joints: @joints.toggled(try layout.joints.get(turn.wall)),
    groups: @groups[..group_count],
    masks: @masks[..masks_count],
    routes: all_restored(@routes, @replaced[kept..]),
    walls: @walls[..@walls.size - walls],
    key_sum: turn.key_sum,
    history: @history[..@history.size - 1],
    replaced: @replaced[..kept],
    snapshots: @snapshots,
  }
}

// Whether the state is right, and so is each one that undo could go back to.
spec fn State.is_sound(self, layout: Layout<w, h>) -> Bool {
  opaque

  decreases @history.size

  @is_right(layout)
    and (@has_no_past() or (@undone(layout) is some(earlier) and earlier.is_sound(layout)))
}

// Whether there's no turn, and nothing is kept for undoing one.
spec fn State.has_no_past(self) -> Bool {
  @history.size == 0 and @replaced.size == 0 and @snapshots.size == 0
}

spec fn State.is_right(self, layout: Layout<w, h>) -> Bool {
  has_shortest_routes(@routes, @open, layout.goals)
    and is_on_board(@open, @routes, layout.cells)
    and are_groups(@groups, @masks, @open, layout)
    and are_built(@open, @joints, layout, @walls)
    and keys.is_sum_of<w, h>(@key_sum, @walls, cells_of(@routes))
}

spec fn has_shortest_routes<w, h>(
  routes: [Routes<w, h>],
  open: Edges<w, h>,
  goals: [TwoWays<w, h>],
) -> Bool {
  routes.size == goals.size and every r in 0..routes.size { is_shortest(routes[r], open, goals[r]) }
}

// Whether every wall, hole and part of the rim is in a group, and the masks have every wall that
// would close a loop.
spec fn are_groups<w, h>(
  sets: [Cells<w, h>],
  masks: [Anchors<w, h>],
  open: Edges<w, h>,
  layout: Layout<w, h>,
) -> Bool {
  geometry.are_nested(sets)
    and loops.has_closed_sides(sets, layout.cells, Floor { open })
    and groups.end_with_masks(masks, layout.stencils, sets)
}

spec fn is_on_board<w, h>(open: Edges<w, h>, routes: [Routes<w, h>], cells: Cells<w, h>) -> Bool {
  are_on_board(open, cells) and every r in 0..routes.size { is_a_cell(cells, routes[r].start) }
}

spec fn are_on_board<w, h>(open: Edges<w, h>, cells: Cells<w, h>) -> Bool {
  opaque
  every n: AnyInt {
    every side: Side {
      if has_edge(open, n.n, side) {
        geometry.is_passage(cells, x_of<w, h>(n.n), y_of<w, h>(n.n), side)
      }
    }
  }
}

spec fn is_a_cell<w, h>(cells: Cells<w, h>, n: Int) -> Bool {
  n == number<w>(x_of<w, h>(n), y_of<w, h>(n)) and is_cell(cells, x_of<w, h>(n), y_of<w, h>(n))
}

// The runner's way to its goals, through these open edges.
spec fn Race.trip(self, runner: Int, open: Edges<w, h>) -> Trip {
  require 0 <= runner < @routes.size

  trip_of(open, @routes[runner].start, @layout.goals[runner])
}

// Whether the wall that has this index fits, and neither overlaps nor crosses another.
spec fn Race.is_clear(self, index: Int) -> Bool {
  opaque

  claim if result {
    0 <= index < number_count<w, h>() * @layout.shapes.size and not @layout.edges[index].is_blank()
  }

  0 <= index < number_count<w, h>() * @layout.shapes.size
    and not @layout.edges[index].is_blank()
    and @layout.edges[index].without(@open).is_blank()
    and @layout.joints[index].within(@joints).is_blank()
}

// The runner's way to its goals, if that wall were built.
spec fn Race.trip_past(self, index: Int, runner: Int) -> Trip {
  require 0 <= index < @layout.edges.size, 0 <= runner < @routes.size

  @trip(runner, @open.without(@layout.edges[index]))
}

spec fn Race.allows_index(self, index: Int) -> Bool {
  @is_clear(index) and every runner in 0..@routes.size { @trip_past(index, runner).has_route() }
}

// The rule for walls, in terms of the tables.
spec fn Race.tables_allow(self, wall: Wall) -> Bool {
  0 <= wall.x < w and 0 <= wall.y < h and @allows_index(index_of<w, h>(wall))
}

proof fn floor_is_on<w, h>(open: Edges<w, h>, cells: Cells<w, h>) {
  spec floor = Floor { open }

  require are_on_board(open, cells)

  claim floor.is_on(cells) and floor.is_shown_by(open)

  prove every n: AnyInt {
    every side: Side {
      has_edge(open, n.n, side) == floor.is_open(x_of<w, h>(n.n), y_of<w, h>(n.n), side)
    }
  }
}

proof fn journey_is_trip<w, h>(race: Race<w, h>, runner: Int) {
  require 0 <= runner < race.routes.size
  claim race.journey(runner).is_on(race.layout.cells)
  claim race.journey(runner).takes(race.routes[runner].length) and race.journey(runner).has_route()

  floor_is_on(race.open, race.layout.cells)
  journeys.is_a_trip(race.journey(runner), race.layout.cells, race.open)
  route.has_a_route(race.routes[runner], race.open, race.layout.goals[runner])
}

proof fn move_is_trip<w, h>(race: Race<w, h>, runner: Int, x: Int, y: Int) {
  spec journey = Journey { ..race.journey(runner), x, y }

  require 0 <= runner < race.routes.size, is_cell(race.layout.cells, x, y)

  claim journey.has_route()
    == trip_of(race.open, number<w>(x, y), race.layout.goals[runner]).has_route()
  claim is_a_cell(race.layout.cells, number<w>(x, y))

  floor_is_on(race.open, race.layout.cells)
  journeys.is_a_trip(journey, race.layout.cells, race.open)
}

spec fn Race.has_place_for(self, wall: Wall) -> Bool { has_place_on(@layout, wall) }

spec fn has_place_on<w, h>(board: Layout<w, h>, wall: Wall) -> Bool {
  0 <= wall.shape < board.shapes.size and 0 <= wall.x < w and 0 <= wall.y < h
}

// `fits` also asks that the wall's own (x, y) is on the board, but that never rules one out.
internal proof fn only_segments_have_to_fit<w, h>(race: Race<w, h>, wall: Wall) {
  claim race.is_fit(wall)
    == (0 <= wall.shape < race.layout.shapes.size and every s in race.segments(wall) {
      geometry.is_passage(race.layout.cells, wall.x + s.x, wall.y + s.y, s.side)
    })
}

// What the tables have for a wall.
proof fn tables_have<w, h>(board: Layout<w, h>, wall: Wall) {
  spec index = index_of<w, h>(wall)
  spec segments = segments_of(board.shapes, wall)
  spec anchor = number<w>(wall.x, wall.y)

  require board.has_right_tables(), has_place_on(board, wall)

  claim 0 <= index < number_count<w, h>() * board.shapes.size
  claim index / number_count<w, h>() == wall.shape and index % number_count<w, h>() == anchor
  claim fits(board.cells, segments, wall.x, wall.y) == not board.edges[index].is_blank()
  claim if fits(board.cells, segments, wall.x, wall.y) {
    geometry.are_edges_of(board.edges[index], segments, anchor)
      and geometry.are_joints_of(board.joints[index], segments, anchor)
  }

  prove layout.takes_up(board.cells, board.shapes, index, board.edges[index], board.joints[index])
  if fits(board.cells, segments, wall.x, wall.y) {
    prove has_edge(
      board.edges[index],
      anchor + number<w>(segments[0].x, segments[0].y),
      segments[0].side,
    )
  }
}

proof fn room_is_in_tables<w, h>(race: Race<w, h>, wall: Wall) {
  spec index = index_of<w, h>(wall)
  spec segments = race.segments(wall)
  spec anchor = number<w>(wall.x, wall.y)

  require race.has_place_for(wall)

  claim race.has_room_for(wall) == race.is_clear(index)
  claim if race.is_fit(wall) {
    race.overlaps_none(wall) == race.layout.edges[index].without(race.open).is_blank()
      and race.crosses_none(wall) == race.layout.joints[index].within(race.joints).is_blank()
  }

  claim race.has_room_for(wall)
    == (fits(race.layout.cells, segments, wall.x, wall.y)
      and not geometry.covers(race.open.complement(), segments, anchor)
      and not geometry.fills(race.joints, segments, anchor))

  tables_have(race.layout, wall)
  if fits(race.layout.cells, segments, wall.x, wall.y) {
    geometry.edges_meet(race.layout.edges[index], segments, anchor, race.open.complement())
    geometry.joints_meet(race.layout.joints[index], segments, anchor, race.joints)
    prove race.layout.edges[index].without(race.open).is_blank()
      == not overlap(race.layout.edges[index], race.open.complement())
    prove race.layout.joints[index].within(race.joints).is_blank()
      == not overlap(race.layout.joints[index], race.joints)
    prove every s in segments {
      race.floor().is_open(wall.x + s.x, wall.y + s.y, s.side)
        == not has_edge(race.open.complement(), anchor + number<w>(s.x, s.y), s.side)
    }
  }
}

proof fn floor_with_wall<w, h>(race: Race<w, h>, wall: Wall) {
  spec edges = race.layout.edges[index_of<w, h>(wall)]
  spec floor = race.floor_with(wall)

  require race.has_place_for(wall), fits(race.layout.cells, race.segments(wall), wall.x, wall.y)

  claim floor.is_on(race.layout.cells) and floor.is_shown_by(race.open.without(edges))

  tables_have(race.layout, wall)
  floor_is_on(race.open, race.layout.cells)

  prove every n: AnyInt {
    every side: Side {
      has_edge(race.open.without(edges), n.n, side)
        == floor.is_open(x_of<w, h>(n.n), y_of<w, h>(n.n), side)
    }
  } by {
    geometry.edges_on_the_grid(
      edges,
      race.layout.cells,
      race.segments(wall),
      wall.x,
      wall.y,
      n.n,
      side,
    )
    prove has_edge(race.open.without(edges), n.n, side)
      == (has_edge(race.open, n.n, side) and not has_edge(edges, n.n, side))
  }
}

proof fn journey_with_wall<w, h>(race: Race<w, h>, wall: Wall, runner: Int) {
  require race.has_place_for(wall),
    fits(race.layout.cells, race.segments(wall), wall.x, wall.y),
    0 <= runner < race.routes.size
  claim race.journey_with(wall, runner).is_on(race.layout.cells)
  claim race.journey_with(wall, runner).agrees_with(race.trip_past(index_of<w, h>(wall), runner))

  floor_with_wall(race, wall)
  journeys.is_a_trip(
    race.journey_with(wall, runner),
    race.layout.cells,
    race.open.without(race.layout.edges[index_of<w, h>(wall)]),
  )
}

proof fn rule_is_in_tables<w, h>(race: Race<w, h>, wall: Wall) {
  claim race.allows(wall) == race.tables_allow(wall)

  if race.has_place_for(wall) {
    room_is_in_tables(race, wall)
    if race.has_room_for(wall) {
      prove every r in 0..race.routes.size {
        race.journey_with(wall, r).has_route()
          == race.trip_past(index_of<w, h>(wall), r).has_route()
      } by {
        journey_with_wall(race, wall, r)
      }
    }
  }
}

proof fn reasons_are_in_tables<w, h>(race: Race<w, h>, wall: Wall) {
  spec index = index_of<w, h>(wall)

  claim if race.has_place_for(wall) and not race.layout.edges[index].is_blank() {
    race.refuses(wall, :overlaps) != race.layout.edges[index].without(race.open).is_blank()
      and race.refuses(wall, :crosses) != race.layout.joints[index].within(race.joints).is_blank()
  } else {
    race.refuses(wall, :does_not_fit)
  }

  claim every r in 0..race.routes.size {
    if race.has_place_for(wall)
        and race.is_clear(index)
        and not race.trip_past(index, r).has_route()
        and every earlier in 0..r { race.trip_past(index, earlier).has_route() } {
      race.refuses(wall, :traps(r))
    }
  } by {
    if race.has_place_for(wall) and race.has_room_for(wall) {
      prove every k in 0..r + 1 {
        race.journey_with(wall, k).has_route() == race.trip_past(index, k).has_route()
      } by {
        journey_with_wall(race, wall, k)
      }
    }
  }

  if race.has_place_for(wall) {
    tables_have(race.layout, wall)
    room_is_in_tables(race, wall)
  }
}

proof fn stays_on_board<w, h>(
  open: Edges<w, h>,
  wall: Edges<w, h>,
  before: [Routes<w, h>],
  routes: [Routes<w, h>],
  cells: Cells<w, h>,
) {
  require is_on_board(open, before, cells),
    routes.size == before.size,
    every r in 0..routes.size { routes[r].start == before[r].start }
  claim is_on_board(open.without(wall), routes, cells)
}

proof fn wall_is_built<w, h>(before: Race<w, h>, after: Race<w, h>, wall: Wall) {
  spec index = index_of<w, h>(wall)

  require before.has_place_for(wall), not before.layout.edges[index].is_blank()
  require after.open == before.open.without(before.layout.edges[index]),
    after.joints == before.joints.union(before.layout.joints[index])
  require after.routes.size == before.routes.size,
    every r in 0..after.routes.size { after.routes[r].start == before.routes[r].start }

  claim after.is_with_wall(before, wall)

  tables_have(before.layout, wall)
  floor_with_wall(before, wall)
  prove every x in 0..w {
    every y in 0..h {
      every side: Side {
        after.floor().is_open(x, y, side) == before.floor_with(wall).is_open(x, y, side)
      }
    }
  } by {
    geometry.place_of<w, h>(x, y)
  }

  prove every x in 0..w {
    every y in 0..h {
      after.is_filled(x, y)
        == (before.is_filled(x, y) or any p: setup.Post {
          setup.is_joint(before.segments(wall), p) and wall.x + p.x == x and wall.y + p.y == y
        })
    }
  } by {
    geometry.joints_on_the_grid(
      before.layout.joints[index],
      before.layout.cells,
      before.layout.shapes[wall.shape],
      wall.x,
      wall.y,
      x,
      y,
    )
  }
}

spec fn has_exactly<w, h>(set: Cells<w, h>, cells: [Cell]) -> Bool {
  every y in 0..h {
    every x in 0..w { has_number(set, number<w>(x, y)) == is_listed(cells, x, y) }
  }
}

spec fn is_set_up<w, h>(
  runner: Runner,
  cells: Cells<w, h>,
  start: Int,
  goals: Cells<w, h>,
) -> Bool {
  opaque

  claim if result { is_a_cell(cells, start) }

  is_a_cell(cells, start)
    and x_of<w, h>(start) == runner.start.x
    and y_of<w, h>(start) == runner.start.y
    and has_exactly(goals, runner.goals)
}

spec fn has_cells_of<w, h>(game: Setup, cells: Cells<w, h>) -> Bool {
  every x in 0..w {
    every y in 0..h { is_cell(cells, x, y) == not is_listed(game.holes, x, y) }
  }
}

proof fn first_trip<w, h>(
  game: Setup,
  r: Int,
  cells: Cells<w, h>,
  passages: Edges<w, h>,
  start: Int,
  set: Cells<w, h>,
  goals: TwoWays<w, h>,
) {
  require 0 <= r < game.runners.size,
    has_cells_of(game, cells),
    geometry.are_passages(passages, cells)
  require is_cell(cells, game.runners[r].start.x, game.runners[r].start.y),
    start == number<w>(game.runners[r].start.x, game.runners[r].start.y)
  require has_exactly(set, game.runners[r].goals), trips.are_same(goals.nodes(), bits.nodes_of(set))
  claim trip_of(passages, start, goals).has_route() or is_fault_of<w, h>(game, :no_route(r))

  runner = game.runners[r]
  journey = Journey { floor: Floor { open: passages }, x: runner.start.x, y: runner.start.y, goals }
  floor_is_on(passages, cells)
  journeys.is_a_trip(journey, cells, passages)
  prove every x in 0..w {
    every y in 0..h {
      every side: Side {
        journey.floor.is_open(x, y, side) == geometry.is_passage(cells, x, y, side)
      }
    }
  }

  prove every x in 0..w {
    every y in 0..h { journey.is_goal(x, y) == is_listed(runner.goals, x, y) }
  }

  prove is_journey_of(game, runner, journey)
}

proof fn race_begins<w, h>(race: Race<w, h>, game: Setup, goals: [Cells<w, h>]) {
  require race.layout.shapes == game.shapes,
    race.history.size == 0,
    race.routes.size == game.runners.size,
    goals.size == race.routes.size
  require race.open == race.layout.passages, race.joints.is_blank()
  require every x in 0..w {
    every y in 0..h {
      is_cell(race.layout.cells, x, y) == not is_listed(game.holes, x, y)
    }
  }

  require every r in 0..goals.size {
    is_set_up(game.runners[r], race.layout.cells, race.routes[r].start, goals[r])
      and trips.are_same(race.layout.goals[r].nodes(), bits.nodes_of(goals[r]))
  }

  claim race.begins(game)

  unfold geometry.are_passages(race.open, race.layout.cells)

  prove every x in 0..w {
    every y in 0..h {
      every side: Side {
        race.floor().is_open(x, y, side) == geometry.is_passage(race.layout.cells, x, y, side)
      }
    }
  }

  prove every r in 0..goals.size {
    every x in 0..w {
      every y in 0..h {
        race.journey(r).is_goal(x, y) == is_listed(game.runners[r].goals, x, y)
      }
    }
  } by {
    unfold is_set_up(game.runners[r], race.layout.cells, race.routes[r].start, goals[r])
  }
}

proof fn borders_are_closed<w, h>(
  sets: [Cells<w, h>],
  borders: [Cells<w, h>],
  cells: Cells<w, h>,
  passages: Edges<w, h>,
) {
  spec floor = Floor { open: passages }

  require geometry.are_passages(passages, cells),
    borders.size > 0,
    layout.has_outline(borders[0], 0, 0, w, h)
  require every y in 0..h {
    every x in 0..w {
      is_cell(cells, x, y) or any border in borders { layout.has_outline(border, x, y, 1, 1) }
    }
  }

  require every border in borders {
    any set in sets { geometry.is_subset(border, set) }
  }

  claim loops.has_closed_sides(sets, cells, floor)

  prove every x in 0..w + 1 {
    every y in 0..h + 1 {
      every side: Side {
        if geometry.is_beside_a_cell(cells, x, y, side) and not floor.is_open(x, y, side) {
          geometry.is_tied(sets, number<w>(x, y), side)
        }
      }
    }
  } by {
    is_on_a_border(borders, cells, x, y, side)
  }
}

proof fn is_on_a_border<w, h>(
  borders: [Cells<w, h>],
  cells: Cells<w, h>,
  x: Int,
  y: Int,
  side: Side,
) {
  require borders.size > 0, layout.has_outline(borders[0], 0, 0, w, h)
  require every row in 0..h {
    every k in 0..w {
      is_cell(cells, k, row) or any border in borders { layout.has_outline(border, k, row, 1, 1) }
    }
  }

  require geometry.is_beside_a_cell(cells, x, y, side), not geometry.is_passage(cells, x, y, side)
  claim geometry.is_tied(borders, number<w>(x, y), side)

  missing_x = if is_cell(cells, x, y) and side is :left { x - 1 } else { x }
  missing_y = if is_cell(cells, x, y) and side is :top { y - 1 } else { y }
  if 0 <= missing_x < w and 0 <= missing_y < h {
    prove every border in borders {
      if layout.has_outline(border, missing_x, missing_y, 1, 1) {
        geometry.is_tied(borders, number<w>(x, y), side)
      }
    } by {
      outline_has(border, missing_x, missing_y, 1, 1, x, y, side)
    }
  } else {
    outline_has(borders[0], 0, 0, w, h, x, y, side)
  }
}

proof fn outline_has<w, h>(
  posts: Cells<w, h>,
  left: Int,
  top: Int,
  width: Int,
  height: Int,
  x: Int,
  y: Int,
  side: Side,
) {
  require layout.has_outline(posts, left, top, width, height), width > 0, height > 0
  require if side is :top {
    left <= x < left + width and (y == top or y == top + height)
  } else {
    top <= y < top + height and (x == left or x == left + width)
  }

  claim has_number(posts, number<w>(x, y))
    and has_number(posts, geometry.far_end<w>(number<w>(x, y), side))

  if side is :top {
    prove has_number(posts, number<w>(x + 1, y))
  } else {
    prove has_number(posts, number<w>(x, y + 1))
  }
}

proof fn wall_is_in_a_group<w, h>(
  sets: [Cells<w, h>],
  group: Cells<w, h>,
  cells: Cells<w, h>,
  open: Edges<w, h>,
  wall: Edges<w, h>,
) {
  spec floor = Floor { open: open.without(wall) }

  require loops.has_closed_sides(sets, cells, Floor { open })
  require every n: AnyInt {
    every side: Side {
      if has_edge(wall, n.n, side) {
        has_number(group, n.n) and has_number(group, geometry.far_end<w>(n.n, side))
      }
    }
  }

  claim loops.has_closed_sides(sets + [group], cells, floor)

  unfold loops.has_closed_sides(sets, cells, Floor { open })
  prove every x in 0..w + 1 {
    every y in 0..h + 1 {
      every side: Side {
        if geometry.is_beside_a_cell(cells, x, y, side) and not floor.is_open(x, y, side) {
          geometry.is_tied(sets + [group], number<w>(x, y), side)
        }
      }
    }
  } by {
    prove (sets + [group])[sets.size] == group
    if Floor { open }.is_open(x, y, side) {
      prove has_edge(wall, number<w>(x, y), side)
    } else {
      prove geometry.is_tied(sets, number<w>(x, y), side)
    }
  }
}

internal proof fn delay_comes_true<w, h>(
  before: Race<w, h>,
  after: Race<w, h>,
  wall: Wall,
  runner: Int,
  delay: Int,
) {
  require 0 <= runner < before.routes.size,
    after.is_with_wall(before, wall),
    identical(after.layout, before.layout)
  require before.journey_with(wall, runner).takes(before.routes[runner].length + delay)
  claim after.routes[runner].length == before.routes[runner].length + delay

  unfold after.is_with_wall(before, wall)
  journey_is_trip(after, runner)
  prove every x: AnyInt {
    every y: AnyInt {
      every side: Side {
        after.floor().is_open(x.n, y.n, side) == before.floor_with(wall).is_open(x.n, y.n, side)
      }
    }
  }

  journeys.one_distance(
    after.journey(runner),
    before.journey_with(wall, runner),
    after.routes[runner].length,
    before.routes[runner].length + delay,
  )
}
