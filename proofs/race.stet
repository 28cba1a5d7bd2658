// What a race keeps true, and what undo goes back to.
part of walls

// Everything about a race that a turn can change.
spec data State<w, h> {
  open: Edges<w, h>,
  joints: Cells<w, h>,
  groups: [Cells<w, h>],
  masks: [Anchors<w, h>],
  routes: [Routes<w, h>],
  history: [Turn],
  replaced: [Replaced<w, h>],
}

spec fn Race.state(self) -> State<w, h> {
  State {
    open: @open,
    joints: @joints,
    groups: @groups.groups,
    masks: @groups.masks,
    routes: @routes,
    history: @history,
    replaced: @replaced,
  }
}

// What a runner's routes were, before any of these replacements.
spec fn restored<w, h>(
  routes: Routes<w, h>,
  runner: Int,
  replaced: [Replaced<w, h>],
) -> Routes<w, h> {
  latest = replaced.last() else return routes
  if latest.runner == runner {
    latest.routes
  } else {
    restored(routes, runner, replaced[..replaced.size - 1])
  }
}

spec fn all_restored<w, h>(routes: [Routes<w, h>], replaced: [Replaced<w, h>]) -> [Routes<w, h>] {
  opaque

  claim result.size == routes.size
  claim every r in 0..routes.size { result[r] == restored(routes[r], r, replaced) }

  range_list(0, routes.size).map(r => restored(routes[r], r, replaced))
}

// The state before the latest turn, or none if there's no record of one.
spec fn State.undone(self, layout: Layout<w, h>) -> State<w, h>? {
  opaque

  claim if result is some(earlier) { earlier.history.size == @history.size - 1 }

  turn = try @history.last()
  walls = Int(turn.wall != number_count<w, h>() * layout.shapes.size)
  group_count = @groups.size - walls
  masks_count = @masks.size - walls * layout.stencils.size
  kept = @replaced.size - turn.replaced_count
  if group_count < 0 or masks_count < 0 or kept < 0 { return none }
  State {
    open: @open.toggled(try layout.edges.get(turn.wall)),
    joints: @joints.toggled(try layout.joints.get(turn.wall)),
    groups: @groups[..group_count],
    masks: @masks[..masks_count],
    routes: all_restored(@routes, @replaced[kept..]),
    history: @history[..@history.size - 1],
    replaced: @replaced[..kept],
  }
}

// Whether the state is right, and so is each one that undo could go back to.
spec fn State.is_sound(self, layout: Layout<w, h>) -> Bool {
  opaque

  decreases @history.size

  @is_right(layout)
    and (@history.size == 0 or (@undone(layout) is some(earlier) and earlier.is_sound(layout)))
}

spec fn State.is_right(self, layout: Layout<w, h>) -> Bool {
  has_shortest_routes(@routes, @open, layout.goals)
}

spec fn has_shortest_routes<w, h>(
  routes: [Routes<w, h>],
  open: Edges<w, h>,
  goals: [TwoWays<w, h>],
) -> Bool {
  routes.size == goals.size and every r in 0..routes.size { is_shortest(routes[r], open, goals[r]) }
}
