// A move and then a wall make one turn.
part of walls

// What the rule for walls says after a move, in terms of the race before it.
proof fn wall_is_judged_after<w, h>(
  before: Race<w, h>,
  moved: Race<w, h>,
  mover: Int,
  to: Cell,
  wall: Wall,
) {
  require moved.has_board_of(before), moved.open == before.open, moved.joints == before.joints
  require 0 <= mover < before.routes.size, before.allows_move(mover, to)
  require moved.journey(mover).x == to.x, moved.journey(mover).y == to.y
  require every r in 0..moved.routes.size { r == mover or moved.routes[r] == before.routes[r] }

  claim moved.allows(wall) == before.allows_both(mover, to, wall)
  claim every reason: Refusal {
    if moved.refuses(wall, reason) { before.refuses_both(mover, to, wall, reason) }
  }

  prove every r in 0..moved.routes.size {
    moved.journey_with(wall, r) == before.journey_after(mover, to, wall, r)
  }
}

// Undoing the later replacements and then the earlier ones is the same as undoing them all.
proof fn restored_in_parts<w, h>(
  routes: Routes<w, h>,
  runner: Int,
  replaced: [Replaced<w, h>],
  split: Int,
) {
  require 0 <= split <= replaced.size
  decreases replaced.size
  claim restored(routes, runner, replaced)
    == restored(restored(routes, runner, replaced[split..]), runner, replaced[..split])

  if split < replaced.size {
    latest = replaced[replaced.size - 1]
    earlier = if latest.runner == runner { latest.routes } else { routes }
    restored_in_parts(earlier, runner, replaced[..replaced.size - 1], split)
  }
}

// One record that has the wall of the second turn and the replacements of both undoes them both.
proof fn turns_are_joined<w, h>(
  before: State<w, h>,
  moved: State<w, h>,
  placed: State<w, h>,
  joined: State<w, h>,
  layout: Layout<w, h>,
) {
  spec moving = moved.history[moved.history.size - 1]
  spec placing = placed.history[placed.history.size - 1]

  require moved.undone(layout) == before, placed.undone(layout) == moved
  require moved.open == before.open, moved.joints == before.joints
  require moving.wall == layout.no_wall(), placing.wall < layout.no_wall()
  require joined == State { ..placed, history: joined.history }
  require joined.history.size == moved.history.size,
    joined.history[..before.history.size] == before.history
  require joined.history.last() is some(turn)
    and turn.wall == placing.wall
    and turn.key_sum == moving.key_sum
    and turn.replaced_count == Int(moving.replaced_count) + placing.replaced_count

  claim joined.undone(layout) == before

  replaced = placed.replaced[before.replaced.size..]
  prove every r in 0..placed.routes.size {
    restored(placed.routes[r], r, replaced) == before.routes[r]
  } by {
    restored_in_parts(placed.routes[r], r, replaced, moving.replaced_count)
  }
}
