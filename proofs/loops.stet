// A wall that closes no loop traps nobody.
//
// Say that it did trap a runner. The cells that the runner could still get to have a fence of
// closed sides around them, and a fence crosses the edge of any set of posts an even number of
// times. Part of the fence is the new wall, and if that part has no loop, it has a loose end. Take
// the group of walls at that end. The wall touches it only there, and no other closed side leaves
// it. So the fence leaves the group just once, which can't be.
import ../bits { Cells }
import ../geometry {
  are_nested, fits, has_number, is_cell, is_passage, is_tied, number, touches_twice,
}
import ../journeys { Floor, Journey, stays_on_cells }
import ../rings { AnyInt }
import ../setup { Post, Segment, Side, encloses, is_closed, is_post }

// Whether every closed side of a cell has both of its ends in one group.
pub spec fn has_closed_sides<w, h>(
  groups: [Cells<w, h>],
  cells: Cells<w, h>,
  floor: Floor<w, h>,
) -> Bool {
  opaque
  every x in 0..w + 1 {
    every y in 0..h + 1 {
      every side: Side {
        if geometry.is_beside_a_cell(cells, x, y, side) and not floor.is_open(x, y, side) {
          is_tied(groups, number<w>(x, y), side)
        }
      }
    }
  }
}

pub proof fn no_loop_traps_nobody<w, h>(
  journey: Journey<w, h>,
  cells: Cells<w, h>,
  groups: [Cells<w, h>],
) {
  spec floor = journey.floor
  spec before = Journey { ..journey, floor: Floor { open: floor.open } }

  require journey.is_on(cells), before.has_route(), fits(cells, floor.wall, floor.x, floor.y)
  require are_nested(groups), has_closed_sides(groups, cells, before.floor)
  require not encloses(floor.wall), floor.wall.size <= 1 << 48
  require every group in groups {
    not touches_twice(group, floor.wall, number<w>(floor.x, floor.y))
  }

  claim journey.has_route()

  fence = floor.wall.filter(s => is_fence(journey, floor.x + s.x, floor.y + s.y, s.side))
  prove every s in fence {
    every post: Post {
      if s.touches(post) {
        any t in fence { t != s and t.touches(post) }
      }
    }
  } by {
    has_no_loose_end(journey, cells, groups, fence, s, post)
  }

  // A fence with no loose end would be a loop of the wall's own, so there's no fence at all.
  prove is_closed(fence)
  prove fence.size == 0

  prove every x in 0..w {
    every y in 0..h {
      every steps: AnyInt {
        if before.is_goal(x, y) and before.reaches(x, y, steps.n) { journey.has_route() }
      }
    }
  } by {
    is_still_inside(journey, before, x, y, steps.n)
    inside_goal(journey, x, y)
  }
}

// Whether the runner can get to the cell.
spec fn is_inside<w, h>(journey: Journey<w, h>, x: Int, y: Int) -> Bool {
  opaque
  any steps: AnyInt { journey.reaches(x, y, steps.n) }
}

spec fn is_fence<w, h>(journey: Journey<w, h>, x: Int, y: Int, side: Side) -> Bool {
  is_inside(journey, x, y)
    != if side is :top { is_inside(journey, x, y - 1) } else { is_inside(journey, x - 1, y) }
}

proof fn inside_goal<w, h>(journey: Journey<w, h>, x: Int, y: Int) {
  claim if is_inside(journey, x, y) and journey.is_goal(x, y) { journey.has_route() }
}

proof fn inside_is_a_cell<w, h>(journey: Journey<w, h>, cells: Cells<w, h>) {
  require journey.is_on(cells)
  claim every x: AnyInt {
    every y: AnyInt {
      if is_inside(journey, x.n, y.n) { is_cell(cells, x.n, y.n) }
    }
  } by {
    prove every steps: AnyInt {
      if journey.reaches(x.n, y.n, steps.n) { is_cell(cells, x.n, y.n) }
    } by {
      stays_on_cells(journey, cells, x.n, y.n, steps.n)
    }
  }
}

proof fn fence_is_closed<w, h>(journey: Journey<w, h>, x: Int, y: Int, side: Side) {
  claim not (journey.floor.is_open(x, y, side) and is_fence(journey, x, y, side))

  other_x = if side is :top { x } else { x - 1 }
  other_y = if side is :top { y - 1 } else { y }
  if journey.floor.is_open(x, y, side) {
    prove every steps: AnyInt {
      if journey.reaches(x, y, steps.n) { is_inside(journey, other_x, other_y) }
    } by {
      prove steps.n >= 0
      prove journey.reaches(other_x, other_y, steps.n + 1)
    }

    prove every steps: AnyInt {
      if journey.reaches(other_x, other_y, steps.n) { is_inside(journey, x, y) }
    }
  }
}

// If no part of the wall is fence, the runner can get to wherever it could before.
proof fn is_still_inside<w, h>(
  journey: Journey<w, h>,
  before: Journey<w, h>,
  x: Int,
  y: Int,
  steps: Int,
) {
  spec floor = journey.floor

  require before == Journey { ..journey, floor: Floor { open: floor.open } }
  require every s in floor.wall { not is_fence(journey, floor.x + s.x, floor.y + s.y, s.side) }
  decreases steps

  claim if before.reaches(x, y, steps) { is_inside(journey, x, y) }

  if steps > 0 {
    prove every a: AnyInt {
      every b: AnyInt {
        every side: Side {
          if before.floor.is_open(a.n, b.n, side) { not is_fence(journey, a.n, b.n, side) }
        }
      }
    } by {
      fence_is_closed(journey, a.n, b.n, side)
    }

    is_still_inside(journey, before, x, y, steps - 1)
    is_still_inside(journey, before, x, y - 1, steps - 1)
    is_still_inside(journey, before, x - 1, y, steps - 1)
    is_still_inside(journey, before, x, y + 1, steps - 1)
    is_still_inside(journey, before, x + 1, y, steps - 1)
  }
}

// The posts of a group, or else just the one at (x, y).
spec data Patch<w, h> { group: Cells<w, h>?, x: Int, y: Int }

spec fn Patch.has(self, x: Int, y: Int) -> Bool {
  opaque
  if @group is some(group) { has_number(group, number<w>(x, y)) } else { x == @x and y == @y }
}

// Whether just one end of this side of (x, y) is in the patch.
spec fn Patch.is_left_by(self, x: Int, y: Int, side: Side) -> Bool {
  @has(x, y) != if side is :top { @has(x + 1, y) } else { @has(x, y + 1) }
}

// The last group that has the post is the largest.
spec fn patch_at<w, h>(groups: [Cells<w, h>], x: Int, y: Int) -> Patch<w, h> {
  at = groups.find_last_where(group => has_number(group, number<w>(x, y)))
  Patch { group: if at is some(i) { groups[i] } else { none }, x, y }
}

proof fn no_old_side_leaves<w, h>(
  groups: [Cells<w, h>],
  at_x: Int,
  at_y: Int,
  x: Int,
  y: Int,
  side: Side,
) {
  spec patch = patch_at(groups, at_x, at_y)

  require are_nested(groups), is_tied(groups, number<w>(x, y), side)

  claim not patch.is_left_by(x, y, side)

  near = number<w>(x, y)
  far = geometry.far_end<w>(near, side)
  if groups.find_last_where(group => has_number(group, number<w>(at_x, at_y))) is some(last) {
    prove every i in 0..groups.size {
      if has_number(groups[i], near) and has_number(groups[i], far) {
        has_number(groups[last], near) == has_number(groups[last], far)
      }
    }
  }
}

proof fn has_no_loose_end<w, h>(
  journey: Journey<w, h>,
  cells: Cells<w, h>,
  groups: [Cells<w, h>],
  fence: [Segment],
  s: Segment,
  end: Post,
) {
  spec floor = journey.floor

  require journey.is_on(cells), fits(cells, floor.wall, floor.x, floor.y)
  require are_nested(groups), has_closed_sides(groups, cells, Floor { open: floor.open })
  require every group in groups {
    not touches_twice(group, floor.wall, number<w>(floor.x, floor.y))
  }

  require every t in floor.wall {
    if is_fence(journey, floor.x + t.x, floor.y + t.y, t.side) { fence.has(t) }
  }

  require floor.wall.has(s), is_fence(journey, floor.x + s.x, floor.y + s.y, s.side), s.touches(end)

  claim any t in fence { t != s and t.touches(end) }

  patch = patch_at(groups, floor.x + end.x, floor.y + end.y)
  if every t in fence { t == s or not t.touches(end) } {
    prove every t in floor.wall {
      patch.is_left_by(floor.x + t.x, floor.y + t.y, t.side) == t.touches(end)
    } by {
      touches_only_there(groups, floor, t, end)
    }

    inside_is_a_cell(journey, cells)
    prove every x in 0..w + 1 {
      every y in 0..h + 1 {
        every side: Side {
          (is_fence(journey, x, y, side) and patch.is_left_by(x, y, side))
            == (x == floor.x + s.x and y == floor.y + s.y and side == s.side)
        }
      }
    } by {
      fence_is_closed(journey, x, y, side)
      if is_fence(journey, x, y, side) and not floor.is_under_wall(x, y, side) {
        prove geometry.is_beside_a_cell(cells, x, y, side)
          and not Floor { open: floor.open }.is_open(x, y, side)
        no_old_side_leaves(groups, floor.x + end.x, floor.y + end.y, x, y, side)
      }
    }

    never_leaves_once(journey, patch, floor.x + s.x, floor.y + s.y, s.side)
  }
}

proof fn touches_only_there<w, h>(
  groups: [Cells<w, h>],
  floor: Floor<w, h>,
  t: Segment,
  end: Post,
) {
  spec patch = patch_at(groups, floor.x + end.x, floor.y + end.y)

  require floor.wall.has(t), is_post(floor.wall, end)
  require every group in groups {
    not touches_twice(group, floor.wall, number<w>(floor.x, floor.y))
  }

  claim patch.is_left_by(floor.x + t.x, floor.y + t.y, t.side) == t.touches(end)

  near = Post { x: t.x, y: t.y }
  far = if t.side is :top { Post { x: t.x + 1, y: t.y } } else { Post { x: t.x, y: t.y + 1 } }
  prove is_post(floor.wall, near) and is_post(floor.wall, far)
  if patch.group is some(group) {
    anchor = number<w>(floor.x, floor.y)
    prove not touches_twice(group, floor.wall, anchor) and geometry.has_post(group, anchor, end)
  }
}

// Whether the fence leaves the patch along just one side, and the runner keeps to the board.
spec fn leaves_once<w, h>(
  journey: Journey<w, h>,
  patch: Patch<w, h>,
  at_x: Int,
  at_y: Int,
  at_side: Side,
) -> Bool {
  opaque
  0 <= at_x < w
    and 0 <= at_y < h
    and (every x: AnyInt {
      every y: AnyInt {
        if is_inside(journey, x.n, y.n) { 0 <= x.n < w and 0 <= y.n < h }
      }
    })
    and every x in 0..w + 1 {
      every y in 0..h + 1 {
        every side: Side {
          (is_fence(journey, x, y, side) and patch.is_left_by(x, y, side))
            == (x == at_x and y == at_y and side == at_side)
        }
      }
    }
}

// Of the first few left sides in a row, whether an odd number are fence and end in the patch, on
// the line of posts at `line`.
spec fn is_odd<w, h>(
  journey: Journey<w, h>,
  patch: Patch<w, h>,
  row: Int,
  line: Int,
  count: Int,
) -> Bool {
  opaque

  decreases count

  count > 0
    and is_odd(journey, patch, row, line, count - 1)
      != (is_fence(journey, count - 1, row, :left) and patch.has(count - 1, line))
}

proof fn never_leaves_once<w, h>(
  journey: Journey<w, h>,
  patch: Patch<w, h>,
  x: Int,
  y: Int,
  side: Side,
) {
  claim not leaves_once(journey, patch, x, y, side)

  if leaves_once(journey, patch, x, y, side) { down_the_board(journey, patch, x, y, side, h) }
}

proof fn down_the_board<w, h>(
  journey: Journey<w, h>,
  patch: Patch<w, h>,
  x: Int,
  y: Int,
  side: Side,
  row: Int,
) {
  require leaves_once(journey, patch, x, y, side), -1 <= row <= h
  decreases row + 1
  claim is_odd(journey, patch, row, row + 1, w + 1) == (y <= row)

  prove 0 <= x < w and 0 <= y and not is_fence(journey, w, row, :top) by {
    unfold leaves_once(journey, patch, x, y, side)
  }

  if row >= 0 {
    down_the_board(journey, patch, x, y, side, row - 1)
    along_a_row(journey, patch, x, y, side, row, w + 1)
  }
}

proof fn along_a_row<w, h>(
  journey: Journey<w, h>,
  patch: Patch<w, h>,
  x: Int,
  y: Int,
  side: Side,
  row: Int,
  count: Int,
) {
  require leaves_once(journey, patch, x, y, side), 0 <= row <= h, 0 <= count <= w + 1
  decreases count
  claim (is_odd(journey, patch, row, row + 1, count) != is_odd(journey, patch, row - 1, row, count))
    == ((y == row and x < count)
      != (is_fence(journey, count - 1, row, :top) and patch.has(count, row)))

  if count > 0 { along_a_row(journey, patch, x, y, side, row, count - 1) }
}
