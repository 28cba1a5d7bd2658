// Lemmas that go between a wall's segments, its place on the grid and its bitboards.
part of geometry

pub proof fn place_of<w, h>(x: Int, y: Int) {
  require 0 <= x < w, 0 <= y < h
  claim 0 <= number<w>(x, y) < number_count<w, h>()
  claim x_of<w, h>(number<w>(x, y)) == x and y_of<w, h>(number<w>(x, y)) == y
}

pub proof fn is_the_number_of<w, h>(n: Int, x: Int, y: Int) {
  require 0 <= x < w, 0 <= y < h
  claim is_same_number<w, h>(n, number<w>(x, y)) == (x_of<w, h>(n) == x and y_of<w, h>(n) == y)
}

pub proof fn moved<w, h>(from: Int, to: Int, dx: Int, dy: Int) {
  spec x = x_of<w, h>(from) + dx
  spec y = y_of<w, h>(from) + dy

  require to == from + number<w>(dx, dy)

  claim if 0 <= x < w and 0 <= y < h { x_of<w, h>(to) == x and y_of<w, h>(to) == y }

  if 0 <= x < w and 0 <= y < h { is_the_number_of<w, h>(to, x, y) }
}

pub spec fn overlap<w, h, lanes>(a: Bits<w, h, lanes>, b: Bits<w, h, lanes>) -> Bool {
  opaque
  any lane in 0..lanes {
    any i: AnyInt { a.holds(lane, i.n) and b.holds(lane, i.n) }
  }
}

// A wall's edges meet a set exactly if one of its segments lies on that set.
pub proof fn edges_meet<w, h>(
  wall: Edges<w, h>,
  segments: [Segment],
  anchor: Int,
  edges: Edges<w, h>,
) {
  require are_edges_of(wall, segments, anchor)
  claim overlap(wall, edges) == covers(edges, segments, anchor)

  prove every arm in 0..4 {
    every b: AnyInt {
      if wall.holds(arm, b.n) and edges.holds(arm, b.n) { covers(edges, segments, anchor) }
    }
  } by {
    n = owner<w>(arm, b.n)
    side = side_of(arm)
    prove has_edge(wall, n, side) and has_edge(edges, n, side)
  }
}

pub proof fn joints_meet<w, h>(
  joints: Cells<w, h>,
  segments: [Segment],
  anchor: Int,
  posts: Cells<w, h>,
) {
  require are_joints_of(joints, segments, anchor)
  claim overlap(joints, posts) == fills(posts, segments, anchor)

  prove every lane in 0..2 {
    every b: AnyInt {
      if joints.holds(lane, b.n) and posts.holds(lane, b.n) { fills(posts, segments, anchor) }
    }
  } by {
    n = 2 * b.n + lane
    prove has_number(joints, n) and has_number(posts, n)
  }
}

// A wall that fits has nothing that wraps around the ring.
pub proof fn edges_on_the_grid<w, h>(
  wall: Edges<w, h>,
  cells: Cells<w, h>,
  segments: [Segment],
  x: Int,
  y: Int,
  n: Int,
  side: Side,
) {
  require fits(cells, segments, x, y), are_edges_of(wall, segments, number<w>(x, y))
  claim has_edge(wall, n, side) == any s in segments {
    x + s.x == x_of<w, h>(n) and y + s.y == y_of<w, h>(n) and s.side == side
  }

  unfold are_edges_of(wall, segments, number<w>(x, y))
  prove every s in segments {
    is_same_number<w, h>(n, number<w>(x, y) + number<w>(s.x, s.y))
      == (x + s.x == x_of<w, h>(n) and y + s.y == y_of<w, h>(n))
  }
}

pub proof fn joints_are_inside<w, h>(cells: Cells<w, h>, shape: Shape, x: Int, y: Int, p: Post) {
  require fits(cells, shape.segments, x, y), is_joint(shape.segments, p)
  claim 0 < x + p.x < w and 0 < y + p.y < h

  setup.joint_has_two(shape.segments, p)
}

pub proof fn joints_on_the_grid<w, h>(
  joints: Cells<w, h>,
  cells: Cells<w, h>,
  shape: Shape,
  x: Int,
  y: Int,
  at_x: Int,
  at_y: Int,
) {
  require fits(cells, shape.segments, x, y), are_joints_of(joints, shape.segments, number<w>(x, y))
  require 0 <= at_x < w, 0 <= at_y < h
  claim has_number(joints, number<w>(at_x, at_y)) == any p: Post {
    is_joint(shape.segments, p) and x + p.x == at_x and y + p.y == at_y
  }

  prove every p: Post {
    if is_joint(shape.segments, p) {
      is_same_number<w, h>(number<w>(at_x, at_y), number<w>(x, y) + number<w>(p.x, p.y))
        == (x + p.x == at_x and y + p.y == at_y)
    }
  } by {
    joints_are_inside(cells, shape, x, y, p)
  }
}
