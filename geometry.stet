// Where cells and walls are, in the words that the claims use. None of this is compiled.
part proofs/geometry

import ./bits { Bits, Cells, number_count, stride, wrapped, wraps_around }
import ./edges { Edges, arm_of, bit_of, has_edge, owner, side_of }
import ./rings { AnyInt }
import ./setup { Post, Segment, Shape, Side, is_joint, is_post }

pub spec fn number<w>(x: Int, y: Int) -> Int { stride<w>() * y + x }

// Numbers go around a ring, as bits do.
pub spec fn is_same_number<w, h>(a: Int, b: Int) -> Bool {
  (a - b).floor_mod(number_count<w, h>()) == 0
}

pub spec fn x_of<w, h>(n: Int) -> Int { n.floor_mod(number_count<w, h>()) % stride<w>() }
pub spec fn y_of<w, h>(n: Int) -> Int { n.floor_mod(number_count<w, h>()) / stride<w>() }

pub spec fn has_number<w, h, lanes>(cells: Bits<w, h, lanes>, n: Int) -> Bool {
  opaque
  cells.holds(n.floor_mod(2), n.floor_div(2))
}

pub spec fn is_cell<w, h>(cells: Cells<w, h>, x: Int, y: Int) -> Bool {
  opaque

  claim if result { 0 <= x < w and 0 <= y < h }

  0 <= x < w and 0 <= y < h and has_number(cells, number<w>(x, y))
}

// Whether there's a cell on both sides of this side of (x, y).
pub spec fn is_passage<w, h>(cells: Cells<w, h>, x: Int, y: Int, side: Side) -> Bool {
  is_cell(cells, x, y)
    and if side is :top { is_cell(cells, x, y - 1) } else { is_cell(cells, x - 1, y) }
}

pub spec fn are_passages<w, h>(edges: Edges<w, h>, cells: Cells<w, h>) -> Bool {
  opaque
  every n: AnyInt {
    every side: Side {
      has_edge(edges, n.n, side) == is_passage(cells, x_of<w, h>(n.n), y_of<w, h>(n.n), side)
    }
  }
}

// Whether each of a wall's segments lies between two cells.
pub spec fn fits<w, h>(cells: Cells<w, h>, segments: [Segment], x: Int, y: Int) -> Bool {
  opaque
  0 <= x < w and 0 <= y < h and every s in segments { is_passage(cells, x + s.x, y + s.y, s.side) }
}

pub spec fn fits_at<w, h>(cells: Cells<w, h>, segments: [Segment], anchor: Int) -> Bool {
  fits(cells, segments, x_of<w, h>(anchor), y_of<w, h>(anchor))
}

// Whether these are the edges that the segments lie on, once they're moved to the anchor.
pub spec fn are_edges_of<w, h>(edges: Edges<w, h>, segments: [Segment], anchor: Int) -> Bool {
  opaque
  every n: AnyInt {
    every side: Side {
      has_edge(edges, n.n, side) == any s in segments {
        s.side == side and is_same_number<w, h>(n.n, anchor + number<w>(s.x, s.y))
      }
    }
  }
}

// Whether these are the posts where they meet.
pub spec fn are_joints_of<w, h>(joints: Cells<w, h>, segments: [Segment], anchor: Int) -> Bool {
  opaque
  every n: AnyInt {
    has_number(joints, n.n) == any p: Post {
      is_joint(segments, p) and is_same_number<w, h>(n.n, anchor + number<w>(p.x, p.y))
    }
  }
}

// Whether any of a wall's segments lies on one of the edges.
pub spec fn covers<w, h>(edges: Edges<w, h>, segments: [Segment], anchor: Int) -> Bool {
  opaque
  any s in segments { has_edge(edges, anchor + number<w>(s.x, s.y), s.side) }
}

pub spec fn has_post<w, h>(posts: Cells<w, h>, anchor: Int, post: Post) -> Bool {
  has_number(posts, anchor + number<w>(post.x, post.y))
}

// Whether a wall runs through one of the posts, or bends at one.
pub spec fn fills<w, h>(posts: Cells<w, h>, segments: [Segment], anchor: Int) -> Bool {
  opaque
  any p: Post { is_joint(segments, p) and has_post(posts, anchor, p) }
}

// Whether two different posts of a wall are among these.
pub spec fn touches_twice<w, h>(posts: Cells<w, h>, segments: [Segment], anchor: Int) -> Bool {
  opaque
  any p: Post {
    any q: Post {
      p != q
        and is_post(segments, p)
        and is_post(segments, q)
        and has_post(posts, anchor, p)
        and has_post(posts, anchor, q)
    }
  }
}

// Whether there's a cell on either side of this side of (x, y).
pub spec fn is_beside_a_cell<w, h>(cells: Cells<w, h>, x: Int, y: Int, side: Side) -> Bool {
  is_cell(cells, x, y)
    or if side is :top { is_cell(cells, x, y - 1) } else { is_cell(cells, x - 1, y) }
}

// A side of a cell begins at the post that has the cell's number, and ends at this one.
pub spec fn far_end<w>(n: Int, side: Side) -> Int {
  n + if side is :top { 1 } else { stride<w>() }
}

// Whether one of the sets of posts has both ends of a side.
pub spec fn is_tied<w, h>(sets: [Cells<w, h>], n: Int, side: Side) -> Bool {
  opaque
  any set in sets { has_number(set, n) and has_number(set, far_end<w>(n, side)) }
}

pub spec fn share_a_post<w, h>(a: Cells<w, h>, b: Cells<w, h>) -> Bool {
  any n: AnyInt { has_number(a, n.n) and has_number(b, n.n) }
}

pub spec fn is_subset<w, h>(a: Cells<w, h>, b: Cells<w, h>) -> Bool {
  every n: AnyInt {
    if has_number(a, n.n) { has_number(b, n.n) }
  }
}

// Whether a set that shares a post with an earlier one has all of that one.
pub spec fn are_nested<w, h>(sets: [Cells<w, h>]) -> Bool {
  opaque
  every j in 0..sets.size {
    every i in 0..j {
      if share_a_post(sets[i], sets[j]) { is_subset(sets[i], sets[j]) }
    }
  }
}
