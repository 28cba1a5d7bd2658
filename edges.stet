// Sets of the edges between neighboring cells, and how a flood crosses them.
//
// A post is a point where grid lines meet, and has the number of the cell whose top left corner it
// is. Each edge runs from an odd post to an even one, so it's known as one of an odd post's four
// arms:
//
//                north
//        odd cell  |  even cell
//     west ------ post ------ east
//       even cell  |  odd cell, whose number the post has
//                south
import ./bits { Bits, Cells, number_count, stride, wrapped }
import ./geometry
import ./rings { AnyInt }
import ./setup { Side }
import ./trips { Graph, even_neighbors, odd_neighbors }

// Each arm has a lane, in which an edge has its odd post's bit.
pub type Edges<w, h> = Bits<w, h, 4>

const west = 0
const east = 1
const north = 2
const south = 3

pub spec fn graph_of<w, h>(open: Edges<w, h>) -> Graph {
  Graph {
    rise: above_right<w>(),
    west: open.ring(west),
    east: open.ring(east),
    north: open.ring(north),
    south: open.ring(south),
  }
}

pub spec fn arm_of(number: Int, side: Side) -> Int {
  is_odd = number.floor_mod(2) == 1
  if side is :top {
    if is_odd { east } else { west }
  } else if is_odd {
    south
  } else {
    north
  }
}

pub spec fn bit_of<w>(number: Int, side: Side) -> Int {
  number.floor_div(2)
    + if side is :left and number.floor_mod(2) == 0 { above_right<w>() } else { 0 }
}

// The side and the cell that an arm and a bit stand for.
pub spec fn side_of(arm: Int) -> Side {
  if arm == west or arm == east { :top } else { :left }
}

pub spec fn owner<w>(arm: Int, bit: Int) -> Int {
  opaque

  claim if 0 <= arm < 4 {
    arm_of(result, side_of(arm)) == arm and bit_of<w>(result, side_of(arm)) == bit
  }

  if arm == north { 2 * (bit - above_right<w>()) } else { 2 * bit + Int(arm != west) }
}

// Whether the set has the edge along one side of a cell.
pub spec fn has_edge<w, h>(edges: Edges<w, h>, number: Int, side: Side) -> Bool {
  opaque
  edges.holds(arm_of(number, side), bit_of<w>(number, side))
}

// The lane and the bit of the edge along one side of a cell.
pub fn edge_at<w, h>(number: Int, side: Side) -> (Int, Int) {
  require w > 0, h > 0
  claim if number >= 0 {
    result.0 == arm_of(number, side) and result.1 == wrapped<w, h>(bit_of<w>(number, side))
  }

  (arm, post) = match (side, number % 2 == 1) {
    (:top, true) => (east, number)
    (:top, false) => (west, number + 1)
    (:left, true) => (south, number)
    (:left, false) => (north, number + stride<w>())
  }

  (arm, post % number_count<w, h>() / 2)
}

// The two cells below a post have its bit. The two above it have bits that are this much lower.
pub inline fn above_right<w>() -> Int { stride<w>() / 2 }
pub inline fn above_left<w>() -> Int { stride<w>() / 2 + 1 }

// Whether this edge has one of the cells on each side.
pub spec fn is_among<w, h>(cells: Cells<w, h>, arm: Int, bit: Int) -> Bool {
  even = if arm == east or arm == north { bit - above_right<w>() } else { bit }
  odd = if arm == west or arm == north { bit - above_left<w>() } else { bit }
  cells.holds(0, even) and cells.holds(1, odd)
}

// Whether any of the edges joins two of the cells.
pub spec fn cuts<w, h>(edges: Edges<w, h>, cells: Cells<w, h>) -> Bool {
  opaque
  any arm in 0..4 {
    any b: AnyInt { edges.holds(arm, b.n) and is_among(cells, arm, b.n) }
  }
}

// Whether `walled` is what's left open, once a wall is built on these edges.
pub spec fn is_walled<w, h>(walled: Edges<w, h>, open: Edges<w, h>, wall: Edges<w, h>) -> Bool {
  every arm in 0..4 {
    every b: AnyInt {
      walled.holds(arm, b.n) == (open.holds(arm, b.n) and not wall.holds(arm, b.n))
    }
  }
}

// The edges that join two of the cells. This includes some that lead off the board.
pub inline fn edges_among<w, h>(cells: Cells<w, h>) -> Edges<w, h> {
  claim every arm in 0..4 {
    every b: AnyInt { result.holds(arm, b.n) == is_among(cells, arm, b.n) }
  }

  even = Edges<w, h>.from_words((i, _) => cells.words[i][0])
  odd = Edges<w, h>.from_words((i, _) => cells.words[i][1])

  even.turned_each([0, above_right<w>(), above_right<w>(), 0])
    .within(odd.turned_each([above_left<w>(), 0, above_left<w>(), 0]))
}

// The posts at the ends of the edges.
pub inline fn posts_on<w, h>(edges: Edges<w, h>) -> Cells<w, h> {
  claim every n: AnyInt {
    every side: Side {
      if has_edge(edges, n.n, side) {
        geometry.has_number(result, n.n)
          and geometry.has_number(result, geometry.far_end<w>(n.n, side))
      }
    }
  }

  // An arm's far end is the even post to the west, the east, the north or the south.
  far_ends = edges.turned_each([0, 1, -above_right<w>(), above_left<w>()])
  ends = Edges<w, h>.from_words((i, lane) => if lane % 2 == 0 {
    far_ends.words[i][lane] | far_ends.words[i][lane ^ 1]
  } else {
    edges.words[i][lane] | edges.words[i][lane ^ 1]
  })

  posts = Cells<w, h>.from_words((i, lane) => ends.words[i][lane] | ends.words[i][lane + 2])
  prove every b: AnyInt {
    every arm in 0..4 {
      ends.holds(arm, b.n)
        == if arm % 2 == 0 {
          far_ends.holds(arm, b.n) or far_ends.holds(arm + 1, b.n)
        } else {
          edges.holds(arm, b.n) or edges.holds(arm - 1, b.n)
        }
    }
  }

  prove every b: AnyInt {
    every lane in 0..2 {
      posts.holds(lane, b.n) == (ends.holds(lane, b.n) or ends.holds(lane + 2, b.n))
    }
  }

  prove every arm in 0..4 {
    every b: AnyInt {
      if edges.holds(arm, b.n) {
        posts.holds(1, b.n) and posts.holds(0, b.n + reach_of<w>(arm))
      }
    }
  }

  posts
}

// How far an arm's even post is from its odd one, in bits.
spec fn reach_of<w>(arm: Int) -> Int {
  if arm == west {
    0
  } else if arm == east {
    1
  } else if arm == north {
    -above_right<w>()
  } else {
    above_left<w>()
  }
}

// The edges that are open to the flood in each lane.
pub type Maze<w, h, lanes> {
  west: Bits<w, h, lanes>,
  east: Bits<w, h, lanes>,
  north: Bits<w, h, lanes>,
  south: Bits<w, h, lanes>,
}

pub spec fn Maze.graph(self, lane: Int) -> Graph {
  require 0 <= lane < lanes

  Graph {
    rise: above_right<w>(),
    west: @west.ring(lane),
    east: @east.ring(lane),
    north: @north.ring(lane),
    south: @south.ring(lane),
  }
}

pub inline fn Maze.from_arms(arm_at: fn(Int) -> Bits<w, h, lanes>) -> Maze<w, h, lanes> {
  Maze { west: arm_at(west), east: arm_at(east), north: arm_at(north), south: arm_at(south) }
}

// The odd cells that are one step from these even ones.
pub inline fn Maze.from_even(self, even: Bits<w, h, lanes>) -> Bits<w, h, lanes> {
  claim every lane in 0..lanes {
    every odd: AnyInt {
      result.holds(lane, odd.n) == @graph(lane).is_beside_even(even.ring(lane), odd.n)
    }
  } by {
    even_neighbors(@graph(lane), even.ring(lane), odd.n)
  }

  above = even.turned(above_right<w>())
  to_above = even.within(@west).union(above.within(@north))
  even.within(@south).union(above.within(@east)).union(to_above.turned(-above_left<w>()))
}

// The even cells that are one step from these odd ones.
pub inline fn Maze.from_odd(self, odd: Bits<w, h, lanes>) -> Bits<w, h, lanes> {
  claim every lane in 0..lanes {
    every even: AnyInt {
      result.holds(lane, even.n) == @graph(lane).is_beside_odd(odd.ring(lane), even.n)
    }
  } by {
    odd_neighbors(@graph(lane), odd.ring(lane), even.n)
  }

  above = odd.turned(above_left<w>())
  to_above = odd.within(@east).union(above.within(@north))
  odd.within(@south).union(above.within(@west)).union(to_above.turned(-above_right<w>()))
}
