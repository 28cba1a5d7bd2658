// What a route and a distance are, on the grid that a player sees. The public claims use these
// words, and none of this is compiled.
part proofs/journeys

import ./bits { Cells, number_count, stride, wraps_around }
import ./edges { Edges, graph_of, has_edge }
import ./geometry { is_cell, is_passage, number, x_of, y_of }
import ./rings { AnyInt }
import ./route { TwoWays, trip_of }
import ./setup { Segment, Side }
import ./trips { Node, Trip, node_at }

// A board's open edges, apart from those under a wall that's being tried at (x, y).
pub spec data Floor<w, h> { open: Edges<w, h>, wall: [Segment] = [], x: Int = 0, y: Int = 0 }

pub spec fn Floor.is_under_wall(self, x: Int, y: Int, side: Side) -> Bool {
  any s in @wall { @x + s.x == x and @y + s.y == y and s.side == side }
}

// Whether a runner can cross this side of the cell (x, y).
pub spec fn Floor.is_open(self, x: Int, y: Int, side: Side) -> Bool {
  opaque

  claim if result { 0 <= x < w and 0 <= y < h }

  0 <= x < w
    and 0 <= y < h
    and has_edge(@open, number<w>(x, y), side)
    and not @is_under_wall(x, y, side)
}

// A runner at (x, y), with its goals.
pub spec data Journey<w, h> { floor: Floor<w, h>, x: Int, y: Int, goals: TwoWays<w, h> }

// Whether the runner can get to (x, y) in this many steps, or fewer.
pub spec fn Journey.reaches(self, x: Int, y: Int, steps: Int) -> Bool {
  opaque

  decreases steps

  if steps <= 0 { return steps == 0 and x == @x and y == @y }
  @reaches(x, y, steps - 1)
    or (@floor.is_open(x, y, :top) and @reaches(x, y - 1, steps - 1))
    or (@floor.is_open(x, y, :left) and @reaches(x - 1, y, steps - 1))
    or (@floor.is_open(x, y + 1, :top) and @reaches(x, y + 1, steps - 1))
    or (@floor.is_open(x + 1, y, :left) and @reaches(x + 1, y, steps - 1))
}

pub spec fn Journey.is_goal(self, x: Int, y: Int) -> Bool {
  opaque

  claim if result { 0 <= x < w and 0 <= y < h }

  0 <= x < w and 0 <= y < h and @goals.nodes().has(node_at(number<w>(x, y)))
}

pub spec fn Journey.arrives(self, steps: Int) -> Bool {
  opaque
  any x in 0..w {
    any y in 0..h { @is_goal(x, y) and @reaches(x, y, steps) }
  }
}

pub spec fn Journey.has_route(self) -> Bool {
  opaque
  any steps: AnyInt { @arrives(steps.n) }
}

// Whether this is the distance to the nearest goal.
pub spec fn Journey.takes(self, steps: Int) -> Bool { @arrives(steps) and not @arrives(steps - 1) }
