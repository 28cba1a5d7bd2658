// What a route and a distance are, in the words that the claims use. None of this is compiled, and
// its lemmas hold for every size of board.
part proofs/trips

import ./rings { AnyInt, Ring }

// A cell, by its color and its bit (bits.stet).
pub spec data Node { is_odd: Bool, bit: Int }

pub spec fn even_node(bit: Int) -> Node { Node { is_odd: false, bit } }
pub spec fn odd_node(bit: Int) -> Node { Node { is_odd: true, bit } }

pub spec fn node_at(number: Int) -> Node {
  Node { is_odd: number.floor_mod(2) == 1, bit: number.floor_div(2) }
}

pub spec data Nodes { even: Ring, odd: Ring }

pub spec fn Nodes.has(self, node: Node) -> Bool {
  if node.is_odd { @odd.has(node.bit) } else { @even.has(node.bit) }
}

pub spec fn are_same(a: Nodes, b: Nodes) -> Bool {
  (every i: AnyInt { a.even.has(i.n) == b.even.has(i.n) })
    and (every i: AnyInt { a.odd.has(i.n) == b.odd.has(i.n) })
}

// The open edges, by their arms (edges.stet). `rise` is half of the stride, rounded down.
pub spec data Graph { rise: Int, west: Ring, east: Ring, north: Ring, south: Ring }

// Whether an open edge is between the even cell and the odd one that have these bits.
pub spec fn Graph.links(self, even: Int, odd: Int) -> Bool {
  opaque
  (even == odd and @south.has(odd))
    or (even == odd - @rise and @east.has(odd))
    or (even == odd + @rise + 1 and @west.has(even))
    or (even == odd + 1 and @north.has(even + @rise))
}

pub spec fn Graph.joins(self, a: Node, b: Node) -> Bool {
  a.is_odd != b.is_odd and if a.is_odd { @links(b.bit, a.bit) } else { @links(a.bit, b.bit) }
}

pub spec fn Graph.is_same(self, other: Graph) -> Bool {
  @rise == other.rise
    and (every b: AnyInt { @west.has(b.n) == other.west.has(b.n) })
    and (every b: AnyInt { @east.has(b.n) == other.east.has(b.n) })
    and (every b: AnyInt { @north.has(b.n) == other.north.has(b.n) })
    and (every b: AnyInt { @south.has(b.n) == other.south.has(b.n) })
}

// Whether an odd cell is one step from any of these even ones, and the other way around.
pub spec fn Graph.is_beside_even(self, cells: Ring, odd: Int) -> Bool {
  opaque
  any even: AnyInt { @links(even.n, odd) and cells.has(even.n) }
}

pub spec fn Graph.is_beside_odd(self, cells: Ring, even: Int) -> Bool {
  opaque
  any odd: AnyInt { @links(even, odd.n) and cells.has(odd.n) }
}

// The four cells that an edge could join to this one.
spec fn Graph.around(self, node: Node) -> [Node] {
  opaque

  claim every other: Node {
    if @joins(other, node) { result.has(other) }
  }

  if node.is_odd {
    [
      even_node(node.bit),
      even_node(node.bit - @rise),
      even_node(node.bit + @rise + 1),
      even_node(node.bit + 1),
    ]
  } else {
    [
      odd_node(node.bit),
      odd_node(node.bit + @rise),
      odd_node(node.bit - @rise - 1),
      odd_node(node.bit - 1),
    ]
  }
}

// One runner's problem. The board repeats after `period` bits, as its rings do.
pub spec data Trip { graph: Graph, period: Int, start: Node, goals: Nodes }

pub spec fn Trip.is_start(self, node: Node) -> Bool {
  @period > 0 and node.is_odd == @start.is_odd and node.bit.floor_mod(@period) == @start.bit
}

// Whether the runner can get to the cell in this many steps, or fewer.
pub spec fn Trip.reaches(self, node: Node, steps: Int) -> Bool {
  opaque

  decreases steps

  if steps <= 0 { return steps == 0 and @is_start(node) }
  @reaches(node, steps - 1)
    or any last in @graph.around(node) { @graph.joins(last, node) and @reaches(last, steps - 1) }
}

pub spec fn Trip.arrives(self, steps: Int) -> Bool {
  opaque
  any goal: Node { @goals.has(goal) and @reaches(goal, steps) }
}

pub spec fn Trip.has_route(self) -> Bool {
  opaque
  any steps: AnyInt { @arrives(steps.n) }
}

// Whether this is the length of a shortest route.
pub spec fn Trip.takes(self, steps: Int) -> Bool { @arrives(steps) and not @arrives(steps - 1) }

// Whether a route of this length keeps to the cells.
pub spec fn Trip.runs_through(self, cells: Nodes, steps: Int) -> Bool {
  opaque
  any first: Node { @is_start(first) and @leads(cells, first, steps) }
}

pub spec fn Trip.leads(self, cells: Nodes, node: Node, steps: Int) -> Bool {
  opaque

  decreases steps

  if not cells.has(node) { return false }
  if steps <= 0 { return steps == 0 and @goals.has(node) }
  any next in @graph.around(node) { @graph.joins(node, next) and @leads(cells, next, steps - 1) }
}
