// Lane 1 of a flood is upside down, so these read it the right way up.
part of route

spec fn even_seen<w, h>(bits: Bits<w, h, 2>, lane: Int) -> Ring {
  opaque
  if lane == 0 { bits.ring(0) } else { bits.ring(1).mirrored(-1 - above_right<w>()) }
}

spec fn odd_seen<w, h>(bits: Bits<w, h, 2>, lane: Int) -> Ring {
  opaque
  if lane == 0 { bits.ring(0) } else { bits.ring(1).mirrored(-1 - above_left<w>()) }
}

spec fn seen<w, h>(even: Bits<w, h, 2>, odd: Bits<w, h, 2>, lane: Int) -> Nodes {
  Nodes { even: even_seen(even, lane), odd: odd_seen(odd, lane) }
}

spec fn Flood.wave(self, lane: Int) -> Wave {
  Wave { cells: seen(@even, @odd, lane), stripes: seen(@even_stripes, @odd_stripes, lane) }
}

spec fn Walker.walk(self, lane: Int) -> Walk {
  Walk {
    taken: seen(@even_cells, @odd_cells, lane),
    choices: odd_seen(@choices, lane),
    stripes: seen(@even_stripes, @odd_stripes, lane),
  }
}

proof fn is_seen<w, h>(bits: Bits<w, h, 2>) {
  claim every lane in 0..2 { bits.has_any(lane) == even_seen(bits, lane).has_any() }
  claim every lane in 0..2 { bits.has_any(lane) == odd_seen(bits, lane).has_any() }

  prove every b: AnyInt {
    if bits.holds(0, b.n) { bits.ring(0).has(b.n) }
  }

  prove every b: AnyInt {
    if bits.holds(1, b.n) { even_seen(bits, 1).has(-1 - above_right<w>() - b.n) }
  }

  prove every b: AnyInt {
    if bits.holds(1, b.n) { odd_seen(bits, 1).has(-1 - above_left<w>() - b.n) }
  }
}

proof fn seen_within<w, h>(a: Bits<w, h, 2>, b: Bits<w, h, 2>) {
  claim every lane in 0..2 {
    every i: AnyInt {
      even_seen(a.within(b), lane).has(i.n)
        == (even_seen(a, lane).has(i.n) and even_seen(b, lane).has(i.n))
    }
  }

  claim every lane in 0..2 {
    every i: AnyInt {
      odd_seen(a.within(b), lane).has(i.n)
        == (odd_seen(a, lane).has(i.n) and odd_seen(b, lane).has(i.n))
    }
  }
}

proof fn seen_union<w, h>(a: Bits<w, h, 2>, b: Bits<w, h, 2>) {
  claim every lane in 0..2 {
    every i: AnyInt {
      even_seen(a.union(b), lane).has(i.n)
        == (even_seen(a, lane).has(i.n) or even_seen(b, lane).has(i.n))
    }
  }

  claim every lane in 0..2 {
    every i: AnyInt {
      odd_seen(a.union(b), lane).has(i.n)
        == (odd_seen(a, lane).has(i.n) or odd_seen(b, lane).has(i.n))
    }
  }
}

proof fn seen_toggled<w, h>(a: Bits<w, h, 2>, b: Bits<w, h, 2>) {
  claim every lane in 0..2 {
    every i: AnyInt {
      even_seen(a.toggled(b), lane).has(i.n)
        == (even_seen(a, lane).has(i.n) != even_seen(b, lane).has(i.n))
    }
  }

  claim every lane in 0..2 {
    every i: AnyInt {
      odd_seen(a.toggled(b), lane).has(i.n)
        == (odd_seen(a, lane).has(i.n) != odd_seen(b, lane).has(i.n))
    }
  }
}

spec fn shows_both_ways<w, h>(maze: Maze<w, h, 2>, graph: Graph) -> Bool {
  flipped = maze.graph(1)
  maze.graph(0).is_same(graph)
    and (every b: AnyInt { flipped.west.has(b.n) == graph.east.has(-1 - b.n) })
    and (every b: AnyInt { flipped.east.has(b.n) == graph.west.has(-1 - b.n) })
    and (every b: AnyInt { flipped.north.has(b.n) == graph.south.has(-1 - b.n) })
    and (every b: AnyInt { flipped.south.has(b.n) == graph.north.has(-1 - b.n) })
}

// A step on the board that's upside down is a step on the board itself.
proof fn steps_both_ways<w, h>(
  maze: Maze<w, h, 2>,
  graph: Graph,
  cells: Bits<w, h, 2>,
  lane: Int,
  bit: Int,
) {
  spec odd = if lane == 0 { bit } else { -1 - above_left<w>() - bit }
  spec even = if lane == 0 { bit } else { -1 - above_right<w>() - bit }

  require shows_both_ways(maze, graph), 0 <= lane < 2

  claim maze.graph(lane).is_beside_even(cells.ring(lane), odd)
    == graph.is_beside_even(even_seen(cells, lane), bit)
  claim maze.graph(lane).is_beside_odd(cells.ring(lane), even)
    == graph.is_beside_odd(odd_seen(cells, lane), bit)

  trips.even_neighbors(maze.graph(lane), cells.ring(lane), odd)
  trips.even_neighbors(graph, even_seen(cells, lane), bit)
  trips.odd_neighbors(maze.graph(lane), cells.ring(lane), even)
  trips.odd_neighbors(graph, odd_seen(cells, lane), bit)
}

pub proof fn spared<w, h>(
  walled: Edges<w, h>,
  open: Edges<w, h>,
  wall: Edges<w, h>,
  cells: Cells<w, h>,
) {
  require is_walled(walled, open, wall)
  claim graph_of(walled).is_within(graph_of(open))
  claim cuts(wall, cells) or graph_of(walled).spares(graph_of(open), nodes_of(cells))

  if not cuts(wall, cells) {
    unfold cuts(wall, cells)
    prove every e: AnyInt {
      every o: AnyInt {
        if graph_of(open).links(e.n, o.n) and cells.holds(0, e.n) and cells.holds(1, o.n) {
          graph_of(walled).links(e.n, o.n)
        }
      }
    }
  }
}

pub proof fn has_a_route<w, h>(routes: Routes<w, h>, open: Edges<w, h>, goals: TwoWays<w, h>) {
  require is_shortest(routes, open, goals)
  claim trip_of(open, routes.start, goals).takes(routes.length)
    and trip_of(open, routes.start, goals).has_route()
}

pub proof fn goals_repeat<w, h>(goals: TwoWays<w, h>, n: Int) {
  spec first = n.floor_mod(bits.number_count<w, h>())
  claim goals.nodes().has(node_at(n)) == goals.nodes().has(node_at(first))
}
