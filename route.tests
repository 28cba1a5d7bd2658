import ./setup { Segment }

fn edges_of(tops: [(Size, Size)], lefts: [(Size, Size)]) -> Edges<3, 3> {
  var edges = Edges<3, 3>.empty()
  for (x, y) in tops { edges.add(Segment { side: :top, x, y }) }
  for (x, y) in lefts { edges.add(Segment { side: :left, x, y }) }
  edges
}

test "a route follows a spiral in all four directions, and leaves out the dead end" {
  spiral = edges_of([(2, 1), (2, 2), (0, 2)], [(1, 0), (2, 0), (2, 2), (1, 2)])
  open = spiral.union(edges_of([], [(1, 1)]))
  expect find_route(open, 0, Bits<3, 3>.single(3)) == Route { length: 7, edges: spiral }
  expect find_route(open, 3, Bits<3, 3>.single(0)) == Route { length: 7, edges: spiral }
}

test "a route doesn't wrap from one row to the next" {
  open = edges_of([], [(1, 0), (2, 0), (1, 1), (2, 1)])
  expect find_route(open, 2, Bits<3, 3>.single(3)) is none
  expect find_route(open, 3, Bits<3, 3>.single(2)) is none
}
