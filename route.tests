import ./edges { edges_among }
import ./mazes { cell, edges_of }

test "a route follows a spiral in all four directions, and leaves out the dead end" {
  spiral = edges_of<3, 3>([(2, 1), (2, 2), (0, 2)], [(1, 0), (2, 0), (2, 2), (1, 2)])
  open = spiral.union(edges_of<3, 3>([], [(1, 1)]))
  (from, to) = each((0, 1), (1, 0))
  route = find_route(open, cell<3, 3>(0, from), cell<3, 3>(0, to)) else panic("it has a route")
  expect route.length == 7 and edges_among(route.cells).within(open) == spiral
}

test "a route doesn't wrap from one row to the next" {
  open = edges_of<3, 3>([], [(1, 0), (2, 0), (1, 1), (2, 1)])
  expect find_route(open, cell<3, 3>(2, 0), cell<3, 3>(0, 1)) is none
  expect find_route(open, cell<3, 3>(0, 1), cell<3, 3>(2, 0)) is none
}
