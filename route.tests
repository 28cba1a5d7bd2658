import ./bits { stride }
import ./mazes { cell, edges_of }

fn routes_on_3_by_3(open: Edges<3, 3>, from: (Int, Int), to: (Int, Int)) -> Routes<3, 3>? {
  find_routes(open, u32(from.0 + 3 * from.1), TwoWays<3, 3>.of(cell<3, 3>(to.0, to.1)))
}

test "a route follows a spiral in all four directions, and leaves out the dead end" {
  spiral = edges_of<3, 3>([(2, 1), (2, 2), (0, 2)], [(1, 0), (2, 0), (2, 2), (1, 2)])
  open = spiral.union(edges_of<3, 3>([], [(1, 1)]))
  (from, to) = each(((0, 0), (0, 1)), ((0, 1), (0, 0)))
  routes = routes_on_3_by_3(open, from, to) else panic("it has a route")
  expect routes.length == 7
    and edges_among(each(routes.first, routes.second)).within(open) == spiral
}

test "a route doesn't wrap from one row to the next" {
  open = edges_of<3, 3>([], [(1, 0), (2, 0), (1, 1), (2, 1)])
  expect routes_on_3_by_3(open, (2, 0), (0, 1)) is none
  expect routes_on_3_by_3(open, (0, 1), (2, 0)) is none
}

test "the two routes across an open board keep to opposite sides" {
  upper = edges_of<3, 3>([(2, 1), (2, 2)], [(1, 0), (2, 0)])
  lower = edges_of<3, 3>([(0, 1), (0, 2)], [(1, 2), (2, 2)])
  open = upper.union(lower).union(edges_of<3, 3>([(1, 1), (1, 2)], [(1, 1), (2, 1)]))
  routes = routes_on_3_by_3(open, (0, 0), (2, 2)) else panic("it has a route")
  expect [routes.first, routes.second].map(cells => edges_among(cells).within(open))
    == [upper, lower]
}

fn expect_turned<w, h>() {
  for number in 0..stride<w>() * h {
    expect upside_down(upside_down(only<w, h>(number))) == only<w, h>(number)
  }
}

test "turning the board twice puts every cell back" {
  expect_turned<11, 11>()
  expect_turned<131, 2>()
}
