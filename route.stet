// Finds a shortest route by flooding a bitboard, a step at a time, from the goals to the runner.
import ./bits { Bits }
import ./edges { Edges }

pub data Route<w, h> { length: Int, edges: Edges<w, h> }

// One shortest route from the start to any goal, or none if they're all cut off.
pub fn find_route<w, h>(open: Edges<w, h>, start: Int, goals: Bits<w, h>) -> Route<w, h>? {
  target = Bits<w, h>.single(start)
  var reached = copy goals, length = 0
  var signs = Signs { vertical: Bits<w, h>.empty(), backward: Bits<w, h>.empty() }
  while not reached.meets(target) {
    from_above = reached.raised(w).within(open.top)
    from_below = reached.within(open.top).lowered(w)
    from_left = reached.raised(1).within(open.left)
    from_right = reached.within(open.left).lowered(1)
    vertical = from_above.union(from_below)
    fresh = vertical.union(from_left.union(from_right)).without(reached)
    if fresh.is_empty() { return none }

    // A cell that's reached from several sides points up or down if it can.
    backward = from_above.union(from_left.without(from_below))
    signs.vertical = signs.vertical.union(vertical.within(fresh))
    signs.backward = signs.backward.union(backward.within(fresh))
    reached = reached.union(fresh)
    length += 1
  }

  Route { length, edges: signs.follow(start, length) }
}

// Which way the nearest goal lies from each flooded cell. Backward is up or to the left.
data Signs<w, h> { vertical: Bits<w, h>, backward: Bits<w, h> }

// A route's turns are hard to predict, so this uses arithmetic in place of branches.
inline fn Signs.follow(self, start: Int, length: Int) -> Edges<w, h> {
  var crossed = [Bits<w, h>.empty(); 2], at = start
  for _ in 0..length {
    vertical = Int(@vertical.has(at))
    stride = 1 + (w - 1) * vertical
    next = at + stride - 2 * stride * Int(@backward.has(at))
    crossed[vertical].add(max(at, next))
    at = next
  }

  Edges { left: crossed[0], top: crossed[1] }
}
