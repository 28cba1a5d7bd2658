# Notes

## Open questions about the spec
None.

## Rules that must always hold
1. No wall that is offered or accepted leaves a runner without a route to a goal.
2. Every wall that fits, crosses no other and leaves every runner a route is offered and accepted,
   and no other wall is.
3. A reported delay is exactly how much further that runner would have to go, ignoring other runners.
4. Taking back a wall, a move or a setting restores the position, its key, the legal walls, the
   distances and the delays.
5. A wall, a move or a position that is refused changes nothing.
6. Legal walls, distances, delays and the key depend only on the position, whatever walls, moves,
   settings and undos led to it.
7. A position is accepted exactly when each runner is on a cell and has a route, and its walls fit
   and neither overlap nor cross. Reading then gives those walls and cells.
8. Among races with the same board size and setup, the same position has the same key in every run,
   build and processor. Games keep keys in files, so no change may give a position another key.

## Other rules
- A wall fits if each of its segments lies between two cells, so none runs along the rim or a hole.
- Two walls cross when both run through or bend at one point, even two Ls corner to corner.
- A wall may end against any part of another, or pass between the ends of two others.
- A route takes one step at a time, up, down, left or right. Any one goal is enough, and the
  distance is to the nearest.
- A goal in a hole refuses the setup, even if the runner has other goals.
- Turns, jumps and supplies of walls are the game's.
- A runner on a goal has distance 0, and no wall delays or traps it.
- Runners may share a cell.
- A position is the walls that stand, each with its shape's number and place, and each runner's
  cell. Different walls on the same segments make different positions, and so do swapped runners.
- Different positions share a key no more often than random numbers would, even in its low bits.
- Setting a position is one turn, even if nothing differs. Routes are judged only in the finished
  position.
- A bad position is refused for the first of these that applies: the number of cells, the first
  runner that isn't on a cell, the first wall that doesn't fit or that overlaps or crosses an earlier
  one, and the first runner with no route.
- A search from a position that was set is about as fast as from one that was played, however many
  were set before.
