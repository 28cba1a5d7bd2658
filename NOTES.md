# Notes

## Open questions about the spec
None.

## Rules that must always hold
1. No wall that is offered or accepted leaves a runner without a route to a goal.
2. Every wall that fits, crosses no other and leaves every runner a route is offered and accepted,
   and no other wall is.
3. A reported delay is exactly how much further that runner would have to go, ignoring other runners.
4. One undo takes back one turn and nothing more, whether it's a wall, a move, a move with a wall or
   a setting. That restores the position, its key, the legal walls, the distances and the delays.
5. A wall, a move or a position that is refused changes nothing. If a move with a wall is refused,
   neither half happens.
6. Legal walls, distances, delays and the key depend only on the position, whatever walls, moves,
   settings, undos and forgetting led to it.
7. A position is accepted exactly when each runner is on a cell and has a route, and its walls fit
   and neither overlap nor cross. Reading then gives those walls and cells.
8. Among races with the same board size and setup, the same position has the same key in every run,
   build and processor. Games keep keys in files, so no change may give a position another key.
9. An accepted move with a wall is one turn, which moves just that runner and builds just that wall.
10. Races with the same rules have the same `rules_key`, whatever has been played, in every run,
    build and processor. Games keep it in files, so no change may give any rules another.
11. Forgetting changes neither the position nor its key, legal walls, distances or delays, and one
    undo still takes back just one later turn. A race never forgets unless it's told to.

## Other rules
- A wall fits if each of its segments lies between two cells, so none runs along the rim or a hole.
- Two walls cross when both run through or bend at one point, even two Ls corner to corner.
- A wall may end against any part of another, or pass between the ends of two others.
- A route takes one step at a time, up, down, left or right. Any one goal is enough, and the
  distance is to the nearest.
- A goal in a hole refuses the setup, even if the runner has other goals.
- Turns, jumps and supplies of walls are the game's.
- A runner on a goal has distance 0, and no wall delays or traps it.
- Runners may share a cell.
- In a move with a wall, the move is judged first, and then the wall with the runner on its new
  cell, which may be the one that it was on. A refusal has the reason of the first half that's bad.
- A move with a wall, and its undo, cost no more than about a move, a wall and two undos.
- A position is the walls that stand, each with its shape's number and place, and each runner's
  cell. Different walls on the same segments make different positions, and so do swapped runners.
- Different positions share a key no more often than random numbers would, even in its low bits.
- A shape that fits nowhere, or that repeats another, is still part of the rules.
- Setting a position is one turn, even if nothing differs. Routes are judged only in the finished
  position.
- A bad position is refused for the first of these that applies: the number of cells, the first
  runner that isn't on a cell, the first wall that doesn't fit or that overlaps or crosses an earlier
  one, and the first runner with no route.
- A search from a position that was set is about as fast as from one that was played, however many
  were set before.
