# Notes

## Open questions about the spec
- **What does "crosses" mean for a wall that isn't straight?** A wall fills each grid point where
  two or more of its own segments meet, and two walls can't fill the same point. That is Quoridor's
  rule for straight walls. It also refuses two L shapes that meet corner to corner, which a game
  might want to allow.
- **Does a runner with several goals need all of them?** No. One reachable goal is a route, and the
  distance is to the nearest.
- **May a goal be in a hole?** No: the setup is refused, even if the runner has other goals. So a
  game that has a hole in a goal row has to leave that cell out. The package could ignore such a goal
  instead, but then a mistyped one would go unnoticed.
- **How do runners move?** The spec only says that they have routes. A route takes one step at a
  time, up, down, left or right. Turns, jumps and each player's supply of walls are left to the game.

## Rules that must always hold
1. No wall that is offered or accepted leaves a runner without a route to a goal.
2. Every wall that fits, crosses no other and leaves every runner a route is offered and accepted,
   and no other wall is.
3. A reported delay is exactly how much further that runner would have to go, ignoring other runners.
4. Taking back a wall or a move restores the legal walls, the distances and the delays.
5. A wall or a move that is refused changes nothing.

## Other rules
- A wall fits if each of its segments lies between two cells, so none runs along the rim or a hole.
- A wall may end against any part of another, or pass between the ends of two others.
- A runner on a goal has distance 0, and no wall delays or traps it.
- Runners may share a cell.
