# Reviews

## 2027-01-09, at f1f728e: no bug found

### What was tried
All of it was from a new program that had added the package, in optimized builds.
- **Random games against an independent model,** on 27 sizes of board from 1 by 1 to 33 by 31 and
  256 by 2. Only two of those sizes are proved, and many sit at the edge of a bitboard's word. About
  half a million positions agreed in legal walls, delays, distances, keys, readings, `can_step` and
  every reason for a refusal. Each size ran with AVX-512, and all but 9 by 9 also ran without.
  The games mixed all four kinds of turn with undos. They had 0 to 13 runners, 0 to 6 shapes, holes,
  shapes that are closed, in pieces or as wide as the board, and numbers as far off the board as an
  Int goes. One set and one survey were reused across setups.
- **Keys,** for collisions that their sum might cause. No two sets of up to four pieces on a Quoridor
  board have the same key (456 million sets), nor do any two of up to two pieces at 64 by 64. This
  used a copy of the formula, which gave the package's keys in the games above.
- **Large input:** one corridor that winds through every cell, both played and set, a segment 2^56
  cells from the rest of its shape, and 297,000 turns that were then taken back.
- **A caller's habits:** placing walls inside a loop over `legal_walls()`, a `Position` as a map's
  key and written as JSON, and `stet release` of the importing program.
- **The benchmarks, the demo and README.md's example.** Times and memory are near README.md's.

### Known gaps, for the owner to decide
None is a bug, since README.md or NOTES.md names each one. Walls are written (shape, x, y).
1. **An offered wall and a good move can be refused together.** In Quoridor, place (0, 0, 7). Then
   (1, 2, 7) is offered, but `move_and_place` of runner 0 to (1, 8) with it fails with `traps(0)`.
   The ticket says that any such pair makes a turn, and SPEC.md rules out trapping a runner, so
   refusing looks right. But a search that trusts the ticket and has no `catch` will stop there.
2. **A wall that isn't offered can be accepted with a move.** Place (0, 4, 1) and (1, 4, 0). Then
   (1, 6, 0) isn't offered, but moving runner 1 to (6, 0) with it is accepted. So a search that picks
   from one look never sees some turns that its rival may make.
3. **A key says nothing about the setup.** After (0, 3, 1), a race with walls of length 2 and one
   with walls of length 3 have the same key. An opening book that's kept after a change of rules
   will give wrong answers without warning, and comparing the positions won't show it.
4. **Boards far above 64 by 64 get slow.** With that winding corridor, `legal_walls` takes 0.05 ms
   at 19 by 19, 60 ms at 64 by 64 and 5 s at 128 by 128. Playing its walls one by one takes 1 ms,
   2 s and about 2 minutes.
