# Reviews

## 2027-01-09, at f1f728e: no bug found

### What was tried
All of it was from a new program that had added the package, in optimized builds.
- **Random games against an independent model,** on 27 sizes of board from 1 by 1 to 33 by 31 and
  256 by 2. Only two of those sizes are proved, and many sit at the edge of a bitboard's word. About
  half a million positions agreed in legal walls, delays, distances, keys, readings, `can_step` and
  every reason for a refusal. Each size ran with AVX-512, and all but 9 by 9 also ran without.
  The games mixed all four kinds of turn with undos. They had 0 to 13 runners, 0 to 6 shapes, holes,
  shapes that are closed, in pieces or as wide as the board, and numbers as far off the board as an
  Int goes. One set and one survey were reused across setups.
- **Keys,** for collisions that their sum might cause. No two sets of up to four pieces on a Quoridor
  board have the same key (456 million sets), nor do any two of up to two pieces at 64 by 64. This
  used a copy of the formula, which gave the package's keys in the games above.
- **Large input:** one corridor that winds through every cell, both played and set, a segment 2^56
  cells from the rest of its shape, and 297,000 turns that were then taken back.
- **A caller's habits:** placing walls inside a loop over `legal_walls()`, a `Position` as a map's
  key and written as JSON, and `stet release` of the importing program.
- **The benchmarks, the demo and README.md's example.** Times and memory are near README.md's.

### Known gaps, for the owner to decide
None is a bug, since README.md or NOTES.md names each one. Walls are written (shape, x, y).
1. **An offered wall and a good move can be refused together.** In Quoridor, place (0, 0, 7). Then
   (1, 2, 7) is offered, but `move_and_place` of runner 0 to (1, 8) with it fails with `traps(0)`.
   The ticket says that any such pair makes a turn, and SPEC.md rules out trapping a runner, so
   refusing looks right. But a search that trusts the ticket and has no `catch` will stop there.
2. **A wall that isn't offered can be accepted with a move.** Place (0, 4, 1) and (1, 4, 0). Then
   (1, 6, 0) isn't offered, but moving runner 1 to (6, 0) with it is accepted. So a search that picks
   from one look never sees some turns that its rival may make.
3. **A key says nothing about the setup.** After (0, 3, 1), a race with walls of length 2 and one
   with walls of length 3 have the same key. An opening book that's kept after a change of rules
   will give wrong answers without warning, and comparing the positions won't show it.
4. **Boards far above 64 by 64 get slow.** With that winding corridor, `legal_walls` takes 0.05 ms
   at 19 by 19, 60 ms at 64 by 64 and 5 s at 128 by 128. Playing its walls one by one takes 1 ms,
   2 s and about 2 minutes.

## 2027-01-09, at 775a5ad: no bug found
This second review looked where the one above didn't. Its four gaps still stand.

### What was tried
The calls were from a new program that had added the package.
- **Deep mazes against an independent model,** for the long delays and many traps that random games
  seldom have. 21,000 positions agreed in distances, delays, `legal` and `delaying`, on six unproved
  sizes up to 40 by 40. So did one loop through every cell, which gives the longest delay that a
  board allows, on either side of 128 cells (where delays outgrow their marks) and up to 1,598 steps.
- **Other builds.** A development build, JavaScript and Wasm each agreed with the model in 361
  positions, and gave the same keys. A Python library that wraps the package gave the same answers
  from four threads with 128 KB stacks, even at 64 by 64. A build for ARM Linux compiled, but wasn't
  run. Mac and Windows weren't tried.
- **Copies of one race on several threads.** They counted the same 224,038,560 sequences of four
  Quoridor walls as one thread did.
- **The demo's rules and player,** in 30,654 positions from 600 games, 2,582 of them with the pawns
  side by side. Its steps and jumps were the rule book's. At depths 1 to 5, its move always scored as
  well as the best of a plain minimax over the same choices.
- **Times, changing one thing at a time:** 2 to 4,096 runners, 2 to 512 shapes, walls 1 to 63 long,
  961 holes and up to 1,600 standing walls. Nothing jumped, and a position that was set was about as
  fast as one that was played.
- **The low 1 to 24 bits of 1.3 million neighboring positions' keys.** They spread evenly.
- **Proving a new size, as README.md says to.** In a copy, `stet prove --thorough` passed with 5 by 5,
  10 by 10, 12 by 12, 14 by 11 and 15 by 15 in proved.stet, and needed no new steps.
- **Odd setups:** a runner with no goals, a board that's all holes, holes that meet only at their
  corners, and two faults at once.

### More known gaps, for the owner to decide
Neither is a bug, since README.md names each one.

5. **Two legal Quoridor positions with one key can be found in half a minute.** Play either list
   from a new race, and the key is 0xded98c812479d548. Each player has built six walls and the same
   one is to move, but the distances are 8 and 8 after the first, and 11 and 11 after the second.
   So a shared book or a cache that takes positions from strangers, and goes by the key alone, can
   be made to give a wrong answer. A game's own search is very unlikely to meet such a pair.
   - (1, 4, 3), (0, 2, 4), (0, 1, 1), (1, 5, 3), (0, 6, 4), (0, 5, 1), (1, 2, 5), (1, 1, 4),
     (0, 2, 6), (1, 7, 7), (1, 5, 5), (0, 7, 8)
   - (1, 4, 2), (1, 3, 0), (0, 1, 4), (0, 5, 4), (0, 6, 2), (0, 4, 2), (1, 1, 7), (0, 2, 7),
     (0, 0, 6), (1, 8, 4), (0, 4, 8), (0, 5, 7)
6. **A race that's set again and again keeps growing.** Every setting is kept for `undo`, and no
   call forgets them. Setting 5 million Quoridor positions of ten walls on one race, as a pass over
   a file of games might, took 2.9 GB. A caller has to undo each setting, or work on a fresh copy.
