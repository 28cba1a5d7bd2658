# walls

A Stet package for race games such as Quoridor, where a wall may be placed only if every runner
keeps a route to its goal. It finds all legal walls at once, says exactly how much each would delay
every runner, and has cheap make and unmake for a computer player's search.

Add it to a program with `stet add DIR games/walls`, where DIR is this folder.

```stet
import games/walls { Cell, Position, Race, Runner, Setup, Shape, Wall }

fn row(y: Int) -> List<Cell> { List.filled_by(9, x => Cell { x, y }) }

fn main() {
  var race = Race<9, 9>.new(Setup {
    shapes: [Shape.horizontal(2), Shape.vertical(2)],
    runners: [
      Runner { start: Cell { x: 4, y: 8 }, goals: row(0) },
      Runner { start: Cell { x: 4, y: 0 }, goals: row(8) },
    ],
  })

  survey = race.survey()
  Console.print("{survey.legal.count()} walls are legal")  // 128
  for wall in survey.delaying.walls() {
    if survey.delay(wall, 1) is some(steps) { Console.print("{wall} delays runner 1 by {steps}") }
  }

  race.place(Wall { shape: 0, x: 3, y: 1 })
  Console.print("{race.distance(1)} steps to go")  // 9
  race.undo()
  Console.print("{race.distance(1)} steps to go")  // 8

  // Move a runner and build a wall, as one turn.
  race.move_and_place(0, Cell { x: 4, y: 6 }, Wall { shape: 0, x: 4, y: 6 })
  Console.print("{race.distance(0)} steps to go after {race.turn_count()} turn")  // 7 after 1
  race.undo()

  // Set a position, read it, and shift its first wall.
  race.set_position(Position {
    walls: [Wall { shape: 1, x: 2, y: 3 }, Wall { shape: 0, x: 3, y: 1 }],
    cells: [Cell { x: 4, y: 7 }, Cell { x: 4, y: 0 }],
  })

  key = race.key()
  var shifted = race.read_position()
  shifted.walls[0].x += 2
  race.set_position(shifted) catch error { Console.print("It can't go there: {error}") }
  Console.print("The same key: {race.key() == key}")  // false
  race.undo()
  Console.print("The same key: {race.key() == key}")  // true

  // Stay in this position, and free what undo would have needed.
  race.forget_past()
  Console.print("{race.turn_count()} turns to take back")  // 0

  // Keep this with a book of keys, and compare it on loading.
  Console.print("The rules are {race.rules_key().hex(16)}")  // 23533db0a165558f
}
```

demo/ is a whole game of Quoridor between two alpha-beta players, and is a good start for your own:

    stet build demo/main.stet -o tmp/demo && tmp/demo

## Boards and walls
`Race<w, h>` is w cells wide and h high, with (0, 0) at the top left. A setup can have any number of
shapes, runners and `holes`, which are missing cells. Shapes and runners are numbered from 0.

A shape is a set of segments, each along the top or the left side of a cell. `Shape.of(segments)`
makes any shape, such as an L, and each rotation is a shape of its own. A `Wall` puts its shape's top
left corner at the top left corner of the cell (x, y). So the wall above lies on top of (3, 1) and
(4, 1).

A wall is legal if each segment lies between two cells, it neither overlaps nor crosses another, and
every runner can still reach one of its goals. Two walls cross if both run through, or bend at, the
same grid point. Runners never block each other. Turns, jumps and wall supplies are up to your game.

| Call | What it does |
|-|-|
| `legal_walls()` | Returns a `WallSet`, which has `count()`, `has(wall)` and `walls()`. |
| `survey()` | Returns the sets `legal` and `delaying`, and `delay(wall, runner)`, which is none for an illegal wall. |
| `legal_walls_into(edit set)`, `survey_into(edit survey)` | The same, reusing memory. Start with `WallSet<w, h>.new()` or `Survey<w, h>.new()`. |
| `place(wall)` | Builds a wall, or fails with a `Refusal` that says why not. |
| `move_runner(runner, cell)` | Puts a runner on any cell from which it has a route, or fails. |
| `move_and_place(runner, cell, wall)` | Does both as one turn, or fails with a `Refusal` and does neither. |
| `undo()` | Takes back the latest turn: a wall, a move, a move with a wall, or a setting. `turn_count()` says how many there are. |
| `forget_past()` | Stays in the position and sets `turn_count()` to 0, which frees the memory of those turns. |
| `distance(runner)`, `position(runner)` | Look up what's already known, with no search. |
| `can_step(from, to)` | Says whether two cells are neighbors with no wall between them. |

`move_and_place` is for games such as Blockade. The cell may be the one that the runner is on. The
move is judged first, and then the wall with the runner on its new cell, so a refusal has the reason
that `move_runner` and then `place` would give.

Any cell that the runner could move to makes a turn with any wall that's offered now, **unless that
wall would shut the runner in on its new cell.** That fails with `traps(runner)`, so a search that
picks both from one look has to catch it and go on to its next choice. A runner may also step out of
a pocket and close it, with a wall that wasn't offered while it stood inside.

**A race keeps every turn until it's undone or forgotten.** If you won't go back, as in a pass over a
file of positions, call `forget_past()` now and then, and the race stays the same size however long
it's used. Forgetting isn't a turn, and changes nothing if there are none. Later turns count from 1,
and can be undone as far as that position, so don't forget in the middle of a search. A copy that was
made earlier keeps its own past.

## Positions and keys
A `Position` is plain data: the `walls` that stand, and the runners' `cells`. How it was reached is
no part of it, and nor is whose turn it is.

| Call | What it does |
|-|-|
| `read_position()` | Returns the position, with its walls by shape, then y, then x. So two that were read are equal exactly if they're the same. |
| `key()` | Returns a `u64` for the position. Its low bits alone make a good table index. |
| `rules_key()` | Returns a `u64` for the rules, to keep with a book. |
| `set_position(position)` | Replaces every wall and moves every runner, or fails with a `PositionError` and changes nothing. The walls may be in any order. |

With the same size of board and the same setup, a position has the same key in every run, build and
processor, so you can keep an opening book. **Keys can collide,** about as often as random 64-bit
numbers do: among a billion positions, the chance that any two share a key is about 3%. A key is no
defense against someone who looks for a collision. Where one would matter, compare the positions
too. Keep whose turn it is and the walls in hand beside the key, as demo/player.stet does.

**Store `rules_key()` with your book, and compare it when you load the book.** Neither a position
nor its key says anything about the rules, so after a change of rules an old book would give wrong
answers without warning. The rules' key depends on just these:
- the board's width and height
- the holes, in any order and with any repeats
- the shapes in their order, however each was drawn
- each runner's goals, in the runners' order, and in any order and with any repeats for one runner

Where the runners start doesn't matter, and nor does any turn. It's the same in every run, build and
processor, and no later version will change it. Different rules share one about as often as random
64-bit numbers do. Each call works it out afresh, so keep it out of a search. Rules that are your
game's own, such as jumps and wall supplies, need a number of your own.

Setting is one turn, even if nothing differs, and one `undo` takes it all back. So a game that sets
positions, or forgets, can't tell whose turn it is from `turn_count()`. Routes are judged only in the
finished position. A bad position is refused for the first of these that applies:
1. `wrong_cell_count`: there isn't exactly one cell for each runner.
2. `not_on_a_cell(runner)`: the first runner that's off the board or in a hole.
3. `bad_wall(index, refusal)`: the first wall in the list that doesn't fit, or that overlaps or
   crosses an earlier one, with the reason that `place` would give.
4. `no_route(runner)`: the first runner that has no route.

## Speed
A step of a flood only reaches one color of a checkerboard, so each color has its own bitboard, and
up to 11 by 11 that's a single word (bits.stet). A few shifts find every wall that fits and crosses
nothing (stencil.stet). Each runner has two stored shortest routes, on opposite sides of all the
others (route.stet). Only a wall that cuts both can delay it, and only one that also closes a loop in
a connected group of walls can trap it (groups.stet). The few that remain are flooded eight at a time
in vector lanes (trials.stet and floods.stet).

bench/search.stet times ten million steps of a depth-first search, from 3,000 positions out of whole
games. A step places a wall or moves a runner, reads the distances, goes through either the legal
walls or the delaying ones with their delays, and is taken back. These are its best rounds on one
core of an Intel Xeon. A whole run takes about 4.2 s with AVX-512, and peaks at 9 MB.

| A step on | AVX-512 | AVX2 |
|-|-:|-:|
| 9 by 9, two runners | 290 ns | 390 ns |
| 9 by 9, four runners | 400 ns | 570 ns |
| 11 by 11, four runners, holes and six shapes | 1,050 ns | 1,480 ns |

bench/main.stet times single calls, over 2,000 Quoridor positions with 0 to 19 walls:

| | AVX-512 | AVX2 |
|-|-:|-:|
| All legal walls | 110 ns | 170 ns |
| All legal walls, with both runners' delays | 260 ns | 400 ns |
| Place and undo, with new distances | 100 ns | 120 ns |
| `move_and_place` and undo | 170 ns | 220 ns |
| The same as a move, a wall and two undos | 175 ns | 230 ns |
| The key | 3 ns | 3 ns |
| Read the position | 290 ns | 300 ns |
| Set a position and undo | 1,200 ns | 1,300 ns |

It also runs one search from positions that were played, and again from the same ones, each set after
100 others. The two take the same time.

    stet build bench/search.stet -o tmp/search && tmp/search

Setting groups the walls and the holes afresh. On a 64 by 64 board, that takes up to 0.1 s with
thousands that don't touch.

**Long mazes on large boards are slow,** so choose your board's size with that in mind. In a maze,
nearly every wall could trap a runner and needs a flood of its own, which takes many steps over a
large bitboard. bench/maze.stet has walls of length 1, one runner, and one corridor that winds
through every cell. Change its `side` to time your own board. A second runner makes finding and
playing two or three times slower.

| A corridor on | Finding the legal walls, or a survey | Playing it wall by wall | Setting it |
|-|-:|-:|-:|
| 9 by 9 | 0.001 ms | 0.01 ms | 0.002 ms |
| 19 by 19 | 0.05 ms | 0.5 ms | 0.02 ms |
| 32 by 32 | 1 ms | 15 ms | 0.07 ms |
| 64 by 64 | 85 ms | 1 s | 3 ms |
| 128 by 128 | 4.5 s | 65 s | 65 ms |

The package is meant for boards that people play on. Its tables take about 0.4 × cells² bytes for
each shape, which is 6 KB at 9 by 9, 55 KB at 19 by 19 and 7 MB at 64 by 64. Copies of a race share
them. A Quoridor race also keeps about 100 bytes for each wall or move that can be taken back, whether
or not they share a turn. For a setting it keeps the position that was replaced, which is about 650
bytes with ten walls. `forget_past` frees all of that.

## What's proved and what's tested
These are proved about the real code, on sixteen sizes of board (see below), for any shapes, runners
and holes, and after any turns, undos and forgetting:
- **Every runner always has a route,** and `distance` is the length of its shortest.
- **A wall is offered, and accepted, exactly when it's legal.** Placing it builds that wall alone,
  and moves nobody.
- **A loop over a set visits each of its walls once,** and `count` says how many there are. Two sets
  are equal exactly if they have the same walls.
- **Delays are exact.** After `place`, each runner's distance has grown by what the survey said, and
  `delaying` has just the legal walls that delay someone. It doesn't matter what a reused set or
  survey held.
- **Undo restores the whole race,** with its position and its key, after a wall, a move, a move with
  a wall or a setting, however deep a search goes.
- **A move is accepted exactly when** it's to a cell from which that runner has a route. It changes
  only that runner.
- **A move with a wall is accepted exactly when** the move alone would be, and the wall is legal with
  the runner on its new cell. It's then one turn, which moves just that runner and builds just that
  wall. A good move with an offered wall is refused only for trapping the runner that moved.
- **A refused wall, move or move with a wall changes nothing,** and the reason that's given is true.
  If both halves of a turn are bad, it's the move's reason. If a wall would trap several runners, it
  names the first.
- **Reading gives the walls that stand and the runners' cells,** with each wall once and in order.
- **A position is accepted exactly when** it has a cell and a route for each runner, and its walls fit
  and neither overlap nor cross. The race then has just those walls and cells. A refusal changes
  nothing, and gives the first reason that applies.
- **A position that was read can always be set,** in any race with the same board, shapes and goals,
  and then reads back the same.
- **The key, the legal walls, the distances and the delays depend only on the position,** among races
  with the same board, shapes and goals.
- **Forgetting leaves no turns, and no record for undoing one.** Nothing else changes, so the position,
  its key, the legal walls, the distances and the delays stay, and later turns can be undone as far as
  that position. With no turns, it changes nothing at all.
- **Races with the same rules have the same `rules_key`, whatever is played.** That's for setups with
  equal shapes, however their holes and goals are ordered or repeated, and wherever the runners start.
- **A new race has the setup's cells, starts and goals, and no walls.** A setup is refused exactly if
  it has a cell that's off the board, a start or a goal in a hole, or a runner with no route.
  `position` and `can_step` agree with the board.
- **A shape has just the segments that were asked for,** moved up and to the left as far as they go.

Both shortcuts are proved on the way: a wall that misses a stored route delays nobody (route.stet),
and one that closes no loop traps nobody (proofs/loops.stet).

The claims are on the functions of walls.stet, positions.stet, survey.stet and setup.stet, and
proved.stet has those about several calls. Their words, such as "legal" and "route", are defined on a
plain grid in rules.stet, journeys.stet and geometry.stet, with a shape's joints in setup.stet and a
set's walls in wall_set.stet. Those read a race's bits by the code's own numbering of cells and edges
(`stride`, `number_count`, `above_left` and `above_right`).

The proofs stop here:
- **Each size of board is proved separately.** proved.stet lists sixteen, from 1 by 1 to 64 by 64 and
  131 by 3, and has 9 by 9 and 11 by 11 among them. No other size is proved until you add it there and
  `stet prove` passes.
- **"The same board, shapes and goals" means equal tables,** which `Race.new` works out from the
  setup and no later call changes. So a race and its copies always qualify. That two races which
  were started from one setup get equal tables is only tested.
- **The proofs are about calls that return.** That no call panics or runs forever is only tested.
  Indexes and arithmetic are checked at run time where the compiler can't show that they're safe.
  It's a panic to name a runner that doesn't exist, to undo when there's no turn, to make an empty
  shape or a segment with a negative x or y, or to start a race whose width or height is 0.
- **If a wall both overlaps and crosses, or a setup has several faults, the choice of reason is only
  tested.** That goes for `place`, `move_and_place` and `Race.new`.
- **That `==` on shapes ignores the order in which they were drawn is only tested.**
- **That different positions get different keys is only tested,** along with how evenly the low bits
  spread, and that every build gives the same few known keys. The same goes for different rules and
  `rules_key`.
- **That a race which forgets stays the same size is only tested.** Five million settings and five
  million moves have to stay below 20 MB (test/long-run.sh), and take about 2 MB.

Tests also check the claims' words, and the compiler's vector code, from outside:
- Legal walls, refusals, distances, delays and positions match a plain version that tries each wall
  with a breadth-first search (tests/plain.stet). They're compared in random games with holes, odd
  shapes, settings, moves with walls, forgetting and up to nine runners, and for every set of Quoridor
  walls on a 4 by 4 board. On that board, so is every move with a wall after any one or two walls. Sets
  and surveys are reused, as a search would reuse them.
- They also match in optimized builds, with AVX-512 where the processor has it and without, on boards
  of up to 64 by 64 (tests/soak.stet). That covers `delaying`, refused walls, moves, moves with
  walls, settings, undo and forgetting.
- A race starts within a test's limit of steps even if one of its setup's lists is very long, or one
  shape is a whole 64 by 64 maze (tests/large.tests). The same goes for setting a board that's full
  of walls, and for turns after 20,000 settings.
- Random setups, and small changes to them, share a `rules_key` exactly if they have the same rules
  (tests/books.tests).
- Quoridor has 131, 16,677 and 2,062,264 openings of one, two and three moves.
- The demo plays the same game with its memory as without, and tries fewer moves (test/demo.sh).
- A new program can add the package and run the example above (test/importer.sh).
