# walls

A Stet package for race games such as Quoridor, where a wall may be placed only if every runner
keeps a route to its goal. It finds all legal walls at once, says exactly how much each would delay
every runner, and has cheap make and unmake for a computer player's search.

Add it to a program with `stet add DIR games/walls`, where DIR is this folder.

```stet
import games/walls { Cell, Race, Runner, Setup, Shape, Wall }

fn row(y: Int) -> List<Cell> { List.filled_by(9, x => Cell { x, y }) }

fn main() {
  var race = Race<9, 9>.new(Setup {
    shapes: [Shape.horizontal(2), Shape.vertical(2)],
    runners: [
      Runner { start: Cell { x: 4, y: 8 }, goals: row(0) },
      Runner { start: Cell { x: 4, y: 0 }, goals: row(8) },
    ],
  })

  survey = race.survey()
  Console.print("{survey.legal.count()} walls are legal")  // 128
  for wall in survey.delaying.walls() {
    if survey.delay(wall, 1) is some(steps) { Console.print("{wall} delays runner 1 by {steps}") }
  }

  race.place(Wall { shape: 0, x: 3, y: 1 })
  Console.print("{race.distance(1)} steps to go")  // 9
  race.undo()
  Console.print("{race.distance(1)} steps to go")  // 8
}
```

demo/ is a whole game of Quoridor between two alpha-beta players, and is a good start for your own:

    stet build demo/main.stet -o tmp/demo && tmp/demo

## Boards and walls
`Race<w, h>` is w cells wide and h high, with (0, 0) at the top left. A setup can have any number of
shapes, runners and `holes`, which are missing cells. Shapes and runners are numbered from 0.

A shape is a set of segments, each along the top or the left side of a cell. `Shape.of(segments)`
makes any shape, such as an L, and each rotation is a shape of its own. A `Wall` puts its shape's top
left corner at the top left corner of the cell (x, y). So the wall above lies on top of (3, 1) and
(4, 1).

A wall is legal if each segment lies between two cells, it neither overlaps nor crosses another, and
every runner can still reach one of its goals. Two walls cross if both run through, or bend at, the
same grid point. Runners never block each other. Turns, jumps and wall supplies are up to your game.

| Call | What it does |
|-|-|
| `legal_walls()` | Returns a `WallSet`, which has `count()`, `has(wall)` and `walls()`. |
| `survey()` | Returns the sets `legal` and `delaying`, and `delay(wall, runner)`, which is none for an illegal wall. |
| `legal_walls_into(edit set)`, `survey_into(edit survey)` | The same, reusing memory. Start with `WallSet<w, h>.new()` or `Survey<w, h>.new()`. |
| `place(wall)` | Builds a wall, or fails with a `Refusal` that says why not. |
| `move_runner(runner, cell)` | Puts a runner on any cell from which it has a route, or fails. |
| `undo()` | Takes back the latest wall or move. `turn_count()` says how many there are. |
| `distance(runner)`, `position(runner)` | Look up what's already known, with no search. |
| `can_step(from, to)` | Says whether two cells are neighbors with no wall between them. |

## Speed
A few shifts find every wall that fits and crosses nothing (layout.stet). Only a wall that lies on a
runner's stored shortest route can delay it (route.stet), and only one that also closes a loop in a
connected group of walls can trap it (groups.stet). The few that remain are flooded on bitboards,
eight at a time in vector lanes (floods.stet).

These are means over 2,000 Quoridor positions with 0 to 19 walls, on one core of an AMD EPYC:

| | AVX-512 | AVX2 |
|-|-:|-:|
| All legal walls | 110 ns | 160 ns |
| All legal walls, with both runners' delays | 540 ns | 730 ns |
| Place and undo, with new distances | 90 ns | 90 ns |
| Five million steps of place, survey and undo | 2.4 s | 3.4 s |

    stet build bench/main.stet -o tmp/bench && tmp/bench

The package is meant for boards that people play on. Its tables take about cells² / 2 bytes for each
shape, which is 5 KB at 9 by 9, 70 KB at 19 by 19 and 8 MB at 64 by 64. Copies of a race share them.

## What's proved and what's tested
Nothing is proved yet. These are tested:
- Legal walls, refusals, distances and delays match a plain version that tries each wall with a
  breadth-first search (tests/plain.stet). They're compared in random games with holes, odd shapes
  and up to four runners, and for every set of Quoridor walls on a 4 by 4 board.
- Legal walls and delays also match in the optimized vector code, on boards of up to 64 by 64.
- Undo restores the whole position, and a refused wall or move changes nothing.
- Quoridor has 131, 16,677 and 2,062,264 openings of one, two and three moves.

Indexes and arithmetic are checked at run time where the compiler can't show that they're safe. It's
a panic to name a runner that doesn't exist, to undo when there's no turn, or to make an empty shape.
