// A queue of walls to flood around, each for one runner.
import arrays
import hint
import ./bits { Bits, Cells }
import ./edges { Edges, Maze }
import ./floods { LaneCells, Row, flood, lanes }
import ./layout { wall_index }
import ./stencil { Anchors }

// Runners are tried in squads, since one shuffle can give each lane its own runner out of four.
pub const squad_size = 4

// A set of cells for each member of a squad.
pub data SquadCells<w, h> { even: Bits<w, h, squad_size>, odd: Bits<w, h, squad_size> }

// The queue is run when it has this many trials.
const full = 48

pub type Trials {
  // Each member's cell, and how far it has to go now.
  starts: [u64; squad_size] = [0; squad_size],
  distances: [u64; squad_size] = [0; squad_size],
  // A trial is squad_size * wall index + member. There's room to write past the last one.
  waiting: [u64; full + 2 * lanes] = [0; full + 2 * lanes],
  size: Int = 0,
} where 0 <= size <= full + 4

// What one flood found in each lane. A delay means nothing if the runner is trapped.
pub data Outcomes { walls: Row, members: Row, delays: Row, is_trapped: Row }

pub inline fn Trials.new() -> Trials { Trials {} }

pub inline fn Trials.is_empty(self) -> Bool { @size == 0 }

pub inline fn Trials.set_member(edit self, member: Int, start: u32, distance: u32) {
  @starts[member] = start
  @distances[member] = distance
}

// Queues the walls at a stencil's anchors. A loop over a word's bits would end on a branch that
// can't be predicted, so this writes `usual` trials whether or not it has that many.
pub inline fn Trials.add<w, h, usual>(
  edit self,
  stencil: Int,
  anchors: Anchors<w, h>,
  member: Int,
  run: fn(edit Trials),
) {
  base = u64(squad_size * wall_index<w, h>(2 * stencil, 0) + member)
  var size = @size
  for i in 0..anchors.words.size {
    for lane in 0..4 {
      first = base +% u64(squad_size * wall_index<w, h>(lane / 2, 128 * i + lane % 2))
      var rest = anchors.words[i][lane]
      count = rest.count_ones()
      if count > usual or size >= full - usual {
        hint.cold_path()
        while rest != 0 {
          @waiting[size] = first +% u64(2 * squad_size * rest.trailing_zeros())
          rest &= rest - 1
          size += 1
          if size == full {
            @size = size
            run(edit self)
            size = 0
          }
        }
      } else {
        for k in 0..usual {
          @waiting[size + k] = first +% u64(2 * squad_size * rest.trailing_zeros())
          rest &= rest -% 1
        }

        size += count
      }
    }
  }

  @size = size
}

// Floods for every trial, and empties the queue. Spare lanes repeat the last trial.
pub inline fn Trials.run<w, h>(
  edit self,
  open: Edges<w, h>,
  wall_edges: [Edges<w, h>],
  goals: SquadCells<w, h>,
  report: fn(Outcomes),
) {
  size = @size
  last = @waiting[size - 1]
  for lane in 0..lanes { @waiting[size + lane] = last }
  for at in 0..size by lanes {
    var walls = [u64(0); lanes]
    var members = [u64(0); lanes]
    var starts = [u64(0); lanes]
    var distances = [u64(0); lanes]
    for lane in 0..lanes {
      walls[lane] = @waiting[at + lane] / squad_size
      members[lane] = @waiting[at + lane] % squad_size
    }

    for lane in 0..lanes { starts[lane] = @starts[Int(members[lane] & 3)] }
    for lane in 0..lanes { distances[lane] = @distances[Int(members[lane] & 3)] }
    maze = Maze<w, h, lanes>.from_arms(arm => {
      Bits<w, h, lanes>.from_words(
        (i, lane) => open.words[i][arm]
          & ~wall_edges[Int(@waiting[at + lane] / squad_size)].words[i][arm]
      )
    })

    lane_goals = LaneCells {
      even: Bits<w, h, lanes>.from_words((i, lane) => goals.even.words[i][Int(members[lane] & 3)]),
      odd: Bits<w, h, lanes>.from_words((i, lane) => goals.odd.words[i][Int(members[lane] & 3)]),
    }

    start = Bits<w, h, lanes>.single(arrays.map(starts, number => number / 2))
    odd = Bits<w, h, lanes>.from_words((i, lane) => if starts[lane] & 1 == 1 {
      start.words[i][lane]
    } else {
      0
    })

    lengths = flood(maze, LaneCells { even: start.toggled(odd), odd }, lane_goals)
    var delays = [u64(0); lanes], is_trapped = [u64(0); lanes]
    for lane in 0..lanes {
      delays[lane] = lengths[lane] -% distances[lane]
      is_trapped[lane] = if lengths[lane] == 0 { 1 } else { 0 }
    }

    report(Outcomes { walls, members, delays, is_trapped })
  }

  @size = 0
}
