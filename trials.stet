// A queue of trials, each of which floods around one wall for one runner.
import masks
import ./bits { Bits }
import ./edges { Edges, Maze }
import ./floods { LaneCells, Steps, flood, lanes }
import ./layout { wall_index }
import ./stencil { Anchors }

// Runners are tried in squads, since one shuffle can give each lane its own runner out of four.
pub const squad_size = 4

pub type Member = bits.Lane

// A set of cells for each member of a squad.
pub type SquadCells<w, h> = LaneCells<w, h, squad_size>

// This is squad_size * wall index + member.
type Trial = Size

// The queue is run when it has this many trials.
const full = 6 * lanes

pub type Trials {
  // Each member's cell, and how far it has to go now.
  starts: [u64; squad_size] = [0; squad_size],
  distances: [Steps; squad_size] = [0; squad_size],
  // There's room to fill the last flood's spare lanes.
  waiting: [Trial; full + lanes] = [0; full + lanes],
  size: Int = 0,
} where 0 <= size <= full

// What each lane's flood found. The delay is negative if the wall traps the runner.
pub data Outcomes { walls: [Size; lanes], members: [Member; lanes], delays: [Int; lanes] }

pub inline fn Trials.new() -> Trials { Trials {} }

pub inline fn Trials.is_empty(self) -> Bool { @size == 0 }

pub inline fn Trials.set_member(edit self, member: Member, start: u32, distance: u32) {
  @starts[member] = start
  @distances[member] = distance
}

// Queues the walls at a stencil's anchors, and calls `run` if that fills the queue.
//
// A loop over a word's bits ends on a branch that can't be predicted. So if a word has no more than
// `usual` bits, this writes exactly that many trials, and leaves the extra ones past the queue's
// end.
pub inline fn Trials.add<w, h, usual>(
  edit self,
  stencil: Size,
  anchors: Anchors<w, h>,
  member: Member,
  run: fn(edit Trials),
) {
  first_wall = Int(u32(wall_index<w, h>(2 * stencil, 0)))
  var size = @size
  for i in 0..anchors.words.size {
    for lane in 0..4 {
      first = squad_size * (first_wall + wall_index<w, h>(lane / 2, 128 * i + lane % 2)) + member
      var rest = anchors.words[i][lane]
      count = rest.count_ones()
      if count <= usual and size < full - usual {
        for k in 0..usual {
          @waiting[size + k] = first + 2 * squad_size * rest.trailing_zeros()
          rest = masks.clear_first_set_bit(rest)
        }

        size += count
      } else {
        while rest != 0 {
          @waiting[size] = first + 2 * squad_size * rest.trailing_zeros()
          rest = masks.clear_first_set_bit(rest)
          size += 1
          if size == full {
            @size = size
            run(edit self)
            size = 0
          }
        }
      }
    }
  }

  @size = size
}

// Floods for every trial, and empties the queue. Spare lanes repeat the last trial.
pub inline fn Trials.run<w, h>(
  edit self,
  open: Edges<w, h>,
  wall_edges: [Edges<w, h>],
  goals: SquadCells<w, h>,
  report: fn(Outcomes),
) {
  require not @is_empty()

  last = @waiting[@size - 1]
  for lane in 0..lanes { @waiting[@size + lane] = last }
  for at in 0..@size by lanes {
    var walls: [Size; lanes] = [0; lanes], members: [Member; lanes] = [0; lanes]
    for lane in 0..lanes {
      walls[lane] = @waiting[at + lane] >> 2
      members[lane] = @waiting[at + lane] & 3
    }

    // Taking these indexes from `walls` would have to move each one out of a vector.
    maze = Maze<w, h, lanes>.from_arms(arm => {
      built = Bits<w, h, lanes>.from_words(
        (i, lane) => wall_edges[@waiting[at + lane] >> 2].words[i][arm]
      )
      Bits<w, h, lanes>.from_words((i, lane) => open.words[i][arm] & ~built.words[i][lane])
    })

    lane_goals = LaneCells { even: goals.even.picked(members), odd: goals.odd.picked(members) }
    lengths = flood(maze, @lane_starts<w, h>(members), lane_goals)
    var delays = [0; lanes]
    for lane in 0..lanes { delays[lane] = lengths[lane] - @distances[members[lane]] }
    report(Outcomes { walls, members, delays })
  }

  @size = 0
}

inline fn Trials.lane_starts<w, h>(self, members: [Member; lanes]) -> LaneCells<w, h, lanes> {
  var numbers = [u64(0); lanes]
  for lane in 0..lanes { numbers[lane] = @starts[members[lane]] }
  cells = Bits<w, h, lanes>.single(lane => numbers[lane] / 2)
  odd = cells.unless(Bits<w, h, lanes>.from_words((_, lane) => ~numbers[lane] & 1))
  LaneCells { even: cells.toggled(odd), odd }
}
