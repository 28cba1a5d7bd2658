// A queue of trials, each of which floods around one wall for one runner.
part proofs/trials

import masks
import ./bits { Bits, number_count }
import ./edges { Edges, Maze }
import ./floods { LaneCells, Steps, flood, is_in_lane, is_length, lanes }
import ./layout { has_wall, wall_index }
import ./proofs/waves
import ./rings { AnyInt }

import ./stencil { Anchors }
import ./trips { Trip, are_same, node_at }

// Runners are tried in squads, since one shuffle can give each lane its own runner out of four.
pub const squad_size = 4

pub type Member = bits.Lane

// A set of cells for each member of a squad.
pub type SquadCells<w, h> = LaneCells<w, h, squad_size>

// This is squad_size * wall index + member.
type Trial = Size

// The queue is run when it has this many trials.
const full = 6 * lanes

// There's room to fill the last flood's spare lanes.
type Queue = [Trial; full + lanes]

pub type Trials {
  // Each member's cell, and how far it has to go now.
  starts: [u64; squad_size] = [0; squad_size],
  distances: [Steps; squad_size] = [0; squad_size],
  waiting: Queue = [0; full + lanes],
  pub readonly size: Int = 0,
} where 0 <= size <= full

// What each lane's flood found. The delay is negative if the wall traps the runner.
pub data Outcomes { walls: [Size; lanes], members: [Member; lanes], delays: [Int; lanes] }

pub spec fn Outcomes.is_for(self, lane: Int, wall: Int, member: Int) -> Bool {
  0 <= lane < lanes and @walls[lane] == wall and @members[lane] == member
}

pub spec fn Trials.has(self, wall: Int, member: Int) -> Bool {
  opaque

  claim if result { 0 <= member < squad_size and @size > 0 }

  0 <= member < squad_size and is_queued(@waiting, @size, squad_size * wall + member)
}

// The wall and the member of the trial that's this far along the queue. Past its end, the last one
// is repeated.
pub spec fn Trials.wall_at(self, at: Int) -> Int { @trial_at(at) / squad_size }
pub spec fn Trials.member_at(self, at: Int) -> Int { @trial_at(at) % squad_size }

spec fn Trials.trial_at(self, at: Int) -> Int { @waiting[max(min(at, @size - 1), 0)] }

pub proof fn trials_are_in_order(trials: Trials) {
  claim every at: AnyInt {
    trials.size == 0 or trials.has(trials.wall_at(at.n), trials.member_at(at.n))
  }

  claim every i: AnyInt {
    every m: AnyInt {
      if trials.has(i.n, m.n) {
        any at in 0..trials.size { trials.wall_at(at) == i.n and trials.member_at(at) == m.n }
      }
    }
  }
}

pub spec fn Trials.has_member(self, member: Int, start: Int, distance: Int) -> Bool {
  0 <= member < squad_size and @starts[member] == start and @distances[member] == distance
}

pub spec fn Trials.has_members_of(self, other: Trials) -> Bool {
  @starts == other.starts and @distances == other.distances
}

pub inline fn Trials.new() -> Trials { Trials {} }

pub inline fn Trials.is_empty(self) -> Bool { @size == 0 }

pub inline fn Trials.set_member(edit self, member: Member, start: u32, distance: u32) {
  claim @has_member(member, start, distance)
  claim every m in 0..squad_size {
    every s: AnyInt {
      every d: AnyInt {
        m == member or @has_member(m, s.n, d.n) == (old self).has_member(m, s.n, d.n)
      }
    }
  }

  claim every i: AnyInt {
    every m: AnyInt { @has(i.n, m.n) == (old self).has(i.n, m.n) }
  }

  @starts[member] = start
  @distances[member] = distance
}

// Moves the walls at a stencil's anchors to the queue. It returns false if that fills the queue,
// which then has to be run before the rest are added.
pub inline fn Trials.add<w, h, usual>(
  edit self,
  stencil: Size,
  edit anchors: Anchors<w, h>,
  member: Member,
) -> Bool {
  claim @has_members_of(old self)
  claim every i: AnyInt {
    every m: AnyInt {
      (@has(i.n, m.n) or (m.n == member and has_wall(anchors, stencil, i.n)))
        == ((old self).has(i.n, m.n) or (m.n == member and has_wall(old anchors, stencil, i.n)))
    }
  }

  claim if result {
    every i: AnyInt { not has_wall(anchors, stencil, i.n) }
  }

  first_wall = Int(u32(wall_index<w, h>(2 * stencil, 0)))
  var size = @size
  for i in 0..anchors.words.size {
    invariant are_conserved(
      old @waiting,
      old @size,
      old anchors,
      @waiting,
      size,
      anchors,
      stencil,
      member,
    )
    invariant every j in 0..i {
      every k in 0..4 { anchors.words[j][k] == 0 }
    }

    for lane in 0..4 {
      invariant are_conserved(
        old @waiting,
        old @size,
        old anchors,
        @waiting,
        size,
        anchors,
        stencil,
        member,
      )

      invariant every k in 0..lane { anchors.words[i][k] == 0 }

      first = squad_size * (first_wall + wall_index<w, h>(lane / 2, 128 * i + lane % 2)) + member
      var rest = anchors.words[i][lane]
      has_room = add_word<usual>(edit @waiting, edit size, first, edit rest)
      anchors.words[i][lane] = rest
      prove are_conserved(
        old @waiting,
        old @size,
        old anchors,
        @waiting,
        size,
        anchors,
        stencil,
        member,
      )

      if not has_room {
        @size = size
        return false
      }
    }
  }

  @size = size

  true
}

// A loop over a word's bits ends on a branch that can't be predicted. So if a word has no more than
// `usual` bits, this writes exactly that many trials, and leaves the extra ones past the queue's
// end.
inline fn add_word<usual>(
  edit waiting: Queue,
  edit size: Int,
  first: Size,
  edit word: u64,
) -> Bool {
  proved require 0 <= size <= full
  claim 0 <= size <= full and (word == 0 or not result)
  claim every t: AnyInt {
    (is_queued(waiting, size, t.n) or is_in_word(word, first, t.n))
      == (is_queued(old waiting, old size, t.n) or is_in_word(old word, first, t.n))
  }

  count = word.count_ones()
  if count <= usual and size < full - usual {
    for k in 0..usual {
      invariant word.count_ones() == max(count - k, 0)
      invariant every t: AnyInt {
        (is_queued(waiting, size + min(k, count), t.n) or is_in_word(word, first, t.n))
          == (is_queued(old waiting, size, t.n) or is_in_word(old word, first, t.n))
      }

      proof first_bit_goes(word, first)
      waiting[size + k] = first + 2 * squad_size * word.trailing_zeros()
      word = masks.clear_first_set_bit(word)
    }

    proof empty_word(word)
    size += count
    word = 0
    return true
  }

  while word != 0 {
    invariant 0 <= size <= full

    if size == full { return false }
    proof first_bit_goes(word, first)
    waiting[size] = first + 2 * squad_size * word.trailing_zeros()
    word = masks.clear_first_set_bit(word)
    size += 1
  }

  true
}

// Gets the queue ready to run, by repeating the last trial in the last flood's spare lanes.
pub inline fn Trials.pad(edit self) {
  require not @is_empty()
  claim @is_padded() and @size == old @size and @has_members_of(old self)
  claim every i: AnyInt {
    every m: AnyInt { @has(i.n, m.n) == (old self).has(i.n, m.n) }
  }

  last = @waiting[@size - 1]
  for lane in 0..lanes { @waiting[@size + lane] = last }
}

pub spec fn Trials.is_padded(self) -> Bool {
  every at in 0..@size + lanes { @waiting[at] == @trial_at(at) }
}

pub inline fn Trials.clear(edit self) { @size = 0 }

// Floods for as many trials as there are lanes, from this far along the queue.
internal inline fn Trials.run<w, h>(
  self,
  at: Size,
  open: Edges<w, h>,
  wall_edges: [Edges<w, h>],
  goals: SquadCells<w, h>,
) -> Outcomes {
  proved require @is_padded() and at < @size
  claim every lane in 0..lanes {
    result.is_for(lane, @wall_at(at + lane), @member_at(at + lane))
  }

  claim every lane in 0..lanes {
    every trip: Trip {
      if @is_trip(at + lane, trip, open, wall_edges, goals) {
        is_length(trip, @distance_at(at + lane) + result.delays[lane])
      }
    }
  }

  var walls: [Size; lanes] = [0; lanes], members: [Member; lanes] = [0; lanes]
  for lane in 0..lanes {
    invariant every k in 0..lane {
      walls[k] == @wall_at(at + k) and members[k] == @member_at(at + k)
    }

    walls[lane] = @waiting[at + lane] >> 2
    members[lane] = @waiting[at + lane] & 3
  }

  maze = Maze<w, h, lanes>.from_arms(arm => @lane_arms(at, open, wall_edges, arm))
  lane_goals = LaneCells { even: goals.even.picked(members), odd: goals.odd.picked(members) }
  starts = @lane_starts<w, h>(members)
  prove every lane in 0..lanes {
    every trip: Trip {
      if @is_trip(at + lane, trip, open, wall_edges, goals) {
        is_in_lane(trip, maze, starts, lane_goals, lane)
      }
    }
  } by {
    unfold @is_trip(at + lane, trip, open, wall_edges, goals)
    prove maze.graph(lane).is_same(trip.graph)
    starts_are_right(trip, starts, lane, Int(@starts[members[lane]]))
  }

  lengths = flood(maze, starts, lane_goals)
  var delays = [0; lanes]
  for lane in 0..lanes { delays[lane] = lengths[lane] - @distances[members[lane]] }

  Outcomes { walls, members, delays }
}

pub spec fn Trials.distance_at(self, at: Int) -> Int { @distances[@member_at(at)] }
pub spec fn Trials.start_at(self, at: Int) -> Int { Int(@starts[@member_at(at)]) }

// Whether this is the trip that a trial is about, and the runner isn't home yet.
pub spec fn Trials.is_trip<w, h>(
  self,
  at: Int,
  trip: Trip,
  open: Edges<w, h>,
  wall_edges: [Edges<w, h>],
  goals: SquadCells<w, h>,
) -> Bool {
  opaque
  @wall_at(at) < wall_edges.size
    and trip.graph == edges.graph_of(open.without(wall_edges[@wall_at(at)]))
    and 2 * trip.period == number_count<w, h>()
    and @start_at(at) < number_count<w, h>()
    and trip.start == node_at(@start_at(at))
    and are_same(goals.nodes(@member_at(at)), trip.goals)
    and not trip.arrives(0)
}

// One arm of the edges that each lane's wall leaves open.
inline fn Trials.lane_arms<w, h>(
  self,
  at: Size,
  open: Edges<w, h>,
  wall_edges: [Edges<w, h>],
  arm: Int,
) -> Bits<w, h, lanes> {
  require 0 <= arm < 4
  proved require @is_padded() and at < @size
  claim every lane in 0..lanes {
    every b: AnyInt {
      if @wall_at(at + lane) < wall_edges.size {
        result.holds(lane, b.n)
          == (open.holds(arm, b.n) and not wall_edges[@wall_at(at + lane)].holds(arm, b.n))
      }
    }
  }

  // Taking these indexes from `walls` would have to move each one out of a vector.
  built =
    Bits<w, h, lanes>.from_words((i, lane) => wall_edges[@waiting[at + lane] >> 2].words[i][arm])

  left = Bits<w, h, lanes>.from_words((i, lane) => open.words[i][arm] & ~built.words[i][lane])

  left
}

inline fn Trials.lane_starts<w, h>(self, members: [Member; lanes]) -> LaneCells<w, h, lanes> {
  claim every lane in 0..lanes {
    if @starts[members[lane]] < number_count<w, h>() {
      has_only(result, lane, Int(@starts[members[lane]]))
    }
  }

  var numbers = [u64(0); lanes]
  for lane in 0..lanes { numbers[lane] = @starts[members[lane]] }

  cells = Bits<w, h, lanes>.single(lane => numbers[lane] / 2)
  evens = Bits<w, h, lanes>.from_words((_, lane) => ~numbers[lane] & 1)
  prove every lane in 0..lanes { evens.has_any(lane) == (numbers[lane] % 2 == 0) } by {
    bits.empty_lanes(evens)
  }

  odd = cells.unless(evens)
  LaneCells { even: cells.toggled(odd), odd }
}
