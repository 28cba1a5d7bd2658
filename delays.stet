// What a survey's floods found, for each runner and each wall.
part proofs/delays

import masks
import ./floods { lanes }
import ./rings { AnyInt }
import ./trials { Outcomes, squad_size }

// A mark is a wall's delay, up to the longest that fits, or else says that it traps the runner.
type Mark = Int where 0 <= it <= trap_mark

const longest_mark = 127
const trap_mark = 128

// Each runner has a row, with an item for each wall index.
pub type Delays<w, h> {
  pub readonly runner_count: Size = 0,
  pub readonly row_size: Size = 0,
  marks: List<u8> = [],
  // This is only used on a board that's large enough for a delay to be too long for its mark.
  long_delays: List<u32> = [],
} where marks.size == runner_count * row_size
  // The two lists never disagree about whether there's a delay.
  claim if has_long_delays<w, h>() {
    @long_delays.size == @marks.size and every at in 0..@marks.size {
      @marks[at] >= trap_mark or (@marks[at] == 0) == (@long_delays[at] == 0)
    }
  }

// A wall's delay for a runner, or -1 if it traps that runner. It's 0 outside the table.
pub spec fn Delays.entry(self, runner: Int, wall: Int) -> Int {
  opaque
  if not (0 <= runner < @runner_count and 0 <= wall < @row_size) { return 0 }
  at = runner * @row_size + wall
  if (@marks.get(at) else 0) >= trap_mark { return -1 }
  if has_long_delays<w, h>() {
    Int(@long_delays.get(at) else 0)
  } else {
    Int(@marks.get(at) else 0)
  }
}

inline fn has_long_delays<w, h>() -> Bool { w * h > longest_mark + 1 }

pub fn Delays.new() -> Delays<w, h> { Delays {} }

// Makes every delay 0.
pub inline fn Delays.reset(edit self, runner_count: Size, row_size: Size) {
  claim @runner_count == runner_count and @row_size == row_size
  claim every r: AnyInt {
    every i: AnyInt { @entry(r.n, i.n) == 0 }
  }

  if @runner_count == runner_count and @row_size == row_size {
    @marks.fill(0)
  } else {
    self = Delays { runner_count, row_size, marks: List.filled(runner_count * row_size, 0) }
  }

  if has_long_delays<w, h>() {
    @long_delays.clear()
    @long_delays.grow_by(@marks.size, 0)
  }
}

pub inline fn Delays.get(self, runner: Size, wall: Size) -> Int {
  require runner < @runner_count, wall < @row_size
  claim if @entry(runner, wall) >= 0 { result == @entry(runner, wall) }

  at = runner * @row_size + wall
  if has_long_delays<w, h>() { Int(@long_delays[at]) } else { Int(@marks[at]) }
}

internal inline fn Delays.record(edit self, squad: Size, outcomes: Outcomes) {
  proved require every lane in 0..lanes {
    outcomes.walls[lane] < @row_size
      and squad_size * squad + outcomes.members[lane] < @runner_count
      and outcomes.delays[lane] < w * h
  }

  claim @runner_count == old @runner_count and @row_size == old @row_size
  claim every r: AnyInt {
    every i: AnyInt { is_recorded(old self, self, squad, outcomes, r.n, i.n) }
  }

  spec before = self
  first = squad_size * squad * @row_size
  row_size = Int(u32(@row_size))
  rows: [Size; squad_size] = [0, row_size, 2 * row_size, 3 * row_size]
  var places = [0; lanes], values: [Mark; lanes] = [0; lanes]
  for lane in 0..lanes {
    invariant every k in 0..lane {
      places[k] == outcomes.members[k] * row_size + outcomes.walls[k]
        and values[k] == mark_of(outcomes.delays[k])
    }

    delay = outcomes.delays[lane]
    places[lane] = rows[outcomes.members[lane]] + outcomes.walls[lane]
    values[lane] = if delay < 0 { trap_mark } else { min(delay, longest_mark) }
  }

  // Padding repeats a trial, so lanes can share a place. The last one to write it wins.
  edit marks = @marks[first..]
  for lane in 0..lanes {
    invariant marks.size == before.marks.size - first
    invariant every at in 0..marks.size {
      marks[at]
        == if last_lane(places, lane, at) is some(k) { values[k] } else { before.marks[first + at] }
    }

    marks[places[lane]] = u8(values[lane])
  }

  if has_long_delays<w, h>() {
    for lane in 0..lanes {
      invariant @long_delays.size == before.long_delays.size
      invariant every at in 0..@long_delays.size {
        @long_delays[at]
          == if last_lane(places, lane, at - first) is some(k) {
            max(outcomes.delays[k], 0)
          } else {
            before.long_delays[at]
          }
      }

      @long_delays[first + places[lane]] = u32(max(outcomes.delays[lane], 0))
    }
  }

  prove every at in 0..@marks.size {
    @marks[at]
      == if last_lane(places, lanes, at - first) is some(k) {
        mark_of(outcomes.delays[k])
      } else {
        before.marks[at]
      }
  }

  prove every r: AnyInt {
    every i: AnyInt { is_recorded(before, self, squad, outcomes, r.n, i.n) }
  } by {
    entry_is_recorded(before, self, squad, outcomes, places, r.n, i.n)
  }
}

// Whether an entry now has one of its lanes' outcomes, or is as it was if it has no lane.
pub spec fn is_recorded<w, h>(
  before: Delays<w, h>,
  after: Delays<w, h>,
  squad: Int,
  outcomes: Outcomes,
  runner: Int,
  wall: Int,
) -> Bool {
  if any lane in 0..lanes { outcomes.is_for(lane, wall, runner - squad_size * squad) } {
    any lane in 0..lanes {
      outcomes.is_for(lane, wall, runner - squad_size * squad)
        and after.entry(runner, wall) == max(outcomes.delays[lane], -1)
    }
  } else {
    after.entry(runner, wall) == before.entry(runner, wall)
  }
}

// Which of the 64 walls from this index trap a runner, and which trap or delay one.
internal inline fn Delays.summary(self, first_wall: Size) -> (u64, u64) {
  proved require first_wall + 64 <= @row_size
  claim every k in 0..64 {
    has_bit(result.0, k) == any r in 0..@runner_count { @entry(r, first_wall + k) < 0 }
  }

  claim every k in 0..64 {
    has_bit(result.1, k) == any r in 0..@runner_count { @entry(r, first_wall + k) != 0 }
  }

  var merged = [u8(0); 64], at = first_wall
  spec var runner = 0
  while at <= @marks.size - 64 {
    invariant 0 <= runner <= @runner_count and at == runner * @row_size + first_wall
    invariant every k in 0..64 { is_merged(self, runner, first_wall + k, merged[k]) }

    marks = @marks[at..at + 64]
    spec before = merged
    for k in 0..64 { merged[k] |= marks[k] }

    prove every k in 0..64 { is_merged(self, runner + 1, first_wall + k, merged[k]) } by {
      merge(self, runner, first_wall + k, before[k], marks[k])
    }

    at += @row_size
    spec runner += 1
  }

  prove runner == @runner_count
  (masks.bitmask_x64(k => merged[k] >= trap_mark), masks.bitmask_x64(k => merged[k] != 0))
}
