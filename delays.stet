// What a survey's floods found, for each runner and each wall.
import masks
import ./floods { lanes }
import ./trials { Outcomes, squad_size }

// A mark is a wall's delay, up to the longest that fits, or else says that it traps the runner.
type Mark = Int where 0 <= it <= trap_mark

const longest_mark = 127
const trap_mark = 128

// Each runner has a row, with an item for each wall index.
pub type Delays<w, h> {
  pub readonly runner_count: Size = 0,
  pub readonly row_size: Size = 0,
  marks: List<u8> = [],
  // This is only used on a board that's large enough for a delay to be too long for its mark.
  long_delays: List<u32> = [],
} where marks.size == runner_count * row_size

inline fn has_long_delays<w, h>() -> Bool { w * h > longest_mark + 1 }

pub fn Delays.new() -> Delays<w, h> { Delays {} }

// Makes every delay 0.
pub inline fn Delays.reset(edit self, runner_count: Size, row_size: Size) {
  if @runner_count == runner_count and @row_size == row_size {
    @marks.fill(0)
  } else {
    self = Delays { runner_count, row_size, marks: List.filled(runner_count * row_size, 0) }
  }

  if has_long_delays<w, h>() {
    @long_delays.clear()
    @long_delays.grow_by(@marks.size, 0)
  }
}

pub inline fn Delays.get(self, runner: Size, wall: Size) -> Int {
  require runner < @runner_count, wall < @row_size

  at = runner * @row_size + wall
  if has_long_delays<w, h>() { Int(@long_delays[at]) } else { Int(@marks[at]) }
}

pub inline fn Delays.record(edit self, squad: Size, outcomes: Outcomes) {
  first = squad_size * squad * @row_size
  row_size = Int(u32(@row_size))
  rows: [Size; squad_size] = [0, row_size, 2 * row_size, 3 * row_size]
  var places = [0; lanes], values: [Mark; lanes] = [0; lanes]
  for lane in 0..lanes {
    delay = outcomes.delays[lane]
    places[lane] = rows[outcomes.members[lane]] + outcomes.walls[lane]
    values[lane] = if delay < 0 { trap_mark } else { min(delay, longest_mark) }
  }

  edit marks = @marks[first..]
  for lane in 0..lanes { marks[places[lane]] = u8(values[lane]) }
  if has_long_delays<w, h>() {
    for lane, delay in outcomes.delays {
      if delay > 0 { @long_delays[first + places[lane]] = u32(delay) }
    }
  }
}

// Which of the 64 walls from this index trap a runner, and which trap or delay one.
pub inline fn Delays.summary(self, first_wall: Size) -> (u64, u64) {
  var merged = [u8(0); 64], at = first_wall
  while at <= @marks.size - 64 {
    marks = @marks[at..at + 64]
    for k in 0..64 { merged[k] |= marks[k] }
    at += @row_size
  }

  (masks.bitmask_x64(k => merged[k] >= trap_mark), masks.bitmask_x64(k => merged[k] != 0))
}
