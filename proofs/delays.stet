// Where a delay is kept, and what its mark says.
part of delays

spec fn mark_of(delay: Int) -> Int {
  if delay < 0 { trap_mark } else { min(delay, longest_mark) }
}

// The last of the first few lanes that writes to this place.
spec fn last_lane(places: [Int; lanes], count: Int, at: Int) -> Int? {
  require count <= lanes
  claim if result is some(k) {
    0 <= k < count and places[k] == at
  } else {
    every k in 0..count { places[k] != at }
  }

  if count <= 0 { return none }
  if places[count - 1] == at { count - 1 } else { last_lane(places, count - 1, at) }
}

proof fn one_place_each(
  size: Int,
  count: Int,
  runner: Int,
  wall: Int,
  other_runner: Int,
  other_wall: Int,
) {
  require 0 <= wall < size, 0 <= other_wall < size, 0 <= runner < count
  claim 0 <= runner * size + wall < count * size
  claim (runner * size + wall == other_runner * size + other_wall)
    == (runner == other_runner and wall == other_wall)
}

proof fn entry_is_recorded<w, h>(
  before: Delays<w, h>,
  after: Delays<w, h>,
  squad: Int,
  outcomes: Outcomes,
  places: [Int; lanes],
  runner: Int,
  wall: Int,
) {
  spec size = before.row_size
  spec first = squad_size * squad * size

  require squad >= 0, after.runner_count == before.runner_count, after.row_size == size
  require every k in 0..lanes {
    outcomes.walls[k] < size
      and squad_size * squad + outcomes.members[k] < before.runner_count
      and outcomes.delays[k] < w * h
      and places[k] == outcomes.members[k] * size + outcomes.walls[k]
  }

  require every at in 0..after.marks.size {
    after.marks[at]
      == if last_lane(places, lanes, at - first) is some(k) {
        mark_of(outcomes.delays[k])
      } else {
        before.marks[at]
      }
  }

  require if has_long_delays<w, h>() {
    every at in 0..after.marks.size {
      after.long_delays[at]
        == if last_lane(places, lanes, at - first) is some(k) {
          max(outcomes.delays[k], 0)
        } else {
          before.long_delays[at]
        }
    }
  }

  claim is_recorded(before, after, squad, outcomes, runner, wall)

  unfold before.entry(runner, wall)
  unfold after.entry(runner, wall)
  if 0 <= runner < before.runner_count and 0 <= wall < size {
    at = runner * size + wall
    one_place_each(size, before.runner_count, runner, wall, 0, 0)
    prove every k in 0..lanes {
      (places[k] == at - first) == outcomes.is_for(k, wall, runner - squad_size * squad)
    } by {
      one_place_each(
        size,
        before.runner_count,
        runner,
        wall,
        squad_size * squad + outcomes.members[k],
        outcomes.walls[k],
      )
    }

    if last_lane(places, lanes, at - first) is some(k) {
      prove outcomes.is_for(k, wall, runner - squad_size * squad)
        and after.entry(runner, wall) == max(outcomes.delays[k], -1)
    }
  }
}

// Whether the byte sums up the first few runners' marks for a wall.
spec fn is_merged<w, h>(delays: Delays<w, h>, count: Int, wall: Int, merged: u8) -> Bool {
  (merged >= trap_mark) == (any r in 0..count { delays.entry(r, wall) < 0 })
    and (merged != 0) == (any r in 0..count { delays.entry(r, wall) != 0 })
}

proof fn merge<w, h>(delays: Delays<w, h>, runner: Int, wall: Int, merged: u8, mark: u8) {
  require 0 <= runner < delays.runner_count,
    0 <= wall < delays.row_size,
    delays.marks.get(runner * delays.row_size + wall) == mark
  require is_merged(delays, runner, wall, merged)
  claim is_merged(delays, runner + 1, wall, merged | mark)

  prove (delays.entry(runner, wall) < 0) == (mark >= trap_mark)
    and (delays.entry(runner, wall) != 0) == (mark != 0)
}
