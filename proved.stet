// Laws about several calls, each as a function that makes them. Users can't import this file.
import ./rings { AnyInt }
import ./wall_set { index_of }
import ./walls { Cell, Position, Race, Setup, Wall, WallSet }

pub type Turn = build(Wall) | move(Int, Cell) | both(Int, Cell, Wall) | set(Position)

// A wall is accepted exactly if it was offered, and each runner is then as much further from home
// as the survey said. This uses only what a caller can see.
pub fn foresee_then_place<w, h>(edit race: Race<w, h>, wall: Wall, runner: Int) -> Bool {
  require w > 0, h > 0, 0 <= runner < race.runner_count()
  claim result

  is_offered = race.legal_walls().has(wall)
  survey = race.survey()
  delay = survey.delay(wall, runner)
  distance = race.distance(runner)
  if survey.legal.has(wall) != is_offered { return false }
  spec before = race
  race.place(wall) catch _ {
    return not is_offered and delay is none and not survey.delaying.has(wall)
  }

  proof walls.delay_comes_true(before, race, wall, runner, delay else 0)
  is_offered
    and delay == race.distance(runner) - distance
    and (delay == 0 or survey.delaying.has(wall))
}

// A cell that the runner could move to and a wall that's offered make one turn, unless that wall
// would trap the runner on that cell. This too uses only what a caller can see.
pub fn look_then_do_both<w, h>(edit race: Race<w, h>, runner: Int, to: Cell, wall: Wall) -> Bool {
  require w > 0, h > 0, 0 <= runner < race.runner_count()
  claim result

  if not race.legal_walls().has(wall) { return true }
  race.move_runner(runner, to) catch _ { return true }
  race.undo()

  turns = race.turn_count()
  race.move_and_place(runner, to, wall) catch reason { return reason == :traps(runner) }
  race.turn_count() == turns + 1
}

// A loop over a set visits each of its walls once, and no others. `count` says how many that is.
pub fn listed<w, h>(set: WallSet<w, h>) -> List<Wall> {
  require w > 0, h > 0
  claim if set.is_tidy() {
    every wall: Wall { result.has(wall) == set.holds(wall) }
  }

  claim every j in 0..result.size {
    every i in 0..j { index_of<w, h>(result[i]) < index_of<w, h>(result[j]) }
  }

  claim result.size == set.count()

  var all = List<Wall>()
  for wall in set.walls() {
    invariant all.size + _rest.left_count() == set.count()
    invariant every seen in all {
      wall_set.is_on_grid<w, h>(seen) and set.has_index(index_of<w, h>(seen))
    }

    invariant every i: AnyInt {
      set.has_index(i.n) == (_rest.has_left(i.n) or any seen in all { index_of<w, h>(seen) == i.n })
    }

    invariant every seen in all {
      every i: AnyInt {
        if _rest.has_left(i.n) { index_of<w, h>(seen) < i.n }
      }
    }

    all.push(wall)
  }

  prove every seen in all {
    if set.is_tidy() { set.holds(seen) }
  } by {
    wall_set.index_is_unique<w, h>(seen, seen)
  }

  prove every wall: Wall {
    every seen in all {
      if set.holds(wall) and index_of<w, h>(seen) == index_of<w, h>(wall) { seen == wall }
    }
  }

  all
}

// Two sets are equal exactly if they have the same walls, wherever each came from.
pub fn are_equal<w, h>(a: WallSet<w, h>, b: WallSet<w, h>) -> Bool {
  require w > 0, h > 0
  claim if a.is_tidy() and b.is_tidy() {
    result == every wall: Wall { a.holds(wall) == b.holds(wall) }
  }

  proof {
    if a.is_tidy() and b.is_tidy() and every wall: Wall { a.holds(wall) == b.holds(wall) } {
      prove every i: AnyInt { a.has_index(i.n) == b.has_index(i.n) } by {
        wall_set.walls_decide_bits(a, b, i.n)
      }
    }
  }

  a == b
}

// A search leaves the race exactly as it found it, however deep it goes and whatever is refused.
pub fn search<w, h>(edit race: Race<w, h>, turns: [Turn]) {
  require w > 0, h > 0
  decreases turns.size
  claim identical(race, old race)

  for i, turn in turns {
    match turn {
      :build(wall) => race.place(wall) catch _ { continue }
      :move(runner, to) => race.move_runner(runner, to) catch _ { continue }
      :both(runner, to, wall) => race.move_and_place(runner, to, wall) catch _ { continue }
      :set(position) => race.set_position(position) catch _ { continue }
    }

    // allow(deep-input): nothing runs this.
    search(edit race, turns[i + 1..])
    race.undo()
  }
}

// Races on one board that read as the same position give the same answers, whatever led each of
// them there.
pub fn agree<w, h>(a: Race<w, h>, b: Race<w, h>, wall: Wall, runner: Int) -> Bool {
  require w > 0, h > 0, 0 <= runner < a.runner_count()
  claim if a.has_board_of(b) { result }

  position = a.read_position()
  if b.read_position() != position { return true }
  (ours, theirs) = (a.survey().delay(wall, runner), b.survey().delay(wall, runner))
  proof {
    if a.has_board_of(b) {
      walls.are_twins(a, b, position)
      walls.same_delay(a, b, position, wall, runner, ours else 0, theirs else 0)
    }
  }

  a.key() == b.key()
    and a.distance(runner) == b.distance(runner)
    and a.legal_walls().has(wall) == b.legal_walls().has(wall)
    and ours == theirs
}

// A saved game can always be loaded, by any race on that board, and then reads as it was saved.
pub fn save_then_load<w, h>(saved: Race<w, h>, edit race: Race<w, h>) -> Bool {
  require w > 0, h > 0
  claim if (old race).has_board_of(saved) { result }

  position = saved.read_position()
  proof {
    if race.has_board_of(saved) { walls.accepts_its_own(race, saved, position) }
  }

  race.set_position(position) catch _ { return false }
  race.read_position() == position
}

// A race that forgets has no turns, and gives the answers that it gave before. Later turns can be
// taken back as far as that position.
pub fn forget_then_search<w, h>(
  edit race: Race<w, h>,
  turns: [Turn],
  wall: Wall,
  runner: Int,
) -> Bool {
  require w > 0, h > 0, 0 <= runner < race.runner_count()
  claim result

  before = copy race
  race.forget_past()
  search(edit race, turns)
  race.turn_count() == 0
    and race.read_position() == before.read_position()
    and agree(race, before, wall, runner)
}

pub type Call = play(Turn) | undo | forget

// Races that were started with the same rules have the same key for them, whatever is played.
pub fn keep_their_rules<w, h>(game: Setup, other: Setup, calls: [Call]) -> Bool {
  require w > 0, h > 0
  claim if succeeds and walls.have_same_rules(game, other) { result }

  (start, rival) = (Race<w, h>.new(game), Race<w, h>.new(other))
  proof {
    if walls.have_same_rules(game, other) { walls.same_rules_key(start, rival, game, other) }
  }

  var race = copy start
  for call in calls {
    // The key comes from the tables alone, and no call changes them.
    invariant race.has_board_of(start)

    match call {
      :play(:build(wall)) => race.place(wall) catch _ {}
      :play(:move(runner, to)) => race.move_runner(runner, to) catch _ {}
      :play(:both(runner, to, wall)) => race.move_and_place(runner, to, wall) catch _ {}
      :play(:set(position)) => race.set_position(position) catch _ {}
      :undo => race.undo()
      :forget => race.forget_past()
    }
  }

  race.rules_key() == rival.rules_key()
}

// Claims are proved for the sizes that something calls them with.
pub fn on_each_board(game: Setup, turns: [Turn], wall: Wall) {
  try_all<1, 1>(game, turns, wall)
  try_all<5, 4>(game, turns, wall)
  try_all<7, 7>(game, turns, wall)
  try_all<8, 8>(game, turns, wall)
  try_all<9, 9>(game, turns, wall)
  try_all<11, 11>(game, turns, wall)
  try_all<11, 14>(game, turns, wall)
  try_all<13, 13>(game, turns, wall)
  try_all<17, 17>(game, turns, wall)
  try_all<19, 19>(game, turns, wall)
  try_all<64, 64>(game, turns, wall)
  try_all<1, 128>(game, turns, wall)
  try_all<2, 64>(game, turns, wall)
  try_all<67, 3>(game, turns, wall)
  try_all<127, 2>(game, turns, wall)
  try_all<131, 3>(game, turns, wall)
}

fn try_all<w, h>(game: Setup, turns: [Turn], wall: Wall) {
  var race = Race<w, h>.new(game)

  // Nothing else cites this, and it has to be proved for each size.
  proof walls.only_segments_have_to_fit(race, wall)
  start = copy race
  search(edit race, turns)
  _ = save_then_load(start, edit race)
  _ = keep_their_rules<w, h>(game, game, turns.map(turn => Call.play(turn)))
  _ = listed(race.legal_walls())
  _ = are_equal(race.legal_walls(), WallSet<w, h>.new())
  if race.runner_count() > 0 {
    _ = race.can_step(race.position(0), Cell { x: wall.x, y: wall.y })
    _ = agree(race, start, wall, 0)
    _ = forget_then_search(edit race, turns, wall, 0)
    _ = foresee_then_place(edit race, wall, 0)
    _ = look_then_do_both(edit race, 0, Cell { x: wall.x, y: wall.y }, wall)
  }
}
