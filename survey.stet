// Finds all of a position's legal walls at once, and how much each would delay every runner.
part of walls

// The legal walls of one position, with their delays. It doesn't change when the race does.
pub type Survey<w, h> {
  pub readonly legal: WallSet<w, h>,
  // The legal walls that delay at least one runner.
  pub readonly delaying: WallSet<w, h>,
  pub readonly runner_count: Size,
  delays: Delays<w, h>,
  // Knowing these sizes agree takes the guards out of a caller's loop over `delay`.
} where delays.runner_count == runner_count and delays.row_size == 64 * legal.words.size

// An empty survey, for Race.survey_into to fill.
pub fn Survey.new() -> Survey<w, h> {
  Survey {
    legal: WallSet<w, h>.new(),
    delaying: WallSet<w, h>.new(),
    runner_count: 0,
    delays: Delays<w, h>.new(),
  }
}

// How many steps the wall would add to the runner's distance, or none if the wall isn't legal.
pub inline fn Survey.delay(self, wall: Wall, runner: Int) -> Int? {
  require 0 <= runner < @runner_count
  claim if @legal.is_whole() { (result is not none) == @legal.holds(wall) }
  claim if result is some(steps) and @steps_added(wall, runner) >= 0 {
    steps == @steps_added(wall, runner)
  }

  @delays.get(runner, try @legal.index_of(wall))
}

// Every wall that fits, crosses no other and leaves every runner a route.
pub fn Race.legal_walls(self) -> WallSet<w, h> {
  claim @has_legal_walls(result)

  var legal = WallSet<w, h>.new()
  @legal_walls_into(edit legal)
  legal
}

// Does what legal_walls does, but reuses a set's memory. A search can keep one for each depth.
pub simd fn Race.legal_walls_into(self, edit legal: WallSet<w, h>) {
  claim @has_legal_walls(legal)

  simd512.enable()
  legal.resize(@layout.shapes.size)
  closing = @groups.closing(@layout.stencils.size)
  var trials = Trials.new()
  for squad in 0..@layout.squad_goals.size {
    invariant @fits_set(legal) and trials.size == 0 and @has_caught(legal, squad_size * squad)
    invariant squad == 0 or @has_candidates(legal, @layout.stencils.size)

    for number in 0..@layout.stencils.size {
      invariant @fits_set(legal)
        and @is_ready(trials, squad)
        and @has_caught(legal, squad_size * squad)
      invariant @has_candidates(legal, if squad == 0 { number } else { @layout.stencils.size })
      invariant every i: AnyInt {
        every m in 0..squad_size {
          if stencil_of<w, h>(i.n) < number { @will_catch(legal, trials, squad, i.n, m) }
        }
      }

      clear = @clear_walls(number)
      if squad == 0 { legal.set_pair(number, clear) }
      prove @has_candidates(legal, if squad == 0 { number + 1 } else { @layout.stencils.size })
      doubtful = @closing_loops(clear, number, closing[number])
      if doubtful.is_empty() { continue }
      @queue_traps(edit trials, squad, number, doubtful, edit legal)
    }

    if not trials.is_empty() { @remove_traps(squad, edit trials, edit legal) }
  }

  proof legal_by_index(self, legal)
}

// Only a wall that closes a loop can trap a runner.
inline fn Race.closing_loops(
  self,
  walls: Anchors<w, h>,
  stencil: Size,
  mask: Anchors<w, h>,
) -> Anchors<w, h> {
  proved require @are_some_clear(walls, stencil) and stencil < @layout.stencils.size
  proved require groups.is_mask(mask, @layout.stencils[stencil], @groups.groups)
  claim @are_some_clear(result, stencil)
  claim every i: AnyInt {
    every r: AnyInt {
      if has_wall(walls, stencil, i.n) and @traps(i.n, r.n) {
        has_wall(result, stencil, i.n) and not result.is_blank()
      }
    }
  }

  closing = walls.within(mask)

  prove every i: AnyInt {
    every r: AnyInt {
      if has_wall(walls, stencil, i.n) and not has_wall(mask, stencil, i.n) { not @traps(i.n, r.n) }
    }
  } by {
    unmasked_is_no_trap(self, mask, i.n, r.n)
  }

  closing
}

// How many trials of each kind a word of anchors seldom exceeds.
const usual_traps = 3
const usual_delays = 6

// A stencil's walls that fit, and neither overlap nor cross another.
inline fn Race.clear_walls(self, stencil: Size) -> Anchors<w, h> {
  claim @are_clear(result, stencil)

  clear = @layout.stencils[stencil].clear_of(@open, @joints)
  prove every i: AnyInt {
    has_wall(clear, stencil, i.n) == (stencil_of<w, h>(i.n) == stencil and @is_clear(i.n))
  } by {
    if stencil_of<w, h>(i.n) == stencil {
      stencil_has(self, i.n)
      if i.n < number_count<w, h>() * @layout.shapes.size and not @layout.edges[i.n].is_blank() {
        clear_wall_is(self, i.n)
      }
    }
  }

  clear
}

// Those of the walls that cut both of a runner's routes. A wall that misses a route leaves the
// runner that route, and so can't delay or trap it.
inline fn Race.cutting(self, walls: Anchors<w, h>, stencil: Size, runner: Size) -> Anchors<w, h> {
  proved require @are_some_clear(walls, stencil)
  claim every i: AnyInt {
    if has_wall(result, stencil, i.n) { @is_worth_trying(i.n, runner) }
  }

  claim every i: AnyInt {
    if has_wall(walls, stencil, i.n) {
      has_wall(result, stencil, i.n) or @is_outcome(i.n, runner, 0)
    }
  }

  routes = @routes[runner]
  (first, second) = (edges_among(routes.first), edges_among(routes.second))
  cutting = walls.within(@layout.stencils[stencil].covering_both(first, second))

  prove every i: AnyInt {
    if has_wall(walls, stencil, i.n) {
      if has_wall(cutting, stencil, i.n) { routes.length > 0 } else { @is_outcome(i.n, runner, 0) }
    }
  } by {
    stencil_has(self, i.n)
    uncut_is_no_delay(self, i.n, runner, first, second)
  }

  cutting
}

inline fn Race.member_count(self, squad: Size) -> Int {
  min(squad_size, @routes.size - squad_size * squad)
}

// Queues each doubtful wall for the squad's runners that it might trap.
inline fn Race.queue_traps(
  self,
  edit trials: Trials,
  squad: Size,
  stencil: Size,
  doubtful: Anchors<w, h>,
  edit legal: WallSet<w, h>,
) {
  proved require @is_ready(trials, squad) and @are_some_clear(doubtful, stencil)
  claim @is_ready(trials, squad) and @only_loses_traps(old legal.words, legal.words)
  claim every i: AnyInt {
    every m in 0..squad_size {
      if (old trials).has(i.n, m) or has_wall(doubtful, stencil, i.n) {
        @will_catch(legal, trials, squad, i.n, m)
      }
    }
  }

  for member in 0..@member_count(squad) {
    invariant @is_ready(trials, squad) and @only_loses_traps(old legal.words, legal.words)
    invariant every i: AnyInt {
      every m in 0..squad_size {
        if (old trials).has(i.n, m) or (m < member and has_wall(doubtful, stencil, i.n)) {
          @will_catch(legal, trials, squad, i.n, m)
        }
      }
    }

    runner = squad_size * squad + member
    trials.set_member(member, @routes[runner].start, @routes[runner].length)
    var walls = @cutting(doubtful, stencil, runner)
    prove every i: AnyInt {
      if @is_outcome(i.n, runner, 0) { not @traps(i.n, runner) }
    } by {
      outcome_is(self, i.n, runner, 0)
    }

    if not trials.add<w, h, usual_traps>(stencil, edit walls, member) {
      @overflow_traps(edit trials, squad, stencil, member, walls, edit legal)
    }
  }
}

// Runs a full queue, as often as it takes to add the rest of the walls. This is rare, so it goes a
// trial at a time. A second copy of the unrolled way would cost its caller its AVX-512 version.
simd fn Race.overflow_traps(
  self,
  edit trials: Trials,
  squad: Size,
  stencil: Size,
  member: Member,
  rest: Anchors<w, h>,
  edit legal: WallSet<w, h>,
) {
  proved require @is_ready_for(trials, squad, member, rest, stencil)
  claim @is_ready(trials, squad) and @only_loses_traps(old legal.words, legal.words)
  claim every i: AnyInt {
    every m in 0..squad_size {
      if (old trials).has(i.n, m) or (m == member and has_wall(rest, stencil, i.n)) {
        @will_catch(legal, trials, squad, i.n, m)
      }
    }
  }

  simd512.enable()
  var walls = copy rest
  loop {
    invariant @is_ready_for(trials, squad, member, walls, stencil)
      and @only_loses_traps(old legal.words, legal.words)
    invariant every i: AnyInt {
      every m in 0..squad_size {
        if (old trials).has(i.n, m) or (m == member and has_wall(rest, stencil, i.n)) {
          @will_catch(legal, trials, squad, i.n, m)
            or (m == member and has_wall(walls, stencil, i.n))
        }
      }
    }

    @remove_traps(squad, edit trials, edit legal)
    if trials.add<w, h, 0>(stencil, edit walls, member) { return }
  }
}

// Floods for as many of the queue's trials as there are lanes.
inline fn Race.run(self, trials: Trials, squad: Size, at: Size) -> Outcomes {
  proved require @is_ready(trials, squad) and trials.is_padded() and at < trials.size
  claim every lane in 0..lanes {
    result.is_for(lane, trials.wall_at(at + lane), trials.member_at(at + lane))
  }

  claim every lane in 0..lanes {
    @is_clear(result.walls[lane])
      and @is_outcome(
        result.walls[lane],
        squad_size * squad + result.members[lane],
        result.delays[lane],
      )
  }

  outcomes = trials.run(at, @open, @layout.edges, @layout.squad_goals[squad])
  prove every lane in 0..lanes {
    @is_clear(outcomes.walls[lane])
      and @is_outcome(
        outcomes.walls[lane],
        squad_size * squad + outcomes.members[lane],
        outcomes.delays[lane],
      )
  } by {
    trial_is_right(self, trials, squad, at + lane, outcomes.delays[lane])
  }

  outcomes
}

simd fn Race.remove_traps(self, squad: Size, edit trials: Trials, edit legal: WallSet<w, h>) {
  proved require @is_ready(trials, squad)
  claim trials.size == 0
    and trials.has_members_of(old trials)
    and @only_loses_traps(old legal.words, legal.words)
  claim every i: AnyInt {
    every m in 0..squad_size {
      if (old trials).has(i.n, m) { not @is_missed(legal.words, i.n, squad_size * squad + m) }
    }
  }

  simd512.enable()
  trials.pad()
  prove @is_ready(trials, squad)
  edit words = legal.words[..]
  var at: Size = 0
  while at < trials.size {
    invariant @only_loses_traps(old legal.words, words)
    invariant every k in 0..at {
      not @is_missed(words, trials.wall_at(k), squad_size * squad + trials.member_at(k))
    }

    outcomes = @run(trials, squad, at)
    spec before = words
    take_out_traps(edit words, outcomes)
    proof traps_are_removed(self, before, words, squad, outcomes)

    at += lanes
  }

  trials.clear()
}

inline fn take_out_traps(edit words: [u64], outcomes: Outcomes) {
  claim every i: AnyInt {
    has_index_in(words, i.n)
      == (has_index_in(old words, i.n) and not is_trap_among(outcomes, lanes, i.n))
  }

  var places = [0; lanes], kept = [u64(0); lanes]
  for lane in 0..lanes {
    places[lane] = outcomes.walls[lane] >> 6
    bit = u64(1) << (outcomes.walls[lane] & 63)
    kept[lane] = ~(if outcomes.delays[lane] < 0 { bit } else { 0 })
  }

  for lane in 0..lanes {
    invariant every i: AnyInt {
      has_index_in(words, i.n)
        == (has_index_in(old words, i.n) and not is_trap_among(outcomes, lane, i.n))
    }

    words[places[lane]] &= kept[lane]
  }
}

// Every legal wall, and how much it would delay each runner.
pub fn Race.survey(self) -> Survey<w, h> {
  claim @is_surveyed_by(result)

  var found = Survey<w, h>.new()
  @survey_into(edit found)
  found
}

// Does what survey does, but reuses a survey's memory. A search can keep one for each depth.
pub simd fn Race.survey_into(self, edit found: Survey<w, h>) {
  claim @is_surveyed_by(found)

  simd512.enable()
  found.reset(@layout.shapes.size, @runner_count())
  var trials = Trials.new()
  for squad in 0..@layout.squad_goals.size {
    invariant @is_right_or_blank(found.delays) and @has_settled(found.delays, squad_size * squad)
    invariant squad == 0 or @has_clear_walls(found.legal, @layout.stencils.size)

    for number in 0..@layout.stencils.size {
      invariant @fits_survey(found) and @is_ready(trials, squad)
      invariant @is_right_or_blank(found.delays) and @has_settled(found.delays, squad_size * squad)
      invariant @has_clear_walls(found.legal, number)
      invariant every i: AnyInt {
        every m in 0..@member_count(squad) {
          if @is_clear(i.n) and stencil_of<w, h>(i.n) < number {
            @will_settle(found.delays, trials, squad, i.n, m)
          }
        }
      }

      clear = @clear_walls(number)
      found.legal.set_pair(number, clear)
      @queue_delays(edit trials, squad, number, clear, edit found.delays)
    }

    if not trials.is_empty() { @record_delays(squad, edit trials, edit found.delays) }
  }

  found.sum_up()
  proof survey_by_index(self, found)
}

// Takes the walls that trap someone out of the clear ones, and finds those that delay someone.
inline fn Survey.sum_up(edit self) {
  proved require @delaying.words.size == @legal.words.size
  claim @legal.words.size == old @legal.words.size and @delaying.words.size == @legal.words.size
  claim @delays == old @delays and @runner_count == old @runner_count
  claim every i: AnyInt { is_summed_up(self, old @legal, i.n) }

  for i in 0..@legal.words.size {
    invariant every j in i..@legal.words.size { @legal.words[j] == (old @legal).words[j] }
    invariant every j in 0..i {
      sums_up(@delays, j, (old @legal).words[j], @legal.words[j], @delaying.words[j])
    }

    (trapping, hindering) = @delays.summary(64 * i)
    legal = @legal.words[i] & ~trapping
    prove sums_up(@delays, i, @legal.words[i], legal, legal & hindering)
    @legal.words[i] = legal
    @delaying.words[i] = legal & hindering
  }
}

// Queues each clear wall for the squad's runners that it might delay.
inline fn Race.queue_delays(
  self,
  edit trials: Trials,
  squad: Size,
  stencil: Size,
  clear: Anchors<w, h>,
  edit delays: Delays<w, h>,
) {
  proved require @is_ready(trials, squad)
    and @are_some_clear(clear, stencil)
    and @is_sized(delays)
    and @is_right_or_blank(delays)
  claim @is_ready(trials, squad) and @is_sized(delays) and @improves(old delays, delays)
  claim every i: AnyInt {
    every m in 0..@member_count(squad) {
      if (old trials).has(i.n, m) or has_wall(clear, stencil, i.n) {
        @will_settle(delays, trials, squad, i.n, m)
      }
    }
  }

  for member in 0..@member_count(squad) {
    invariant @is_ready(trials, squad) and @is_sized(delays) and @improves(old delays, delays)
    invariant every i: AnyInt {
      every m in 0..squad_size {
        if (old trials).has(i.n, m) or (m < member and has_wall(clear, stencil, i.n)) {
          @will_settle(delays, trials, squad, i.n, m)
        }
      }
    }

    runner = squad_size * squad + member
    trials.set_member(member, @routes[runner].start, @routes[runner].length)
    var walls = @cutting(clear, stencil, runner)
    if not trials.add<w, h, usual_delays>(stencil, edit walls, member) {
      @overflow_delays(edit trials, squad, stencil, member, walls, edit delays)
    }
  }
}

// Runs a full queue, as often as it takes to add the rest of the walls.
simd fn Race.overflow_delays(
  self,
  edit trials: Trials,
  squad: Size,
  stencil: Size,
  member: Member,
  rest: Anchors<w, h>,
  edit delays: Delays<w, h>,
) {
  proved require @is_ready_for(trials, squad, member, rest, stencil) and @is_sized(delays)
  claim @is_ready(trials, squad) and @is_sized(delays) and @improves(old delays, delays)
  claim every i: AnyInt {
    every m in 0..squad_size {
      if (old trials).has(i.n, m) or (m == member and has_wall(rest, stencil, i.n)) {
        @will_settle(delays, trials, squad, i.n, m)
      }
    }
  }

  simd512.enable()
  var walls = copy rest
  loop {
    invariant @is_ready_for(trials, squad, member, walls, stencil)
      and @is_sized(delays)
      and @improves(old delays, delays)
    invariant every i: AnyInt {
      every m in 0..squad_size {
        if (old trials).has(i.n, m) or (m == member and has_wall(rest, stencil, i.n)) {
          @will_settle(delays, trials, squad, i.n, m)
            or (m == member and has_wall(walls, stencil, i.n))
        }
      }
    }

    @record_delays(squad, edit trials, edit delays)
    if trials.add<w, h, 0>(stencil, edit walls, member) { return }
  }
}

simd fn Race.record_delays(self, squad: Size, edit trials: Trials, edit delays: Delays<w, h>) {
  proved require @is_ready(trials, squad) and @is_sized(delays)
  claim trials.size == 0 and trials.has_members_of(old trials)
  claim @is_sized(delays) and @improves(old delays, delays)
  claim every i: AnyInt {
    every m in 0..squad_size {
      if (old trials).has(i.n, m) { @is_settled(delays, i.n, squad_size * squad + m) }
    }
  }

  simd512.enable()
  trials.pad()
  var at: Size = 0
  while at < trials.size {
    invariant every k in 0..at {
      @is_settled(delays, trials.wall_at(k), squad_size * squad + trials.member_at(k))
    }

    outcomes = @run(trials, squad, at)
    spec before = delays

    delays.record(squad, outcomes)
    proof outcomes_are_settled(self, before, delays, squad, outcomes)

    // Each lane's outcome is that of its trial, so these eight are settled too.
    prove every k in at..at + lanes {
      @is_settled(delays, trials.wall_at(k), squad_size * squad + trials.member_at(k))
    } by {
      prove outcomes.is_for(k - at, trials.wall_at(k), trials.member_at(k))
    }

    at += lanes
  }

  // The loop went by position, and every trial in the queue has one.
  proof trials_are_in_order(trials)
  trials.clear()
}

inline fn Survey.reset(edit self, shape_count: Size, runner_count: Size) {
  claim @runner_count == runner_count
    and @delaying.words.size == @legal.words.size
    and 64 * @legal.words.size == number_count<w, h>() * shape_count
  claim every r: AnyInt {
    every i: AnyInt { @delays.entry(r.n, i.n) == 0 }
  }

  @legal.resize(shape_count)
  @delaying.resize(shape_count)
  @runner_count = runner_count
  @delays.reset(runner_count, @legal.index_count())
}
