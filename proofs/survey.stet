// Why the trials that a survey runs are enough, and what they show.
part of walls

// What building a wall does to a runner: it adds this many steps, or traps it if that's negative.
spec fn Race.is_outcome(self, index: Int, runner: Int, delay: Int) -> Bool {
  opaque

  claim if result { 0 <= runner < @routes.size }

  0 <= index < @layout.edges.size
    and 0 <= runner < @routes.size
    and if delay < 0 {
      not @trip_past(index, runner).has_route()
    } else {
      delay < w * h and @trip_past(index, runner).takes(@routes[runner].length + delay)
    }
}

spec fn Race.traps(self, index: Int, runner: Int) -> Bool { @is_outcome(index, runner, -1) }

proof fn outcome_is<w, h>(race: Race<w, h>, index: Int, runner: Int, delay: Int) {
  claim if race.is_outcome(index, runner, delay) {
    race.traps(index, runner) == (delay < 0) and delay < w * h
  }
}

spec fn wall_at<w, h>(index: Int) -> Wall {
  require 0 <= index < 1 << 60

  Wall { shape: index / number_count<w, h>(), x: x_of<w, h>(index), y: y_of<w, h>(index) }
}

proof fn index_is_a_wall<w, h>(race: Race<w, h>, index: Int) {
  require 0 <= index < number_count<w, h>() * race.layout.shapes.size
  claim index < 1 << 60 and wall_at<w, h>(index).shape == index / number_count<w, h>()
  claim geometry.fits_at(
    race.layout.cells,
    race.segments(wall_at<w, h>(index)),
    index % number_count<w, h>(),
  )
    == fits(
      race.layout.cells,
      race.segments(wall_at<w, h>(index)),
      x_of<w, h>(index),
      y_of<w, h>(index),
    )
  claim index_of<w, h>(wall_at<w, h>(index)) == index
  claim if not race.layout.edges[index].is_blank() { race.has_place_for(wall_at<w, h>(index)) }
}

// What a flood around the wall finds is the wall's outcome.
proof fn length_is_outcome<w, h>(race: Race<w, h>, index: Int, runner: Int, delay: Int) {
  spec trip = race.trip_past(index, runner)

  require race.is_worth_trying(index, runner)

  claim not trip.arrives(0)
  claim if floods.is_length(trip, race.routes[runner].length + delay) {
    race.is_outcome(index, runner, delay)
  }

  length = race.routes[runner].length + delay
  wall = wall_at<w, h>(index)
  edges = race.layout.edges[index]
  route.spared(race.open.without(edges), race.open, edges, race.routes[runner].first)
  trips.walls_never_help(trip, race.trip(runner, race.open), 0)
  trips.one_distance(race.trip(runner, race.open), race.routes[runner].length, 0)
  if trip.takes(length) {
    trips.one_distance(race.trip(runner, race.open), race.routes[runner].length, length)
    index_is_a_wall(race, index)
    journey_with_wall(race, wall, runner)
    journeys.is_shorter_than_the_board(race.journey_with(wall, runner), race.layout.cells, length)
  }
}

spec fn Race.is_worth_trying(self, index: Int, runner: Int) -> Bool {
  @is_clear(index) and 0 <= runner < @routes.size and @routes[runner].length > 0
}

// Whether each trial in the queue is for one of the squad's runners, as that runner is now.
spec fn Race.is_ready(self, trials: Trials, squad: Int) -> Bool {
  opaque
  squad >= 0 and every i: AnyInt {
    every member in 0..squad_size {
      runner = squad_size * squad + member
      if trials.has(i.n, member) {
        @is_worth_trying(i.n, runner)
          and trials.has_member(member, @routes[runner].start, @routes[runner].length)
      }
    }
  }
}

// Whether it would still be ready with these walls added for one member.
spec fn Race.is_ready_for(
  self,
  trials: Trials,
  squad: Int,
  member: Int,
  walls: Anchors<w, h>,
  stencil: Int,
) -> Bool {
  runner = squad_size * squad + member
  @is_ready(trials, squad)
    and 0 <= runner < @routes.size
    and trials.has_member(member, @routes[runner].start, @routes[runner].length)
    and every i: AnyInt {
      if has_wall(walls, stencil, i.n) { @is_worth_trying(i.n, runner) }
    }
}

// Whether these are the stencil's clear walls.
spec fn Race.are_clear(self, anchors: Anchors<w, h>, stencil: Int) -> Bool {
  opaque
  every i: AnyInt {
    has_wall(anchors, stencil, i.n) == (stencil_of<w, h>(i.n) == stencil and @is_clear(i.n))
  }
}

spec fn Race.are_some_clear(self, anchors: Anchors<w, h>, stencil: Int) -> Bool {
  every i: AnyInt {
    if has_wall(anchors, stencil, i.n) { @is_clear(i.n) }
  }
}

// The stencil that a wall belongs to stands for its shape, if the wall fits.
proof fn stencil_has<w, h>(race: Race<w, h>, index: Int) {
  spec stencil = race.layout.stencils[stencil_of<w, h>(index)]
  spec side = index / number_count<w, h>() % 2

  require index >= 0, stencil_of<w, h>(index) < race.layout.stencils.size

  claim stencil.fits_at(side, index % number_count<w, h>())
    == (index < number_count<w, h>() * race.layout.shapes.size
      and not race.layout.edges[index].is_blank())
  claim if stencil.fits_at(side, index % number_count<w, h>()) {
    stencil.stands_for(side, race.layout.shapes[index / number_count<w, h>()].segments)
  }

  shape = index / number_count<w, h>()
  prove layout.is_half(stencil, side, race.layout.cells, race.layout.shapes, shape)
  unfold layout.is_half(stencil, side, race.layout.cells, race.layout.shapes, shape)
  if shape < race.layout.shapes.size {
    if race.has_place_for(wall_at<w, h>(index)) { tables_have(race.layout, wall_at<w, h>(index)) }
  }
}

proof fn clear_wall_is<w, h>(race: Race<w, h>, index: Int) {
  spec anchor = index % number_count<w, h>()

  require 0 <= index < number_count<w, h>() * race.layout.shapes.size,
    not race.layout.edges[index].is_blank()

  claim race.is_clear(index)
    == (not geometry.covers(
      race.open.complement(),
      race.layout.shapes[index / number_count<w, h>()].segments,
      anchor,
    )
      and not geometry.fills(
        race.joints,
        race.layout.shapes[index / number_count<w, h>()].segments,
        anchor,
      ))
  claim geometry.are_edges_of(
    race.layout.edges[index],
    race.layout.shapes[index / number_count<w, h>()].segments,
    anchor,
  )

  index_is_a_wall(race, index)
  room_is_in_tables(race, wall_at<w, h>(index))
}

// A clear wall that misses either of a runner's routes doesn't delay it.
proof fn uncut_is_no_delay<w, h>(
  race: Race<w, h>,
  index: Int,
  runner: Int,
  first: Edges<w, h>,
  second: Edges<w, h>,
) {
  spec segments = race.layout.shapes[index / number_count<w, h>()].segments
  spec anchor = index % number_count<w, h>()

  require race.is_clear(index), 0 <= runner < race.routes.size
  require are_among(first, race.routes[runner].first), are_among(second, race.routes[runner].second)

  claim if geometry.covers(first, segments, anchor) and geometry.covers(second, segments, anchor) {
    race.routes[runner].length > 0
  } else {
    race.is_outcome(index, runner, 0)
  }

  routes = race.routes[runner]
  edges = race.layout.edges[index]
  geometry.edges_meet(edges, segments, anchor, first)
  prove overlap(edges, first) == cuts(edges, routes.first)
  prove overlap(edges, second) == cuts(edges, routes.second)
  route.missed_route_is_no_delay(
    routes,
    race.open,
    race.layout.goals[runner],
    edges,
    race.open.without(edges),
  )
  unfold is_shortest(routes, race.open, race.layout.goals[runner])
}

spec fn are_among<w, h>(edges: Edges<w, h>, cells: Cells<w, h>) -> Bool {
  every arm in 0..4 {
    every b: AnyInt { edges.holds(arm, b.n) == is_among(cells, arm, b.n) }
  }
}

// Whether the table has the wall's outcome for the runner.
spec fn Race.is_settled(self, delays: Delays<w, h>, index: Int, runner: Int) -> Bool {
  @is_outcome(index, runner, delays.entry(runner, index))
}

spec fn Race.is_sized(self, delays: Delays<w, h>) -> Bool {
  delays.runner_count == @routes.size
    and delays.row_size == number_count<w, h>() * @layout.shapes.size
}

// Whether whatever has changed in the table is now right.
spec fn Race.improves(self, before: Delays<w, h>, after: Delays<w, h>) -> Bool {
  every i: AnyInt {
    every r: AnyInt {
      after.entry(r.n, i.n) == before.entry(r.n, i.n) or @is_settled(after, i.n, r.n)
    }
  }
}

// Whether each entry is right, or else is still 0.
spec fn Race.is_right_or_blank(self, delays: Delays<w, h>) -> Bool {
  every i: AnyInt {
    every r: AnyInt { delays.entry(r.n, i.n) == 0 or @is_settled(delays, i.n, r.n) }
  }
}

spec fn Race.will_settle(
  self,
  delays: Delays<w, h>,
  trials: Trials,
  squad: Int,
  index: Int,
  member: Int,
) -> Bool {
  @is_settled(delays, index, squad_size * squad + member) or trials.has(index, member)
}

spec fn Race.has_settled(self, delays: Delays<w, h>, runner_count: Int) -> Bool {
  every i: AnyInt {
    every r in 0..min(runner_count, @routes.size) {
      if @is_clear(i.n) { @is_settled(delays, i.n, r) }
    }
  }
}

// Whether the set has the clear walls of the first few stencils.
spec fn Race.has_clear_walls(self, set: WallSet<w, h>, stencil_count: Int) -> Bool {
  every i: AnyInt {
    if stencil_of<w, h>(i.n) < stencil_count { set.has_index(i.n) == @is_clear(i.n) }
  }
}

spec fn Race.fits_set(self, set: WallSet<w, h>) -> Bool {
  64 * set.words.size == number_count<w, h>() * @layout.shapes.size
}

spec fn Race.fits_survey(self, found: Survey<w, h>) -> Bool {
  @fits_set(found.legal)
    and @fits_set(found.delaying)
    and found.runner_count == @routes.size
    and @is_sized(found.delays)
}

proof fn trial_is_right<w, h>(race: Race<w, h>, trials: Trials, squad: Int, at: Int, delay: Int) {
  spec index = trials.wall_at(at)
  spec runner = squad_size * squad + trials.member_at(at)

  require race.is_ready(trials, squad), trials.size > 0, 0 <= squad < race.layout.squad_goals.size
  require every trip: Trip {
    if trials.is_trip(at, trip, race.open, race.layout.edges, race.layout.squad_goals[squad]) {
      floods.is_length(trip, trials.distance_at(at) + delay)
    }
  }

  claim race.is_clear(index) and race.is_outcome(index, runner, delay)

  length_is_outcome(race, index, runner, delay)
}

proof fn outcomes_are_settled<w, h>(
  race: Race<w, h>,
  before: Delays<w, h>,
  after: Delays<w, h>,
  squad: Int,
  outcomes: Outcomes,
) {
  require every lane in 0..lanes {
    race.is_outcome(
      outcomes.walls[lane],
      squad_size * squad + outcomes.members[lane],
      outcomes.delays[lane],
    )
  }

  require every r: AnyInt {
    every i: AnyInt { delays.is_recorded(before, after, squad, outcomes, r.n, i.n) }
  }

  claim race.improves(before, after)
  claim every lane in 0..lanes {
    race.is_settled(after, outcomes.walls[lane], squad_size * squad + outcomes.members[lane])
  }

  prove every lane in 0..lanes {
    race.is_outcome(
      outcomes.walls[lane],
      squad_size * squad + outcomes.members[lane],
      max(outcomes.delays[lane], -1),
    )
  }
}

spec fn sums_up<w, h>(
  delays: Delays<w, h>,
  word: Int,
  clear: u64,
  legal: u64,
  delaying: u64,
) -> Bool {
  opaque
  every k in 0..64 {
    has_bit(legal, k)
        == (has_bit(clear, k)
          and every r in 0..delays.runner_count { delays.entry(r, 64 * word + k) >= 0 })
      and has_bit(delaying, k)
        == (has_bit(legal, k)
          and any r in 0..delays.runner_count { delays.entry(r, 64 * word + k) != 0 })
  }
}

spec fn is_summed_up<w, h>(found: Survey<w, h>, clear: WallSet<w, h>, index: Int) -> Bool {
  found.legal.has_index(index)
      == (clear.has_index(index)
        and every r in 0..found.runner_count { found.delays.entry(r, index) >= 0 })
    and found.delaying.has_index(index)
      == (found.legal.has_index(index)
        and any r in 0..found.runner_count { found.delays.entry(r, index) != 0 })
}

proof fn legal_by_index<w, h>(race: Race<w, h>, legal: WallSet<w, h>) {
  require race.fits_set(legal)
  require every i: AnyInt {
    legal.has_index(i.n)
      == (race.is_clear(i.n) and every r in 0..race.routes.size { not race.traps(i.n, r) })
  }

  claim race.has_legal_walls(legal)

  prove every i: AnyInt {
    if race.is_clear(i.n) { x_of<w, h>(i.n) < w and y_of<w, h>(i.n) < h }
  } by {
    index_is_a_wall(race, i.n)
  }

  prove every wall: Wall { legal.holds(wall) == race.allows(wall) } by {
    rule_is_in_tables(race, wall)
    index = index_of<w, h>(wall)
    if race.is_clear(index) {
      prove every r in 0..race.routes.size {
        race.traps(index, r) == not race.trip_past(index, r).has_route()
      }
    }
  }
}

proof fn survey_by_index<w, h>(race: Race<w, h>, found: Survey<w, h>) {
  require race.fits_set(found.legal),
    race.fits_set(found.delaying),
    found.runner_count == race.routes.size,
    race.has_settled(found.delays, race.routes.size)
  require every i: AnyInt {
    found.legal.has_index(i.n)
      == (race.is_clear(i.n) and every r in 0..race.routes.size { found.delays.entry(r, i.n) >= 0 })
  }

  require every i: AnyInt {
    found.delaying.has_index(i.n)
      == (found.legal.has_index(i.n)
        and any r in 0..race.routes.size { found.delays.entry(r, i.n) != 0 })
  }

  claim race.is_surveyed_by(found)

  prove every i: AnyInt {
    every r in 0..race.routes.size {
      if race.is_clear(i.n) { race.traps(i.n, r) == (found.delays.entry(r, i.n) < 0) }
    }
  }

  legal_by_index(race, found.legal)
  prove every wall: Wall {
    every r in 0..race.routes.size {
      if found.legal.holds(wall) {
        race.journey_with(wall, r).takes(race.routes[r].length + found.steps_added(wall, r))
      }
    }
  } by {
    index = index_of<w, h>(wall)
    prove found.delays.entry(r, index) >= 0 and race.is_settled(found.delays, index, r)
    journey_with_wall(race, wall, r)
  }
}

// A clear wall that isn't in its stencil's mask closes no loop, and so traps nobody.
proof fn unmasked_is_no_trap<w, h>(race: Race<w, h>, mask: Anchors<w, h>, index: Int, runner: Int) {
  spec stencil = stencil_of<w, h>(index)

  require race.is_clear(index),
    groups.is_mask(mask, race.layout.stencils[stencil], race.groups.groups),
    not has_wall(mask, stencil, index)

  claim not race.traps(index, runner)

  wall = wall_at<w, h>(index)
  index_is_a_wall(race, index)
  stencil_has(race, index)
  if 0 <= runner < race.routes.size {
    journey_is_trip(race, runner)
    journey_with_wall(race, wall, runner)
    loops.no_loop_traps_nobody(
      race.journey_with(wall, runner),
      race.layout.cells,
      race.groups.groups,
    )
  }
}

// Whether the set has only lost walls, and each of those traps someone.
spec fn Race.only_loses_traps(self, before: [u64], after: [u64]) -> Bool {
  after.size == before.size and every i: AnyInt {
    if has_index_in(after, i.n) {
      has_index_in(before, i.n)
    } else {
      not has_index_in(before, i.n) or @is_a_trap(i.n)
    }
  }
}

spec fn Race.is_a_trap(self, index: Int) -> Bool {
  any runner in 0..@routes.size { @traps(index, runner) }
}

// Whether the set has the first few stencils' clear walls, apart from some that trap someone.
spec fn Race.has_candidates(self, set: WallSet<w, h>, stencil_count: Int) -> Bool {
  every i: AnyInt {
    if stencil_of<w, h>(i.n) < stencil_count {
      if set.has_index(i.n) { @is_clear(i.n) } else { not @is_clear(i.n) or @is_a_trap(i.n) }
    }
  }
}

spec fn Race.is_missed(self, words: [u64], index: Int, runner: Int) -> Bool {
  has_index_in(words, index) and @traps(index, runner)
}

spec fn Race.will_catch(
  self,
  set: WallSet<w, h>,
  trials: Trials,
  squad: Int,
  index: Int,
  member: Int,
) -> Bool {
  not @is_missed(set.words, index, squad_size * squad + member) or trials.has(index, member)
}

spec fn Race.has_caught(self, set: WallSet<w, h>, runner_count: Int) -> Bool {
  every i: AnyInt {
    every r in 0..runner_count { not @is_missed(set.words, i.n, r) }
  }
}

proof fn traps_are_removed<w, h>(
  race: Race<w, h>,
  before: [u64],
  after: [u64],
  squad: Int,
  outcomes: Outcomes,
) {
  require after.size == before.size
  require every lane in 0..lanes {
    race.is_outcome(
      outcomes.walls[lane],
      squad_size * squad + outcomes.members[lane],
      outcomes.delays[lane],
    )
  }

  require every i: AnyInt {
    has_index_in(after, i.n)
      == (has_index_in(before, i.n) and not is_trap_among(outcomes, lanes, i.n))
  }

  claim race.only_loses_traps(before, after)
  claim every lane in 0..lanes {
    not race.is_missed(after, outcomes.walls[lane], squad_size * squad + outcomes.members[lane])
  }
}

spec fn is_trap_among(outcomes: Outcomes, count: Int, index: Int) -> Bool {
  any lane in 0..min(count, lanes) { outcomes.walls[lane] == index and outcomes.delays[lane] < 0 }
}
