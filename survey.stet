// Finds all of a position's legal walls at once, and how much each would delay every runner.
part of walls

// The legal walls of one position, with their delays. It doesn't change when the race does.
pub type Survey<w, h> {
  pub readonly legal: WallSet<w, h>,
  // The legal walls that delay at least one runner.
  pub readonly delaying: WallSet<w, h>,
  pub readonly runner_count: Size,
  delays: Delays<w, h>,
  // Knowing these sizes agree takes the guards out of a caller's loop over `delay`.
} where delays.runner_count == runner_count and delays.row_size == 64 * legal.words.size

// An empty survey, for Race.survey_into to fill.
pub fn Survey.new() -> Survey<w, h> {
  Survey {
    legal: WallSet<w, h>.new(),
    delaying: WallSet<w, h>.new(),
    runner_count: 0,
    delays: Delays<w, h>.new(),
  }
}

// How many steps the wall would add to the runner's distance, or none if the wall isn't legal.
pub inline fn Survey.delay(self, wall: Wall, runner: Int) -> Int? {
  require 0 <= runner < @runner_count

  @delays.get(runner, try @legal.index_of(wall))
}

// Every wall that fits, crosses no other and leaves every runner a route.
pub fn Race.legal_walls(self) -> WallSet<w, h> {
  var legal = WallSet<w, h>.new()
  @legal_walls_into(edit legal)
  legal
}

// Does what legal_walls does, but reuses a set's memory. A search can keep one for each depth.
pub simd fn Race.legal_walls_into(self, edit legal: WallSet<w, h>) {
  simd512.enable()
  legal.resize(@layout.shapes.size)
  closing = @groups.closing(@layout.stencils.size)
  var trials = Trials.new()
  for squad in 0..@layout.squad_goals.size {
    for number, stencil in @layout.stencils {
      clear = stencil.clear_of(@open, @joints)
      if squad == 0 { legal.set_pair(number, clear) }

      // Only a wall that closes a loop can trap a runner.
      doubtful = clear.within(closing[number])
      if doubtful.is_empty() { continue }
      @queue<usual_traps>(
        edit trials,
        squad,
        number,
        doubtful,
        (edit full) => @remove_traps(squad, edit full, edit legal),
      )
    }

    if not trials.is_empty() { @remove_traps(squad, edit trials, edit legal) }
  }
}

// How many trials of each kind a word of anchors seldom exceeds.
const usual_traps = 3
const usual_delays = 6

// Queues each doubtful wall for the runners whose two routes it cuts. A wall that misses a route
// leaves the runner that route, and so can't delay or trap it.
inline fn Race.queue<w, h, usual>(
  self,
  edit trials: Trials,
  squad: Int,
  stencil: Size,
  doubtful: Anchors<w, h>,
  run: fn(edit Trials),
) {
  for member, routes in @routes[squad_size * squad..].first_items(squad_size) {
    trials.set_member(member, routes.start, routes.length)
    cutting =
      @layout.stencils[stencil].covering_both(edges_among(routes.first), edges_among(routes.second))
    trials.add<w, h, usual>(stencil, doubtful.within(cutting), member, run)
  }
}

simd fn Race.remove_traps(self, squad: Int, edit trials: Trials, edit legal: WallSet<w, h>) {
  simd512.enable()
  edit words = legal.words[..]
  trials.run(@open, @layout.edges, @layout.squad_goals[squad], outcomes => {
    var places = [0; lanes], kept = [u64(0); lanes]
    for lane in 0..lanes {
      places[lane] = outcomes.walls[lane] >> 6
      bit = u64(1) << (outcomes.walls[lane] & 63)
      kept[lane] = ~(if outcomes.delays[lane] < 0 { bit } else { 0 })
    }

    for lane in 0..lanes { words[places[lane]] &= kept[lane] }
  })
}

// Every legal wall, and how much it would delay each runner.
pub fn Race.survey(self) -> Survey<w, h> {
  var found = Survey<w, h>.new()
  @survey_into(edit found)
  found
}

// Does what survey does, but reuses a survey's memory. A search can keep one for each depth.
pub simd fn Race.survey_into(self, edit found: Survey<w, h>) {
  simd512.enable()
  found.reset(@layout.shapes.size, @runner_count())
  var trials = Trials.new()
  for squad in 0..@layout.squad_goals.size {
    for number, stencil in @layout.stencils {
      clear = stencil.clear_of(@open, @joints)
      found.legal.set_pair(number, clear)
      @queue<usual_delays>(
        edit trials,
        squad,
        number,
        clear,
        (edit full) => @record_delays(squad, edit full, edit found.delays),
      )
    }

    if not trials.is_empty() { @record_delays(squad, edit trials, edit found.delays) }
  }

  for i, edit legal in found.legal.words {
    (trapping, hindering) = found.delays.summary(64 * i)
    legal &= ~trapping
    found.delaying.words[i] = legal & hindering
  }
}

simd fn Race.record_delays(self, squad: Int, edit trials: Trials, edit delays: Delays<w, h>) {
  simd512.enable()
  trials.run(
    @open,
    @layout.edges,
    @layout.squad_goals[squad],
    outcomes => delays.record(squad, outcomes),
  )
}

inline fn Survey.reset(edit self, shape_count: Size, runner_count: Size) {
  @legal.resize(shape_count)
  @delaying.resize(shape_count)
  @runner_count = runner_count
  @delays.reset(runner_count, @legal.index_count())
}
