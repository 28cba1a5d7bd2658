// Finds all of a position's legal walls at once, and how much each would delay every runner.
part of walls

// The legal walls of one position, with their delays. It doesn't change when the race does.
pub type Survey<w, h> {
  pub readonly legal: WallSet<w, h>,
  // The legal walls that delay at least one runner.
  pub readonly delaying: WallSet<w, h>,
  pub readonly runner_count: Size,
  // Each runner has a row here, with a mark for each wall index.
  marks: List<u8>,
  // This has the same rows, but only on a board that's large enough for a delay to overflow a mark.
  long_delays: List<u32>,
}

// A mark is a wall's delay, up to the longest that fits, or else says that the wall traps the
// runner.
type Mark = Int where 0 <= it <= trap_mark

const longest_mark = 127
const trap_mark = 128

inline fn has_long_delays<w, h>() -> Bool { w * h > longest_mark + 1 }

// An empty survey, for Race.survey_into to fill.
pub fn Survey.new() -> Survey<w, h> {
  Survey {
    legal: WallSet<w, h>.new(),
    delaying: WallSet<w, h>.new(),
    runner_count: 0,
    marks: [],
    long_delays: [],
  }
}

// How many steps the wall would add to the runner's distance, or none if the wall isn't legal.
pub inline fn Survey.delay(self, wall: Wall, runner: Int) -> Int? {
  require 0 <= runner < @runner_count

  at = runner * @legal.index_count() + (try @legal.index_of(wall))
  if has_long_delays<w, h>() { Int(@long_delays[at]) } else { Int(@marks[at]) }
}

// Every wall that fits, crosses no other and leaves every runner a route.
pub fn Race.legal_walls(self) -> WallSet<w, h> {
  var legal = WallSet<w, h>.new()
  @legal_walls_into(edit legal)
  legal
}

// Does what legal_walls does, but reuses a set's memory. A search can keep one for each depth.
pub simd fn Race.legal_walls_into(self, edit legal: WallSet<w, h>) {
  simd512.enable()
  legal.resize(@layout.shape_count)
  closing = @groups.closing(@layout.stencils.size)
  var trials = Trials.new()
  for squad in 0..@layout.squad_goals.size {
    for number, stencil in @layout.stencils {
      clear = stencil.clear_of(@open, @joints)
      if squad == 0 { legal.set_pair(number, clear) }

      // Only a wall that closes a loop can trap a runner.
      doubtful = clear.within(closing[number])
      if doubtful.is_empty() { continue }
      @queue<usual_traps>(
        edit trials,
        squad,
        number,
        doubtful,
        (edit full) => @remove_traps(squad, edit full, edit legal),
      )
    }

    if not trials.is_empty() { @remove_traps(squad, edit trials, edit legal) }
  }
}

// How many trials of each kind a word of anchors seldom exceeds.
const usual_traps = 3
const usual_delays = 6

// Queues each doubtful wall for the runners whose two routes it cuts. A wall that misses a route
// leaves the runner that route, and so can't delay or trap it.
inline fn Race.queue<w, h, usual>(
  self,
  edit trials: Trials,
  squad: Int,
  stencil: Size,
  doubtful: Anchors<w, h>,
  run: fn(edit Trials),
) {
  for member, routes in @routes[squad_size * squad..].first_items(squad_size) {
    trials.set_member(member, routes.start, routes.length)
    cutting =
      @layout.stencils[stencil].covering_both(edges_among(routes.first), edges_among(routes.second))
    trials.add<w, h, usual>(stencil, doubtful.within(cutting), member, run)
  }
}

simd fn Race.remove_traps(self, squad: Int, edit trials: Trials, edit legal: WallSet<w, h>) {
  hint.no_inline()
  simd512.enable()
  edit words = legal.words[..]
  trials.run(@open, @layout.edges, @layout.squad_goals[squad], outcomes => {
    var places = [0; lanes], kept = [u64(0); lanes]
    for lane in 0..lanes {
      places[lane] = outcomes.walls[lane] >> 6
      bit = u64(1) << (outcomes.walls[lane] & 63)
      kept[lane] = ~(if outcomes.delays[lane] < 0 { bit } else { 0 })
    }

    for lane in 0..lanes { words[places[lane]] &= kept[lane] }
  })
}

// Every legal wall, and how much it would delay each runner.
pub fn Race.survey(self) -> Survey<w, h> {
  var found = Survey<w, h>.new()
  @survey_into(edit found)
  found
}

// Does what survey does, but reuses a survey's memory. A search can keep one for each depth.
pub simd fn Race.survey_into(self, edit found: Survey<w, h>) {
  simd512.enable()
  found.reset(@layout.shape_count, @runner_count())
  var trials = Trials.new()
  for squad in 0..@layout.squad_goals.size {
    for number, stencil in @layout.stencils {
      clear = stencil.clear_of(@open, @joints)
      found.legal.set_pair(number, clear)
      @queue<usual_delays>(
        edit trials,
        squad,
        number,
        clear,
        (edit full) => @mark_delays(squad, edit full, edit found),
      )
    }

    if not trials.is_empty() { @mark_delays(squad, edit trials, edit found) }
  }

  found.read_marks()
}

inline fn Survey.reset(edit self, shape_count: Size, runner_count: Size) {
  @legal.resize(shape_count)
  @delaying.resize(shape_count)
  @runner_count = runner_count
  size = @legal.index_count() * runner_count
  if @marks.size == size { @marks.fill(0) } else { @marks = List.filled(size, 0) }
  if has_long_delays<w, h>() {
    @long_delays.clear()
    @long_delays.grow_by(size, 0)
  }
}

simd fn Race.mark_delays(self, squad: Int, edit trials: Trials, edit found: Survey<w, h>) {
  hint.no_inline()
  simd512.enable()
  row_size = Int(u32(found.legal.index_count()))
  first = squad_size * squad * row_size
  edit marks = found.marks[first..]
  rows: [Size; squad_size] = [0, row_size, 2 * row_size, 3 * row_size]
  trials.run(@open, @layout.edges, @layout.squad_goals[squad], outcomes => {
    var places = [0; lanes], values: [Mark; lanes] = [0; lanes]
    for lane in 0..lanes {
      delay = outcomes.delays[lane]
      places[lane] = rows[outcomes.members[lane]] + outcomes.walls[lane]
      values[lane] = if delay < 0 { trap_mark } else { min(delay, longest_mark) }
    }

    for lane in 0..lanes { marks[places[lane]] = u8(values[lane]) }
    if has_long_delays<w, h>() {
      for lane, delay in outcomes.delays {
        if delay > 0 { found.long_delays[first + places[lane]] = u32(delay) }
      }
    }
  })
}

// Takes the traps out of the legal walls, and fills in the delaying ones.
inline fn Survey.read_marks(edit self) {
  row_size = @legal.index_count()
  for i, edit legal in @legal.words {
    var merged = [u8(0); 64], at = 64 * i
    while at <= @marks.size - 64 {
      marks = @marks[at..at + 64]
      for k in 0..64 { merged[k] |= marks[k] }
      at += row_size
    }

    legal &= ~masks.bitmask_x64(k => merged[k] >= trap_mark)
    @delaying.words[i] = legal & masks.bitmask_x64(k => merged[k] != 0)
  }
}
