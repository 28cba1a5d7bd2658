// Finds all of a position's legal walls at once, and how much each would delay every runner.
part of walls

// The legal walls of one position, with their delays. It doesn't change when the race does.
pub type Survey<w, h> {
  pub readonly legal: WallSet<w, h>,
  // The legal walls that delay at least one runner.
  pub readonly delaying: WallSet<w, h>,
  pub readonly runner_count: Size,
  // Each wall index has a row here, with an item for each runner.
  delays: List<u32>,
}

// An empty survey, for Race.survey_into to fill.
pub fn Survey.new() -> Survey<w, h> {
  Survey { legal: WallSet<w, h>.new(), delaying: WallSet<w, h>.new(), runner_count: 0, delays: [] }
}

// How many steps the wall would add to the runner's distance, or none if the wall isn't legal.
pub inline fn Survey.delay(self, wall: Wall, runner: Int) -> Int? {
  require 0 <= runner < @runner_count

  Int(@delays[(try @legal.index_of(wall)) * @runner_count + runner])
}

// Every wall that fits, crosses no other and leaves every runner a route.
pub fn Race.legal_walls(self) -> WallSet<w, h> {
  var legal = WallSet<w, h>.new()
  @legal_walls_into(edit legal)
  legal
}

// Does what legal_walls does, but reuses a set's memory. A search can keep one for each depth.
pub simd fn Race.legal_walls_into(self, edit legal: WallSet<w, h>) {
  require w > 0, h > 0

  simd512.enable()
  legal.resize(@layout.shape_count)
  touched = as_posts(posts_amid(@open).complement())
  var queue = Queue {}
  closed = @open.complement()
  joints = as_posts(@joints)
  for number, stencil in @layout.stencils {
    clear = stencil.clear_of(closed, joints)
    legal.set_pair(number, clear)

    // Only a wall that closes a loop can trap a runner.
    doubtful = clear.within(stencil.closing(touched))
    for runner, track in @tracks {
      cutting = doubtful
        .within(stencil.covering(track.routes.edges(0)))
        .within(stencil.covering(track.routes.edges(1)))
      queue.add(number, runner, cutting, (edit full) => @remove_traps(edit full, edit legal))
    }
  }

  if queue.size > 0 { @remove_traps(edit queue, edit legal) }
}

simd fn Race.remove_traps(self, edit queue: Queue, edit legal: WallSet<w, h>) {
  hint.no_inline()
  simd512.enable()
  @run(edit queue, (wall, _, length) => {
    legal.words[wall >> 6] &= ~(u64(Int(length == 0)) << (wall & 63))
  })
}

// Every legal wall, and how much it would delay each runner.
pub fn Race.survey(self) -> Survey<w, h> {
  var found = Survey<w, h>.new()
  @survey_into(edit found)
  found
}

// Does what survey does, but reuses a survey's memory. A search can keep one for each depth.
pub simd fn Race.survey_into(self, edit found: Survey<w, h>) {
  require w > 0, h > 0

  simd512.enable()
  shape_count = @layout.shape_count
  found.runner_count = @runner_count()
  found.delays.clear()
  found.delays.grow_by(wall_index<w, h>(shape_count, 0) * @runner_count(), 0)
  found.legal.resize(shape_count)
  found.delaying.resize(shape_count)
  found.delaying.words.fill(0)

  var queue = Queue {}
  closed = @open.complement()
  joints = as_posts(@joints)
  for number, stencil in @layout.stencils {
    clear = stencil.clear_of(closed, joints)
    found.legal.set_pair(number, clear)
    for runner, track in @tracks {
      cutting = clear
        .within(stencil.covering(track.routes.edges(0)))
        .within(stencil.covering(track.routes.edges(1)))
      queue.add(number, runner, cutting, (edit full) => @measure(edit full, edit found))
    }
  }

  if queue.size > 0 { @measure(edit queue, edit found) }

  // A wall that delays one runner may have turned out to trap another.
  for i, edit word in found.delaying.words { word &= found.legal.words[i] }
}

simd fn Race.measure(self, edit queue: Queue, edit found: Survey<w, h>) {
  hint.no_inline()
  simd512.enable()
  @run(edit queue, (wall, runner, length) => {
    delay = max(length - @tracks[runner].routes.length, 0)
    found.delays[wall * found.runner_count + runner] = u32(delay)
    found.delaying.words[wall >> 6] |= u64(Int(delay > 0)) << (wall & 63)
    found.legal.words[wall >> 6] &= ~(u64(Int(length == 0)) << (wall & 63))
  })
}

// The walls that are waiting to be tried, each against one runner.
type Queue { walls: [u32; 80] = [0; 80], runners: [u32; 80] = [0; 80], size: Size = 0 }

inline fn Queue.add<w, h>(
  edit self,
  stencil: Int,
  runner: Int,
  anchors: Anchors<w, h>,
  run: fn(edit Queue),
) {
  for i in 0..anchors.words.size {
    for lane in 0..4 {
      first = wall_index<w, h>(2 * stencil + lane / 2, 128 * i + lane % 2)
      var rest = anchors.words[i][lane]
      while rest != 0 {
        @walls[@size] = u32(first + 2 * rest.trailing_zeros())
        @runners[@size] = u32(runner)
        @size += 1
        rest &= rest - 1
        if @size == 64 { run(edit self) }
      }
    }
  }
}

// Floods for each trial in the queue, and empties it.
inline fn Race.run(self, edit queue: Queue, report: fn(Int, Int, Int)) {
  size = queue.size
  (last_wall, last_runner) = (queue.walls[size - 1], queue.runners[size - 1])
  for lane in 0..lanes {
    queue.walls[size + lane] = last_wall
    queue.runners[size + lane] = last_runner
  }

  table = @layout.edges[..]
  for at in 0..size by lanes {
    walls = queue.walls[at..at + lanes]
    runners = queue.runners[at..at + lanes]
    maze = Maze<w, h, lanes>.from_arms(arm => {
      Bits<w, h, lanes>.from_words(
        (i, lane) => @open.words[i][arm] & ~table[walls[lane]].words[i][arm]
      )
    })

    starts = LaneCells { even: @gather(runners, 0), odd: @gather(runners, 1) }
    goals = LaneCells { even: @gather(runners, 2), odd: @gather(runners, 3) }
    lengths = flood(maze, starts, goals)
    for lane in 0..lanes { report(walls[lane], runners[lane], Int(lengths[lane])) }
  }

  queue.size = 0
}

inline fn Race.gather(self, runners: [u32], end: Int) -> Bits<w, h, lanes> {
  Bits<w, h, lanes>.from_words((i, lane) => @ends[runners[lane]].words[i][end])
}
