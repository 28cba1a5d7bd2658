// Finds all of a position's legal walls at once, and how much each would delay every runner.
part of walls

// The legal walls of one position, with their delays. It doesn't change when the race does.
pub type Survey<w, h> {
  pub readonly legal: WallSet<w, h>,
  // The legal walls that delay at least one runner.
  pub readonly delaying: WallSet<w, h>,
  pub readonly runner_count: Size,
  // Each wall index has a row here, with an item for each runner.
  delays: List<u32>,
}

// An empty survey, for Race.survey_into to fill.
pub fn Survey.new() -> Survey<w, h> {
  Survey { legal: WallSet<w, h>.new(), delaying: WallSet<w, h>.new(), runner_count: 0, delays: [] }
}

// How many steps the wall would add to the runner's distance, or none if the wall isn't legal.
pub fn Survey.delay(self, wall: Wall, runner: Int) -> Int? {
  require 0 <= runner < @runner_count

  if not @legal.has(wall) { return none }
  Int(@delays[wall_index<w, h>(wall.shape, w * wall.y + wall.x) * @runner_count + runner])
}

// Every wall that fits, crosses no other and leaves every runner a route.
pub fn Race.legal_walls(self) -> WallSet<w, h> {
  var legal = WallSet<w, h>.new()
  @legal_walls_into(edit legal)
  legal
}

// Does what legal_walls does, but reuses a set's memory. A search can keep one for each depth.
pub fn Race.legal_walls_into(self, edit legal: WallSet<w, h>) {
  // Only a wall that closes a loop can trap a runner.
  @find_legal(edit legal, shape => @groups.closing(shape), (_, _) => {})
}

// Every legal wall, and how much it would delay each runner.
pub fn Race.survey(self) -> Survey<w, h> {
  var found = Survey<w, h>.new()
  @survey_into(edit found)
  found
}

// Does what survey does, but reuses a survey's memory. A search can keep one for each depth.
pub fn Race.survey_into(self, edit found: Survey<w, h>) {
  stencils = @layout.stencils
  runner_count = @runner_count()
  found.runner_count = runner_count
  found.delays.clear()
  found.delays.grow_by(stencils.size * w * h * runner_count, 0)
  found.delaying.by_shape.clear()
  found.delaying.by_shape.grow_by(stencils.size, Bits<w, h>.empty())

  @find_legal(
    edit found.legal,
    shape => stencils[shape].fits,
    (trial, delay) => {
      Trial { shape, anchor, runner } = trial
      found.delays[wall_index<w, h>(shape, anchor) * runner_count + runner] = u32(delay)
      found.delaying.by_shape[shape].add_if(anchor, delay > 0)
    },
  )

  // A wall that delays one runner may have turned out to trap another.
  for shape, edit anchors in found.delaying.by_shape {
    anchors = anchors.within(found.legal.by_shape[shape])
  }
}

// Fills `legal`. A wall that misses a runner's route leaves it that route, and so can't delay or
// trap it. The others are flooded if they're among a shape's `suspects`, which have to include all
// that may close a loop. Each flood that gets through is reported with its delay.
inline fn Race.find_legal(
  self,
  edit legal: WallSet<w, h>,
  suspects: fn(Int) -> Bits<w, h>,
  report: fn(Trial, Int),
) {
  var queue = Queue { floods: Floods<w, h>.new() }
  open = @open()
  legal.by_shape.clear()
  for shape, stencil in @layout.stencils {
    clear = stencil.clear_of(@built)
    legal.by_shape.push(clear)
    doubtful = clear.within(suspects(shape))
    if doubtful.is_empty() { continue }
    for runner, track in @tracks {
      start = Bits<w, h>.single(track.at)
      doubtful.within(stencil.covering(track.route.edges)).each(anchor => {
        wall = @layout.footprints[wall_index<w, h>(shape, anchor)]
        queue.trials[queue.floods.size] = Trial { shape, anchor, runner }
        queue.floods.add(open.without(wall.edges), start, @goals[runner])
        if queue.floods.size == lanes { @settle(edit queue, edit legal, report) }
      })
    }
  }

  if queue.floods.size > 0 { @settle(edit queue, edit legal, report) }
}

// One wall, which is being tried against one runner.
type Trial { shape: Int = 0, anchor: Int = 0, runner: Int = 0 }

// The floods that are waiting to run, and what each lane's is for.
type Queue<w, h> { floods: Floods<w, h>, trials: [Trial; lanes] = [Trial {}; lanes] }

inline fn Race.settle(
  self,
  edit queue: Queue<w, h>,
  edit legal: WallSet<w, h>,
  report: fn(Trial, Int),
) {
  size = queue.floods.size
  distances = queue.floods.run()
  for lane, trial in queue.trials[..size] {
    if distances.get(lane) is some(distance) {
      report(trial, distance - @tracks[trial.runner].route.length)
    } else {
      legal.by_shape[trial.shape].remove(trial.anchor)
    }
  }
}
