// The legal walls of one position, and how much each would delay every runner.
import ./bits { Bits }
import ./layout { wall_index }
import ./setup { Wall }
import ./wall_set { WallSet }

pub type Survey<w, h> {
  pub readonly legal: WallSet<w, h>,
  // The legal walls that delay at least one runner.
  pub readonly delaying: WallSet<w, h>,
  pub readonly runner_count: Size,
  // Each wall index has a row here, with an item for each runner.
  delays: List<u32>,
}

pub fn Survey.new() -> Survey<w, h> {
  Survey { legal: WallSet<w, h>.new(), delaying: WallSet<w, h>.new(), runner_count: 0, delays: [] }
}

// How many steps the wall would add to the runner's distance, or none if the wall isn't legal.
pub fn Survey.delay(self, wall: Wall, runner: Int) -> Int? {
  require 0 <= runner < @runner_count

  if not @legal.has(wall) { return none }
  Int(@delays[@slot(wall.shape, w * wall.y + wall.x, runner)])
}

// Starts again, taking each shape's clear anchors as legal and as delaying nobody.
internal inline fn Survey.reset(
  edit self,
  shape_count: Size,
  runner_count: Size,
  clear_anchors: fn(Int) -> Bits<w, h>,
) {
  @legal.by_shape.clear()
  @delaying.by_shape.clear()
  for shape in 0..shape_count {
    @legal.by_shape.push(clear_anchors(shape))
    @delaying.by_shape.push(Bits<w, h>.empty())
  }

  @runner_count = runner_count
  @delays.clear()
  @delays.grow_by(shape_count * w * h * runner_count, 0)
}

// Records one wall's effect on one runner. A delay of none means that the runner is trapped.
internal inline fn Survey.record(edit self, shape: Int, anchor: Int, runner: Int, delay: Int?) {
  steps = delay else {
    @legal.by_shape[shape].remove(anchor)
    return
  }

  @delays[@slot(shape, anchor, runner)] = u32(steps)
  @delaying.by_shape[shape].add_if(anchor, steps > 0)
}

// A wall may have been found to delay one runner, and to trap another.
internal inline fn Survey.finish(edit self) {
  for shape, legal in @legal.by_shape {
    @delaying.by_shape[shape] = @delaying.by_shape[shape].within(legal)
  }
}

inline fn Survey.slot(self, shape: Int, anchor: Int, runner: Int) -> Int {
  wall_index<w, h>(shape, anchor) * @runner_count + runner
}
