// Runs several floods side by side, one in each lane of a vector.
//
// A single flood is a long chain of steps that each wait for the last, and it ends on a branch that
// can't be predicted. Lanes share both costs. Each loop over the lanes here is one vector
// instruction per operation, as long as it touches single words and never builds a Bits.
import ./bits { Bits, lowered_word, raised_word }
import ./edges { Edges }

// This fills one vector with AVX-512, or two with AVX2.
pub const lanes = 8

type Row = [u64; lanes]

// One bitboard for each lane. rows[i][lane] is word i of that lane's.
type Rows<w, h> = [Row; (w * h + 63) / 64]

pub type Floods<w, h> {
  open_top: Rows<w, h>,
  open_left: Rows<w, h>,
  goals: Rows<w, h>,
  starts: Rows<w, h>,
  pub readonly size: Size,
}

// How each lane's flood ended.
pub type Distances { steps: Row, unreached: Row }

// The length of the lane's shortest route, or none if it has no route.
pub inline fn Distances.get(self, lane: Int) -> Int? {
  if @unreached[lane] == 0 { Int(@steps[lane]) } else { none }
}

inline fn empty_rows<w, h>() -> Rows<w, h> { [[u64(0); lanes]; (w * h + 63) / 64] }

pub inline fn Floods.new() -> Floods<w, h> {
  empty = empty_rows<w, h>()
  Floods { open_top: empty, open_left: empty, goals: empty, starts: empty, size: 0 }
}

// Queues a flood in the next lane.
pub inline fn Floods.add(edit self, open: Edges<w, h>, start: Bits<w, h>, goals: Bits<w, h>) {
  require @size < lanes

  for i in 0..@goals.size {
    @open_top[i][@size] = open.top.words[i]
    @open_left[i][@size] = open.left.words[i]
    @goals[i][@size] = goals.words[i]
    @starts[i][@size] = start.words[i]
  }

  @size += 1
}

// Floods every queued lane until it reaches its start or stops growing, and empties the queue.
pub simd fn Floods.run(edit self) -> Distances {
  // A lane's word is all ones while its flood hasn't reached the start. Idle lanes begin at 0.
  var unreached = [u64(0); lanes], steps = [u64(0); lanes], reached = copy @goals
  for lane in 0..lanes {
    unreached[lane] = if lane < @size { u64.max_value() } else { 0 }
  }

  loop {
    next = @spread(reached)
    var arrived = [u64(0); lanes], grown = [u64(0); lanes], busy: u64 = 0
    for i in 0..reached.size {
      for lane in 0..lanes {
        arrived[lane] |= reached[i][lane] & @starts[i][lane]
        grown[lane] |= next[i][lane] ^ reached[i][lane]
      }
    }

    for lane in 0..lanes {
      unreached[lane] = if arrived[lane] == 0 { unreached[lane] } else { 0 }
      steps[lane] = steps[lane] -% unreached[lane]  // Taking away all ones adds 1.
      busy |= unreached[lane] & grown[lane]
    }

    if busy == 0 { break }
    reached = next
  }

  @size = 0
  Distances { steps, unreached }
}

// The cells that have been reached, with their neighbors across open edges.
inline fn Floods.spread(self, reached: Rows<w, h>) -> Rows<w, h> {
  var going_up = empty_rows<w, h>(), going_left = empty_rows<w, h>(), next = empty_rows<w, h>()
  for i in 0..reached.size {
    for lane in 0..lanes {
      going_up[i][lane] = reached[i][lane] & @open_top[i][lane]
      going_left[i][lane] = reached[i][lane] & @open_left[i][lane]
    }
  }

  for i in 0..reached.size {
    for lane in 0..lanes {
      from_above = raised_word(i, w, at => word_or_zero(reached, at, lane)) & @open_top[i][lane]
      from_left = raised_word(i, 1, at => word_or_zero(reached, at, lane)) & @open_left[i][lane]
      from_below = lowered_word(i, w, at => word_or_zero(going_up, at, lane))
      from_right = lowered_word(i, 1, at => word_or_zero(going_left, at, lane))
      next[i][lane] = reached[i][lane] | from_above | from_left | from_below | from_right
    }
  }

  next
}

inline fn word_or_zero<n>(rows: [Row; n], i: Int, lane: Int) -> u64 {
  if 0 <= i < n { rows[i][lane] } else { 0 }
}
