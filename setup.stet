// How a game describes its board, its wall shapes and its runners.
part proofs/setup

// A square of the board. (0, 0) is at the top left, x grows to the right and y grows downward.
pub data Cell { x: Int, y: Int }

// One unit of wall, along the top or the left side of the cell at (x, y).
pub data Segment { side: Side, x: Size, y: Size }

pub type Side = top | left

// The form of a wall, such as a line or an L. Each way of turning it is a separate shape.
pub type Shape { pub readonly segments: List<Segment> }
  claim @segments.size > 0
  claim every j in 0..@segments.size {
    every i in 0..j { @segments[i] != @segments[j] }
  }
  // It's as far up and to the left as it can go.
  claim (any s in @segments { s.x == 0 }) and any s in @segments { s.y == 0 }

// One of the setup's shapes, moved right by x and down by y.
pub data Wall { shape: Int, x: Int, y: Int }

// A runner has a route if it can reach any one of its goals.
pub data Runner { start: Cell, goals: List<Cell> }

// Holes are cells that are missing from the board's rectangle.
pub data Setup { shapes: List<Shape>, runners: List<Runner>, holes: List<Cell> = [] }

// Makes a shape from its segments. They are moved as far up and to the left as they can go, and
// sorted, so that it doesn't matter where the shape was drawn or in what order.
pub fn Shape.of(segments: [Segment]) -> Shape {
  require not segments.is_empty()
  claim any corner: Cell { result.is_drawn_as(segments, corner) }

  var x = segments[0].x, y = segments[0].y
  for segment in segments {
    invariant (any s in segments { s.x == x }) and any s in segments { s.y == y }

    (x, y) = (min(x, segment.x), min(y, segment.y))
  }

  moved = segments.map(s => Segment { side: s.side, x: s.x - x, y: s.y - y })

  // Games keep the rules' key in files, and it depends on this order.
  sorted = Set.of(moved).keys().sorted_by(s => (s.y, s.x, s.side is :left))
  shape = Shape { segments: sorted }
  prove shape.is_drawn_as(segments, Cell { x, y })
  shape
}

// Whether the shape has just these segments, once its top left corner is put at that cell's.
spec fn Shape.is_drawn_as(self, drawn: [Segment], corner: Cell) -> Bool {
  (every d in drawn {
    any s in @segments { s.lands_on(d, corner) }
  })
    and every s in @segments {
      any d in drawn { s.lands_on(d, corner) }
    }
}

spec fn Segment.lands_on(self, other: Segment, corner: Cell) -> Bool {
  @side == other.side and corner.x + @x == other.x and corner.y + @y == other.y
}

// A straight wall that starts above the cell where it's placed, and runs to the right.
pub fn Shape.horizontal(length: Size) -> Shape {
  require length > 0
  claim every s: Segment {
    result.segments.has(s) == (s.side is :top and s.x < length and s.y == 0)
  }

  Shape { segments: List.filled_by(length, x => Segment { side: :top, x, y: 0 }) }
}

// A straight wall that starts to the left of the cell where it's placed, and runs down.
pub fn Shape.vertical(length: Size) -> Shape {
  require length > 0
  claim every s: Segment {
    result.segments.has(s) == (s.side is :left and s.x == 0 and s.y < length)
  }

  Shape { segments: List.filled_by(length, y => Segment { side: :left, x: 0, y }) }
}

// A point where grid lines meet, which is named for the cell whose top left corner it is.
internal data Post { x: Int, y: Int }

internal spec fn Segment.touches(self, post: Post) -> Bool {
  (post.x == @x and post.y == @y)
    or if @side is :top {
      post.x == @x + 1 and post.y == @y
    } else {
      post.x == @x and post.y == @y + 1
    }
}

internal spec fn is_post(segments: [Segment], post: Post) -> Bool {
  any segment in segments { segment.touches(post) }
}

internal spec fn is_joint(segments: [Segment], post: Post) -> Bool {
  opaque
  segments.count(segment => segment.touches(post)) >= 2
}

internal fn Segment.ends(self) -> [Post; 2] {
  claim every post: Post { result.has(post) == @touches(post) }

  start = Post { x: @x, y: @y }
  match @side {
    :top => [start, Post { x: @x + 1, y: @y }]
    :left => [start, Post { x: @x, y: @y + 1 }]
  }
}

// The segments that touch each post.
fn by_post(segments: [Segment]) -> Map<Post, List<Segment>> {
  claim every post: Post { result.has(post) == is_post(segments, post) }
  claim every post, touching in result { touching == segments.filter(s => s.touches(post)) }

  var posts = Map<Post, List<Segment>>()
  for done, segment in segments {
    invariant every post: Post { posts.has(post) == is_post(segments[..done], post) }
    invariant every post, touching in posts {
      touching == segments[..done].filter(s => s.touches(post))
    }

    for post in segment.ends() { posts.get_or_insert(post, []).push(segment) }
  }

  posts
}

// Every post that the segments touch.
internal fn posts_of(segments: [Segment]) -> List<Post> {
  claim every post: Post { result.has(post) == is_post(segments, post) }

  by_post(segments).keys()
}

// The posts where two or more of the segments meet. Walls cross if they share one.
internal fn joints_of(segments: [Segment]) -> List<Post> {
  claim every post: Post { result.has(post) == is_joint(segments, post) }

  posts = by_post(segments)
  prove every post, touching in posts { (touching.size >= 2) == is_joint(segments, post) }
  posts.filter((_, touching) => touching.size >= 2).keys()
}

// Whether each end of each segment meets another segment.
internal spec fn is_closed(segments: [Segment]) -> Bool {
  opaque
  every s in segments {
    every post: Post {
      if s.touches(post) {
        any t in segments { t != s and t.touches(post) }
      }
    }
  }
}

// Whether some of the segments make a loop.
internal spec fn encloses(segments: [Segment]) -> Bool {
  opaque
  any part: List<Segment> {
    part.size > 0 and is_closed(part) and every s in part { segments.has(s) }
  }
}

// Whether the segments enclose anything. Trimming loose ends leaves only loops, and a trim can only
// loosen another segment at one of its own ends.
internal fn has_loop(segments: [Segment]) -> Bool {
  claim result or not encloses(segments)
  claim terminates

  touching = by_post(segments)
  var rest = Set.of(segments), waiting = touching.keys()
  while waiting.pop() is some(post) {
    decreases 3 * rest.size + waiting.size
    invariant every part: List<Segment> {
      if is_closed(part) and every s in part { segments.has(s) } {
        every s in part { rest.has(s) }
      }
    }

    [loose] = touching[post].filter(segment => rest.has(segment)) else continue
    rest.swap_remove(loose)
    waiting.extend(loose.ends())
  }

  not rest.is_empty()
}
