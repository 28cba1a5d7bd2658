// Sets of the edges between neighboring cells. A wall is one, and so is a route.
import ./bits { Bits }
import ./setup { Segment }

// A cell's bit in `top` is the edge to the cell above it, and in `left`, to the cell on its left.
pub data Edges<w, h> { top: Bits<w, h>, left: Bits<w, h> }

pub inline fn Edges.empty() -> Edges<w, h> {
  Edges { top: Bits<w, h>.empty(), left: Bits<w, h>.empty() }
}

pub fn Edges.add(edit self, segment: Segment) {
  match segment.side {
    :top => @top.add(w * segment.y + segment.x)
    :left => @left.add(w * segment.y + segment.x)
  }
}

pub inline fn Edges.union(self, other: Edges<w, h>) -> Edges<w, h> {
  Edges { top: @top.union(other.top), left: @left.union(other.left) }
}

pub inline fn Edges.without(self, other: Edges<w, h>) -> Edges<w, h> {
  Edges { top: @top.without(other.top), left: @left.without(other.left) }
}

pub inline fn Edges.meets(self, other: Edges<w, h>) -> Bool {
  not @top.within(other.top).union(@left.within(other.left)).is_empty()
}
