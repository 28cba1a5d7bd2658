// Everything about a board and its shapes that doesn't change during a game, as masks.
//
// A wall's anchor is the bit of the cell at its (x, y). Each part of a shape is a fixed number of
// bits from the anchor, so one shift of a bitboard asks about that part for all anchors at once.
import ./bits { Bits }
import ./edges { Edges }
import ./setup { Cell, Post, Segment, Shape, Wall, has_loop, joints_of, posts_of }

// In a set of posts, each has the bit of the cell whose top left corner it is. The posts on the rim
// are all connected, so they share this one bit.
const rim_bit = 0

pub data Layout<w, h> {
  cells: Bits<w, h>,
  // The edges that have a cell on both sides.
  passages: Edges<w, h>,
  // There is one for each shape.
  stencils: List<Stencil<w, h>>,
  // These two are indexed by wall_index, and are empty for a wall that doesn't fit.
  footprints: List<Footprint<w, h>>,
  posts: List<Bits<w, h>>,
  // The posts of the rim, and of each hole.
  borders: List<Bits<w, h>>,
}

// A shape, as the distances in bits from its anchor to its parts.
pub data Stencil<w, h> {
  // The anchors where the shape fits on the empty board.
  fits: Bits<w, h>,
  tops: List<Size> = [],
  lefts: List<Size> = [],
  joints: List<Size> = [],
  posts: List<StencilPost<w, h>> = [],
  has_loop: Bool = false,
}

// `on_rim` has the anchors that put this post on the rim.
pub data StencilPost<w, h> { offset: Size, on_rim: Bits<w, h> }

// What one wall takes up.
pub data Footprint<w, h> { edges: Edges<w, h>, joints: Bits<w, h> }

// The cell's bit, or none if it's outside the board's rectangle.
pub inline fn bit_at<w, h>(x: Int, y: Int) -> Int? {
  if 0 <= x < w and 0 <= y < h { w * y + x } else { none }
}

pub inline fn cell_at<w>(bit: Size) -> Cell {
  require w > 0

  Cell { x: bit % w, y: bit / w }
}

pub inline fn wall_index<w, h>(shape: Int, anchor: Int) -> Int { w * h * shape + anchor }

pub fn Layout.new(cells: Bits<w, h>, shapes: [Shape]) -> Layout<w, h> {
  var layout = Layout {
    cells,
    passages: Edges<w, h>.empty(),
    stencils: [],
    footprints: [],
    posts: [],
    borders: [Bits<w, h>.single(rim_bit)],
  }

  for y in 0..h {
    for x in 0..w {
      if not cells.has(w * y + x) {
        top_and_bottom = [Segment { side: :top, x, y }, Segment { side: :top, x, y: y + 1 }]
        layout.borders.push(post_bits<w, h>(top_and_bottom))
      }

      for segment in [Segment { side: :top, x, y }, Segment { side: :left, x, y }] {
        if layout.is_passage(segment) { layout.passages.add(segment) }
      }
    }
  }

  for shape in shapes { layout.add_shape(shape) }
  layout
}

// The cell's bit, or none if it's off the board or a hole.
pub inline fn Layout.bit_of(self, cell: Cell) -> Int? {
  bit = try bit_at<w, h>(cell.x, cell.y)
  if @cells.has(bit) { bit } else { none }
}

// The wall's index in `footprints`, or none if it doesn't fit on the empty board.
pub inline fn Layout.index_of(self, wall: Wall) -> Int? {
  stencil = try @stencils.get(wall.shape)
  anchor = try bit_at<w, h>(wall.x, wall.y)
  if stencil.fits.has(anchor) { wall_index<w, h>(wall.shape, anchor) } else { none }
}

fn Layout.is_passage(self, segment: Segment) -> Bool {
  segment.cells().all(cell => @bit_of(cell) is not none)
}

fn Layout.add_shape(edit self, shape: Shape) {
  var fits = Bits<w, h>.empty()
  for y in 0..h {
    for x in 0..w {
      is_fit = shape.segments.all(s => s.x < w - x and s.y < h - y and @is_passage(moved(s, x, y)))
      segments: List<Segment> = if is_fit { shape.segments.map(s => moved(s, x, y)) } else { [] }
      fits.add_if(w * y + x, is_fit)
      @footprints.push(Footprint<w, h>.of(segments))
      @posts.push(post_bits<w, h>(segments))
    }
  }

  @stencils.push(Stencil<w, h>.of(shape, fits))
}

fn is_on_rim<w, h>(x: Int, y: Int) -> Bool { not (0 < x < w and 0 < y < h) }

fn post_bits<w, h>(segments: [Segment]) -> Bits<w, h> {
  var bits = Bits<w, h>.empty()
  for post in posts_of(segments) {
    bits.add(if is_on_rim<w, h>(post.x, post.y) { rim_bit } else { w * post.y + post.x })
  }

  bits
}

fn moved(segment: Segment, x: Size, y: Size) -> Segment {
  Segment { side: segment.side, x: segment.x + x, y: segment.y + y }
}

fn Footprint.of(segments: [Segment]) -> Footprint<w, h> {
  var footprint = Footprint { edges: Edges<w, h>.empty(), joints: Bits<w, h>.empty() }
  for segment in segments { footprint.edges.add(segment) }
  for joint in joints_of(segments) { footprint.joints.add(w * joint.y + joint.x) }
  footprint
}

pub inline fn Footprint.union(self, other: Footprint<w, h>) -> Footprint<w, h> {
  Footprint { edges: @edges.union(other.edges), joints: @joints.union(other.joints) }
}

pub inline fn Footprint.without(self, other: Footprint<w, h>) -> Footprint<w, h> {
  Footprint { edges: @edges.without(other.edges), joints: @joints.without(other.joints) }
}

fn Stencil.of(shape: Shape, fits: Bits<w, h>) -> Stencil<w, h> {
  // A shape that fits nowhere needs no offsets, and they might be too large to work out.
  if fits.is_empty() { return Stencil { fits } }

  Stencil {
    fits,
    tops: shape.segments.filter(s => s.side is :top).map(s => w * s.y + s.x),
    lefts: shape.segments.filter(s => s.side is :left).map(s => w * s.y + s.x),
    joints: joints_of(shape.segments).map(joint => w * joint.y + joint.x),
    posts: posts_of(shape.segments).map(post => StencilPost<w, h>.of(post)),
    has_loop: has_loop(shape.segments),
  }
}

fn StencilPost.of(post: Post) -> StencilPost<w, h> {
  var on_rim = Bits<w, h>.empty()
  for y in 0..h {
    for x in 0..w {
      on_rim.add_if(w * y + x, is_on_rim<w, h>(x + post.x, y + post.y))
    }
  }

  StencilPost { offset: w * post.y + post.x, on_rim }
}

// The anchors where the shape would lie on one of the edges. This says nothing about an anchor
// where it doesn't fit.
pub inline fn Stencil.covering(self, edges: Edges<w, h>) -> Bits<w, h> {
  anchors_of(edges.top, @tops).union(anchors_of(edges.left, @lefts))
}

// The anchors where the shape fits, and neither overlaps nor crosses what's been built.
pub inline fn Stencil.clear_of(self, built: Footprint<w, h>) -> Bits<w, h> {
  @fits.without(@covering(built.edges)).without(anchors_of(built.joints, @joints))
}

// The anchors where two or more of the shape's posts would be among these.
pub inline fn Stencil.touching_twice(self, posts: Bits<w, h>) -> Bits<w, h> {
  has_rim = posts.has(rim_bit)
  var once = Bits<w, h>.empty(), twice = Bits<w, h>.empty()
  for post in @posts {
    touching = posts.lowered(post.offset).union(post.on_rim.only_if(has_rim))
    twice = twice.union(once.within(touching))
    once = once.union(touching)
  }

  twice.within(@fits)
}

// The anchors that have one of the bits at one of the offsets.
inline fn anchors_of<w, h>(bits: Bits<w, h>, offsets: [Size]) -> Bits<w, h> {
  var anchors = Bits<w, h>.empty()
  for offset in offsets { anchors = anchors.union(bits.lowered(offset)) }
  anchors
}
