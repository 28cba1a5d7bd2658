// Everything about a board and its shapes that doesn't change during a game, as masks.
//
// A wall's anchor is the bit of the cell at its (x, y). Each part of a shape is a fixed number of
// bits from the anchor, so one shift of a bitboard asks about that part for all anchors at once.
import ./bits { Bits }
import ./edges { Edges }
import ./setup { Cell, Segment, Shape, Wall, joints_of }

pub data Layout<w, h> {
  cells: Bits<w, h>,
  // The edges that have a cell on both sides.
  passages: Edges<w, h>,
  // There is one for each shape.
  stencils: List<Stencil<w, h>>,
  // These are indexed by wall_index, and are empty for a wall that doesn't fit.
  footprints: List<Footprint<w, h>>,
}

// A shape, as the distances in bits from its anchor to its parts.
pub data Stencil<w, h> {
  // The anchors where the shape fits on the empty board.
  fits: Bits<w, h>,
  tops: List<Size> = [],
  lefts: List<Size> = [],
  joints: List<Size> = [],
}

// What one wall takes up.
pub data Footprint<w, h> { edges: Edges<w, h>, joints: Bits<w, h> }

// The cell's bit, or none if it's outside the board's rectangle.
pub inline fn bit_at<w, h>(x: Int, y: Int) -> Int? {
  if 0 <= x < w and 0 <= y < h { w * y + x } else { none }
}

pub inline fn cell_at<w>(bit: Size) -> Cell { Cell { x: bit % w, y: bit / w } }

pub inline fn wall_index<w, h>(shape: Int, anchor: Int) -> Int { w * h * shape + anchor }

pub fn Layout.new(cells: Bits<w, h>, shapes: [Shape]) -> Layout<w, h> {
  var layout = Layout { cells, passages: Edges<w, h>.empty(), stencils: [], footprints: [] }
  for y in 0..h {
    for x in 0..w {
      for segment in [Segment { side: :top, x, y }, Segment { side: :left, x, y }] {
        if layout.is_passage(segment) { layout.passages.add(segment) }
      }
    }
  }

  for shape in shapes { layout.add_shape(shape) }
  layout
}

// The cell's bit, or none if it's off the board or a hole.
pub inline fn Layout.bit_of(self, cell: Cell) -> Int? {
  bit = try bit_at<w, h>(cell.x, cell.y)
  if @cells.has(bit) { bit } else { none }
}

// The wall's index in `footprints`, or none if it doesn't fit on the empty board.
pub inline fn Layout.index_of(self, wall: Wall) -> Int? {
  stencil = try @stencils.get(wall.shape)
  anchor = try bit_at<w, h>(wall.x, wall.y)
  if stencil.fits.has(anchor) { wall_index<w, h>(wall.shape, anchor) } else { none }
}

fn Layout.is_passage(self, segment: Segment) -> Bool {
  segment.cells().all(cell => @bit_of(cell) is not none)
}

fn Layout.add_shape(edit self, shape: Shape) {
  var fits = Bits<w, h>.empty()
  for y in 0..h {
    for x in 0..w {
      if shape.segments.all(s => s.x < w - x and s.y < h - y and @is_passage(moved(s, x, y))) {
        fits.add(w * y + x)
        @footprints.push(Footprint<w, h>.of(shape.segments.map(s => moved(s, x, y))))
      } else {
        @footprints.push(Footprint<w, h>.of([]))
      }
    }
  }

  @stencils.push(Stencil<w, h>.of(shape, fits))
}

fn moved(segment: Segment, x: Size, y: Size) -> Segment {
  Segment { side: segment.side, x: segment.x + x, y: segment.y + y }
}

fn Footprint.of(segments: [Segment]) -> Footprint<w, h> {
  var footprint = Footprint { edges: Edges<w, h>.empty(), joints: Bits<w, h>.empty() }
  for segment in segments { footprint.edges.add(segment) }
  for joint in joints_of(segments) { footprint.joints.add(w * joint.y + joint.x) }
  footprint
}

pub inline fn Footprint.union(self, other: Footprint<w, h>) -> Footprint<w, h> {
  Footprint { edges: @edges.union(other.edges), joints: @joints.union(other.joints) }
}

pub inline fn Footprint.without(self, other: Footprint<w, h>) -> Footprint<w, h> {
  Footprint { edges: @edges.without(other.edges), joints: @joints.without(other.joints) }
}

fn Stencil.of(shape: Shape, fits: Bits<w, h>) -> Stencil<w, h> {
  // A shape that fits nowhere needs no offsets, and they might be too large to work out.
  if fits.is_empty() { return Stencil { fits } }

  Stencil {
    fits,
    tops: shape.segments.filter(s => s.side is :top).map(s => w * s.y + s.x),
    lefts: shape.segments.filter(s => s.side is :left).map(s => w * s.y + s.x),
    joints: joints_of(shape.segments).map(joint => w * joint.y + joint.x),
  }
}

// The anchors where the shape would lie on one of the edges. This says nothing about an anchor
// where it doesn't fit.
pub inline fn Stencil.covering(self, edges: Edges<w, h>) -> Bits<w, h> {
  anchors_of(edges.top, @tops).union(anchors_of(edges.left, @lefts))
}

// The anchors where the shape fits, and neither overlaps nor crosses what's been built.
pub inline fn Stencil.clear_of(self, built: Footprint<w, h>) -> Bits<w, h> {
  @fits.without(@covering(built.edges)).without(anchors_of(built.joints, @joints))
}

// The anchors that have one of the bits at one of the offsets.
inline fn anchors_of<w, h>(bits: Bits<w, h>, offsets: [Size]) -> Bits<w, h> {
  var anchors = Bits<w, h>.empty()
  for offset in offsets { anchors = anchors.union(bits.lowered(offset)) }
  anchors
}
