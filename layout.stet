// Everything about a board, its shapes and its goals that doesn't change during a game.
import ./bits { Bits, Cells, number_count, only, stride }
import ./edges { Edges, edge_at }
import ./route { TwoWays }
import ./setup { Cell, Segment, Shape, Wall, joints_of }
import ./stencil { Fitted, Stencil }
import ./trials { SquadCells, squad_size }

pub data Layout<w, h> {
  cells: Cells<w, h>,
  // The edges that have a cell on both sides.
  passages: Edges<w, h>,
  // There is one for every two shapes.
  stencils: List<Stencil<w, h>> = [],
  shape_count: Size,
  // What each wall takes up. They're indexed by wall_index, and are empty if it doesn't fit.
  edges: List<Edges<w, h>> = [],
  joints: List<Cells<w, h>> = [],
  // Each runner's goals, and the same again by squad. There's a squad even if there are no runners.
  goals: List<TwoWays<w, h>> = [],
  squad_goals: List<SquadCells<w, h>> = [],
}

// The cell's number, or none if it's outside the board's rectangle.
pub inline fn number_at<w, h>(x: Int, y: Int) -> Int? {
  if 0 <= x < w and 0 <= y < h { stride<w>() * y + x } else { none }
}

pub inline fn cell_at<w>(number: Size) -> Cell {
  Cell { x: number % stride<w>(), y: number / stride<w>() }
}

pub inline fn wall_index<w, h>(shape: Int, anchor: Int) -> Int {
  number_count<w, h>() * shape + anchor
}

// The holes have to be inside the board's rectangle.
pub fn Layout.new(holes: Cells<w, h>, shapes: [Shape]) -> Layout<w, h> {
  var cells = Cells<w, h>.empty()
  each_place<w, h>((_, _, number) => cells.add(number % 2, number / 2))
  var layout = Layout {
    cells: cells.without(holes),
    passages: Edges<w, h>.empty(),
    shape_count: shapes.size,
  }

  each_place<w, h>((x, y, number) => {
    for segment in [Segment { side: :top, x, y }, Segment { side: :left, x, y }] {
      (arm, bit) = edge_at<w, h>(number, segment.side)
      if layout.is_passage(segment) { layout.passages.add(arm, bit) }
    }
  })

  layout.edges.grow_by(layout.no_wall() + 1, Edges<w, h>.empty())
  layout.joints.grow_by(layout.edges.size, Cells<w, h>.empty())
  for first in 0..shapes.size by 2 {
    var two = [Fitted { segments: [], fits: Cells<w, h>.empty() }; 2]
    for i, shape in shapes[first..].first_items(2) { two[i] = layout.add_shape(first + i, shape) }
    layout.stencils.push(Stencil<w, h>.of(two))
  }

  layout
}

pub fn Layout.set_goals(edit self, goals: [Cells<w, h>]) {
  @goals = goals.map(cells => TwoWays<w, h>.of(cells))
  @squad_goals = List.filled_by(max(1, goals.size.ceil_div(squad_size)), squad => {
    members = goals[squad_size * squad..]
    SquadCells<w, h> { even: side_by_side(members, 0), odd: side_by_side(members, 1) }
  })
}

fn side_by_side<w, h>(members: [Cells<w, h>], color: Int) -> Bits<w, h, squad_size> {
  Bits<w, h, squad_size>.from_words((i, lane) => if lane < members.size {
    members[lane].words[i][color]
  } else {
    0
  })
}

// The posts of the rim, and then those of each hole.
pub fn Layout.borders(self) -> List<Cells<w, h>> {
  var borders = List.filled(1, outline<w, h>(0, 0, w, h))
  each_place<w, h>((x, y, _) => {
    if @number_of(Cell { x, y }) is none { borders.push(outline<w, h>(x, y, 1, 1)) }
  })

  borders
}

// The posts around a rectangle. Those past the last cell's number wrap around, onto the rim.
fn outline<w, h>(left: Int, top: Int, width: Int, height: Int) -> Cells<w, h> {
  var posts = Cells<w, h>.empty()
  for y in 0..=height {
    for x in 0..=width {
      if 0 < x < width and 0 < y < height { continue }
      number = (stride<w>() * (top + y) + left + x) % number_count<w, h>()
      posts.add(number % 2, number / 2)
    }
  }

  posts
}

// An index past all the others, whose wall takes up nothing.
pub inline fn Layout.no_wall(self) -> Int { wall_index<w, h>(@shape_count, 0) }

inline fn each_place<w, h>(visit: fn(Int, Int, Int)) {
  for y in 0..h {
    for x in 0..w { visit(x, y, stride<w>() * y + x) }
  }
}

// The cell's number, or none if it's off the board or a hole.
pub inline fn Layout.number_of(self, cell: Cell) -> Int? {
  number = try number_at<w, h>(cell.x, cell.y)
  if @cells.has(number & 1, number >> 1) { number } else { none }
}

// The wall's index, or none if it doesn't fit on the empty board.
pub inline fn Layout.index_of(self, wall: Wall) -> Int? {
  if not 0 <= wall.shape < @shape_count { return none }
  index = wall_index<w, h>(wall.shape, try number_at<w, h>(wall.x, wall.y))
  if @edges[index].is_empty() { none } else { index }
}

fn Layout.is_passage(self, segment: Segment) -> Bool {
  segment.cells().all(cell => @number_of(cell) is not none)
}

fn Layout.add_shape(edit self, shape_number: Int, shape: Shape) -> Fitted<w, h> {
  var fits = Cells<w, h>.empty()
  joints = joints_of(shape.segments)
  each_place<w, h>((x, y, anchor) => {
    if not shape.segments.all(s => s.x < w - x and s.y < h - y and @is_passage(moved(s, x, y))) {
      return
    }

    fits.add(anchor % 2, anchor / 2)
    index = wall_index<w, h>(shape_number, anchor)
    for segment in shape.segments {
      (arm, bit) = edge_at<w, h>(anchor + stride<w>() * segment.y + segment.x, segment.side)
      @edges[index].add(arm, bit)
    }

    for joint in joints {
      @joints[index] = @joints[index].union(only<w, h>(anchor + stride<w>() * joint.y + joint.x))
    }
  })

  Fitted { segments: shape.segments, fits }
}

fn moved(segment: Segment, x: Size, y: Size) -> Segment {
  Segment { side: segment.side, x: segment.x + x, y: segment.y + y }
}
