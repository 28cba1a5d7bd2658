// Everything about a board, its shapes and its goals that doesn't change during a game.
import ./bits { Bits, Cells, number_count, stride }
import ./edges { Edges, edge_at, has_edge }
import ./geometry {
  are_edges_of, are_joints_of, are_passages, fits_at, has_number, is_cell, is_same_number, x_of,
  y_of,
}
import ./rings { AnyInt }
import ./route { TwoWays }
import ./setup { Cell, Post, Segment, Shape, Side, Wall, joints_of }
import ./stencil { Anchors, Fitted, Stencil, has_anchor }
import ./trials { SquadCells, squad_size }
import ./trips { are_same }

pub data Layout<w, h> {
  // This includes numbers that are outside the board's rectangle.
  cells: Cells<w, h>,
  // The edges that have a cell on both sides.
  passages: Edges<w, h>,
  // There is one for every two shapes.
  stencils: List<Stencil<w, h>> = [],
  shapes: List<Shape>,
  // What each wall takes up. They're indexed by wall_index, and are empty if it doesn't fit.
  edges: List<Edges<w, h>> = [],
  joints: List<Cells<w, h>> = [],
  // Each runner's goals, and the same again by squad. There's a squad even if there are no runners.
  goals: List<TwoWays<w, h>> = [],
  squad_goals: List<SquadCells<w, h>> = [],
}

// Whether the tables say where the board's passages are, and what each wall takes up.
pub spec fn Layout.has_right_tables(self) -> Bool {
  count = number_count<w, h>() * @shapes.size
  are_passages(@passages, @cells)
    and @edges.size == count + 1
    and @joints.size == count + 1
    and @edges[count].is_blank()
    and @joints[count].is_blank()
    and every index in 0..count {
      takes_up(@cells, @shapes, index, @edges[index], @joints[index])
    }
}

pub spec fn takes_up<w, h>(
  cells: Cells<w, h>,
  shapes: [Shape],
  index: Int,
  edges: Edges<w, h>,
  joints: Cells<w, h>,
) -> Bool {
  opaque
  shape = shapes.get(index / number_count<w, h>()) else return false
  anchor = index % number_count<w, h>()
  if fits_at(cells, shape.segments, anchor) {
    are_edges_of(edges, shape.segments, anchor) and are_joints_of(joints, shape.segments, anchor)
  } else {
    edges.is_blank()
  }
}

// Whether there's a stencil for every two shapes, which knows where they fit and what they touch.
pub spec fn are_stencils<w, h>(
  stencils: [Stencil<w, h>],
  cells: Cells<w, h>,
  shapes: [Shape],
) -> Bool {
  stencils.size == (shapes.size + 1) / 2 and every i in 0..stencils.size {
    every side in 0..2 { is_half(stencils[i], side, cells, shapes, 2 * i + side) }
  }
}

pub spec fn is_half<w, h>(
  stencil: Stencil<w, h>,
  side: Int,
  cells: Cells<w, h>,
  shapes: [Shape],
  number: Int,
) -> Bool {
  opaque
  every anchor in 0..number_count<w, h>() {
    if shapes.get(number) is some(shape) and fits_at(cells, shape.segments, anchor) {
      stencil.fits_at(side, anchor) and stencil.stands_for(side, shape.segments)
    } else {
      not stencil.fits_at(side, anchor)
    }
  }
}

// The cell's number, or none if it's outside the board's rectangle.
pub inline fn number_at<w, h>(x: Int, y: Int) -> Int? {
  if 0 <= x < w and 0 <= y < h { stride<w>() * y + x } else { none }
}

pub inline fn cell_at<w>(number: Size) -> Cell {
  Cell { x: number % stride<w>(), y: number / stride<w>() }
}

pub inline fn wall_index<w, h>(shape: Int, anchor: Int) -> Int {
  number_count<w, h>() * shape + anchor
}

pub spec fn stencil_of<w, h>(index: Int) -> Int { index.floor_div(2 * number_count<w, h>()) }

// Whether a stencil's anchors have the wall that has this index.
pub spec fn has_wall<w, h>(anchors: Anchors<w, h>, stencil: Int, index: Int) -> Bool {
  opaque

  claim if result { index >= 0 and stencil_of<w, h>(index) == stencil }

  index >= 0
    and stencil_of<w, h>(index) == stencil
    and has_anchor(anchors, index / number_count<w, h>() % 2, index % number_count<w, h>())
}

// The holes have to be inside the board's rectangle.
pub fn Layout.new(holes: Cells<w, h>, shapes: [Shape]) -> Layout<w, h> {
  claim result.shapes == shapes
    and result.has_right_tables()
    and are_stencils(result.stencils, result.cells, shapes)
  claim every y in 0..h {
    every x in 0..w {
      is_cell(result.cells, x, y) == not has_number(holes, geometry.number<w>(x, y))
    }
  }

  cells = holes.complement()
  var edges = List<Edges<w, h>>(), joints = List<Cells<w, h>>()
  edges.reserve_exact(wall_index<w, h>(shapes.size, 1))
  joints.reserve_exact(wall_index<w, h>(shapes.size, 1))
  for number, shape in shapes {
    invariant edges.size == number_count<w, h>() * number and joints.size == edges.size
    invariant every i in 0..edges.size { takes_up(cells, shapes, i, edges[i], joints[i]) }

    corners = joints_of(shape.segments)
    for anchor in 0..number_count<w, h>() {
      is_fit = does_fit(cells, shape, anchor)
      own_edges = if is_fit { edges_at<w, h>(shape.segments, anchor) } else { Edges<w, h>.empty() }
      own_joints = if is_fit { posts_at<w, h>(corners, anchor) } else { Cells<w, h>.empty() }
      edges.push(own_edges)
      joints.push(own_joints)
    }
  }

  edges.push(Edges<w, h>.empty())
  joints.push(Cells<w, h>.empty())
  Layout {
    cells,
    passages: passages_of(cells),
    stencils: stencils_of(cells, shapes),
    shapes,
    edges,
    joints,
  }
}

fn passages_of<w, h>(cells: Cells<w, h>) -> Edges<w, h> {
  claim are_passages(result, cells)

  var passages = Edges<w, h>.empty()
  for number in 0..number_count<w, h>() {
    invariant every n: AnyInt {
      every side: Side {
        has_edge(passages, n.n, side)
          == (n.n.floor_mod(number_count<w, h>()) < number
            and geometry.is_passage(cells, x_of<w, h>(n.n), y_of<w, h>(n.n), side))
      }
    }

    cell = cell_at<w>(number)
    if is_passage(cells, cell.x, cell.y, :top) { add_edge(edit passages, number, :top) }
    if is_passage(cells, cell.x, cell.y, :left) { add_edge(edit passages, number, :left) }
  }

  passages
}

fn stencils_of<w, h>(cells: Cells<w, h>, shapes: [Shape]) -> List<Stencil<w, h>> {
  claim are_stencils(result, cells, shapes)

  List.filled_by((shapes.size + 1) / 2, i => stencil_for(cells, shapes, 2 * i))
}

fn stencil_for<w, h>(cells: Cells<w, h>, shapes: [Shape], first: Size) -> Stencil<w, h> {
  claim every side in 0..2 { is_half(result, side, cells, shapes, first + side) }

  Stencil<w, h>.of([fitted(cells, shapes, first), fitted(cells, shapes, first + 1)])
}

// A shape that's past the last one fits nowhere.
fn fitted<w, h>(cells: Cells<w, h>, shapes: [Shape], number: Size) -> Fitted<w, h> {
  claim if number < shapes.size { result.segments == shapes[number].segments }
  claim every anchor in 0..number_count<w, h>() {
    has_number(result.fits, anchor)
      == (number < shapes.size and fits_at(cells, shapes[number].segments, anchor))
  }

  var fits = Cells<w, h>.empty()
  shape = shapes.get(number) else return Fitted { segments: [], fits }
  for anchor in 0..number_count<w, h>() {
    invariant every a in 0..number_count<w, h>() {
      has_number(fits, a) == (a < anchor and fits_at(cells, shape.segments, a))
    }

    if does_fit(cells, shape, anchor) { add_number(edit fits, anchor) }
  }

  Fitted { segments: shape.segments, fits }
}

pub spec fn Layout.has_right_squads(self) -> Bool {
  @squad_goals.size == max(1, (@goals.size + squad_size - 1) / squad_size)
    and every r in 0..@goals.size {
      are_same(@squad_goals[r / squad_size].nodes(r % squad_size), @goals[r].nodes())
    }
}

pub fn Layout.set_goals(edit self, goals: [Cells<w, h>]) {
  claim @goals.size == goals.size
    and every r in 0..goals.size { @goals[r] == TwoWays<w, h>.of(goals[r]) }
  claim @has_right_squads()
  claim identical(self, Layout { ..old self, goals: @goals, squad_goals: @squad_goals })

  @goals = goals.map(cells => TwoWays<w, h>.of(cells))
  @squad_goals =
    List.filled_by(max(1, goals.size.ceil_div(squad_size)), squad => squad_of(goals, squad))
}

fn squad_of<w, h>(goals: [Cells<w, h>], squad: Size) -> SquadCells<w, h> {
  claim every m in 0..min(squad_size, goals.size - squad_size * squad) {
    are_same(result.nodes(m), bits.nodes_of(goals[squad_size * squad + m]))
  }

  members = goals[squad_size * squad..]
  SquadCells<w, h> { even: side_by_side(members, 0), odd: side_by_side(members, 1) }
}

fn side_by_side<w, h>(members: [Cells<w, h>], color: Int) -> Bits<w, h, squad_size> {
  claim every m in 0..min(squad_size, members.size) {
    every b: AnyInt { result.holds(m, b.n) == members[m].holds(color, b.n) }
  }

  Bits<w, h, squad_size>.from_words((i, lane) => if lane < members.size {
    members[lane].words[i][color]
  } else {
    0
  })
}

// The posts of the rim, and then those of each hole.
pub fn Layout.borders(self) -> List<Cells<w, h>> {
  require w > 0, h > 0
  claim result.size > 0 and has_outline(result[0], 0, 0, w, h)
  claim every y in 0..h {
    every x in 0..w {
      is_cell(@cells, x, y) or any border in result { has_outline(border, x, y, 1, 1) }
    }
  }

  var borders = List.filled(1, outline<w, h>(0, 0, w, h))
  for y in 0..h {
    for x in 0..w {
      invariant every row in 0..y + 1 {
        every k in 0..w {
          (row == y and k >= x)
            or is_cell(@cells, k, row)
            or any border in borders { has_outline(border, k, row, 1, 1) }
        }
      }

      if @number_of(Cell { x, y }) is none { borders.push(outline<w, h>(x, y, 1, 1)) }
    }
  }

  borders
}

pub spec fn has_outline<w, h>(
  posts: Cells<w, h>,
  left: Int,
  top: Int,
  width: Int,
  height: Int,
) -> Bool {
  opaque
  every y in top..top + height + 1 {
    every x in left..left + width + 1 {
      (left < x < left + width and top < y < top + height)
        or has_number(posts, geometry.number<w>(x, y))
    }
  }
}

// The posts around a rectangle. Those past the last cell's number wrap around, onto the rim.
fn outline<w, h>(left: Size, top: Size, width: Size, height: Size) -> Cells<w, h> {
  claim has_outline(result, left, top, width, height)

  (right, bottom) = (left + width, top + height)
  var posts = Cells<w, h>.empty()
  for y in top..bottom + 1 {
    for x in left..right + 1 {
      invariant every row in top..y + 1 {
        every k in left..right + 1 {
          (row == y and k >= x)
            or (left < k < right and top < row < bottom)
            or has_number(posts, geometry.number<w>(k, row))
        }
      }

      if not (left < x < right and top < y < bottom) { add_number(edit posts, stride<w>() * y + x) }
    }
  }

  posts
}

// An index past all the others, whose wall takes up nothing.
pub inline fn Layout.no_wall(self) -> Int { wall_index<w, h>(@shapes.size, 0) }

// The cell's number, or none if it's off the board or a hole.
pub inline fn Layout.number_of(self, cell: Cell) -> Int? { number_among(@cells, cell.x, cell.y) }

inline fn number_among<w, h>(cells: Cells<w, h>, x: Int, y: Int) -> Int? {
  claim (result is not none) == is_cell(cells, x, y)
  claim if result is some(number) { number == geometry.number<w>(x, y) }

  number = try number_at<w, h>(x, y)
  if cells.has(number & 1, number >> 1) { number } else { none }
}

// The wall's index, or none if it doesn't fit on the empty board.
pub inline fn Layout.index_of(self, wall: Wall) -> Int? {
  if not 0 <= wall.shape < @shapes.size { return none }
  index = wall_index<w, h>(wall.shape, try number_at<w, h>(wall.x, wall.y))
  if @edges[index].is_empty() { none } else { index }
}

fn is_passage<w, h>(cells: Cells<w, h>, x: Int, y: Int, side: Side) -> Bool {
  claim result == geometry.is_passage(cells, x, y, side)

  if number_among(cells, x, y) is none { return false }
  match side {
    :top => number_among(cells, x, y - 1) is not none
    :left => number_among(cells, x - 1, y) is not none
  }
}

fn does_fit<w, h>(cells: Cells<w, h>, shape: Shape, anchor: Size) -> Bool {
  require anchor < number_count<w, h>()
  claim result == fits_at(cells, shape.segments, anchor)

  Cell { x, y } = cell_at<w>(anchor)
  x < w and y < h and shape.segments.all(s => is_passage(cells, x + s.x, y + s.y, s.side))
}

fn edges_at<w, h>(segments: [Segment], anchor: Size) -> Edges<w, h> {
  claim are_edges_of(result, segments, anchor)

  var edges = Edges<w, h>.empty()
  for segment in segments {
    add_edge(edit edges, anchor + stride<w>() * segment.y + segment.x, segment.side)
  }

  edges
}

fn posts_at<w, h>(posts: [Post], anchor: Size) -> Cells<w, h> {
  claim every n: AnyInt {
    has_number(result, n.n) == any p in posts {
      is_same_number<w, h>(n.n, anchor + geometry.number<w>(p.x, p.y))
    }
  }

  var all = Cells<w, h>.empty()
  for post in posts { add_number(edit all, anchor + stride<w>() * post.y + post.x) }

  all
}

fn add_edge<w, h>(edit edges: Edges<w, h>, number: Size, side: Side) {
  claim every n: AnyInt {
    every other: Side {
      has_edge(edges, n.n, other)
        == (has_edge(old edges, n.n, other)
          or (other == side and is_same_number<w, h>(n.n, number)))
    }
  }

  (arm, bit) = edge_at<w, h>(number, side)
  edges.add(arm, bit)
}

// A number that's past the last wraps around.
pub fn add_number<w, h>(edit cells: Cells<w, h>, number: Size) {
  claim every n: AnyInt {
    has_number(cells, n.n) == (has_number(old cells, n.n) or is_same_number<w, h>(n.n, number))
  }

  cells.add(number % 2, number % number_count<w, h>() / 2)
}
