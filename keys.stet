// The 64-bit key of a position. Each wall and each runner adds a term that looks random to a sum,
// so a turn only has to change one term, and the order of the turns doesn't matter. A race's rules
// have a key too.
//
// Games keep keys in files, so nothing here may change. That's also why the terms come from a
// piece's x and y, and not from the bitboards' numbering.
part proofs/keys

import ./setup { Cell, Shape, Wall }

pub inline fn wall_term<w, h>(wall: Wall) -> u64 {
  term(2 *% place_of<w, h>(wall.shape, wall.x, wall.y) +% 1)
}

pub inline fn runner_term<w, h>(runner: Int, cell: Cell) -> u64 {
  term(2 *% place_of<w, h>(runner, cell.x, cell.y) +% 2)
}

pub fn sum_of<w, h>(walls: [Wall], cells: [Cell]) -> u64 {
  claim is_sum_of<w, h>(result, walls, cells)

  var sum: u64 = 0
  for done, wall in walls {
    invariant sum == walls_total<w, h>(walls[..done]) % (1 << 64)

    sum = sum +% wall_term<w, h>(wall)
  }

  for runner, cell in cells {
    invariant sum == (walls_total<w, h>(walls) + runners_total<w, h>(cells, runner)) % (1 << 64)

    sum = sum +% runner_term<w, h>(runner, cell)
  }

  sum
}

// A sum's low bits depend only on its terms' low bits. If two terms agreed in those, so would every
// pair of positions that differ by them, and a table would fill unevenly.
pub inline fn key_of(sum: u64) -> u64 { mixed(sum) }

// Whether each square of the rectangle is in some set, row by row.
pub type Grid = List<Bool>

// The rules are spelled out as numbers, which are mixed in one after another. A grid's length is
// known and every other list begins with its own, so no two sets of rules are spelled alike.
pub fn of_rules<w, h>(holes: Grid, shapes: [Shape], goals: [Grid]) -> u64 {
  var key = mixed_in(0, [w, h])
  key = with_grid(key, holes)
  key = mixed_in(key, [shapes.size])
  for shape in shapes {
    key = mixed_in(key, [shape.segments.size])
    for s in shape.segments { key = mixed_in(key, [s.y, s.x, Int(s.side is :left)]) }
  }

  key = mixed_in(key, [goals.size])
  for grid in goals { key = with_grid(key, grid) }
  key
}

fn with_grid(key: u64, grid: Grid) -> u64 { mixed_in(key, grid.map(is_in => Int(is_in))) }

// The step keeps a key of 0 from staying 0.
fn mixed_in(start: u64, numbers: [Int]) -> u64 {
  var key = start
  for n in numbers { key = mixed((key ^ u64(n)) +% step) }
  key
}

// Each piece has a different number at each cell.
inline fn place_of<w, h>(piece: Int, x: Int, y: Int) -> u64 {
  u64.wrap((piece *% h +% y) *% w +% x)
}

// What SplitMix64 adds to its state for each number.
const step: u64 = 0x9e37_79b9_7f4a_7c15

// The nth number that SplitMix64 gives from the seed 0.
inline fn term(n: u64) -> u64 { mixed(n *% step) }

// Every bit of the result depends on every bit of n, and no two numbers have the same result.
inline fn mixed(n: u64) -> u64 {
  first = (n ^ (n >> 30)) *% 0xbf58_476d_1ce4_e5b9
  second = (first ^ (first >> 27)) *% 0x94d0_49bb_1331_11eb
  second ^ (second >> 31)
}
