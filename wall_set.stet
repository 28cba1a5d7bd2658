// A set of walls, as one bitboard of anchors for each shape.
import hint
import ./bits { Bits }
import ./layout { bit_at }
import ./setup { Wall }

pub type WallSet<w, h> { internal by_shape: List<Bits<w, h>> }

pub WallSet is Equal

pub fn WallSet.new() -> WallSet<w, h> { WallSet { by_shape: [] } }

pub fn WallSet.count(self) -> Int { @by_shape.sum(anchors => anchors.count()) }

pub fn WallSet.has(self, wall: Wall) -> Bool {
  anchors = @by_shape.get(wall.shape) else return false
  bit_at<w, h>(wall.x, wall.y) is some(anchor) and anchors.has(anchor)
}

// The walls by shape, then by y and then by x, for use in a `for`. It doesn't allocate.
pub fn WallSet.walls(self) -> WallIterator<w, h> {
  require w > 0, h > 0

  WallIterator { by_shape: @by_shape, cells: cells_by_word<w, h>[0] }
}

pub type WallIterator<w, h> {
  by_shape: [Bits<w, h>],
  words_taken: Size = 0,
  // These describe the last word that was taken: its shape, its bits' cells and what's left of it.
  shape: Size = 0,
  cells: read WordCells,
  rest: u64 = 0,
} where w > 0 and h > 0

// The x and y of each bit in a word. Looking them up is quicker than dividing.
type WordCells = [[u32; 2]; 64]

const cells_by_word<w, h>: [WordCells; (w * h + 63) / 64] = word_cells<w, h>()

fn word_cells<w, h>() -> [WordCells; (w * h + 63) / 64] {
  var cells = [[[u32(0); 2]; 64]; (w * h + 63) / 64]
  for y in 0..h {
    for x in 0..w { cells[(w * y + x) / 64][(w * y + x) % 64] = [u32(x), u32(y)] }
  }

  cells
}

pub WallIterator<w, h> is Iterator {
  inline fn next(edit self) -> Wall? {
    words = (w * h + 63) / 64
    while @rest == 0 {
      hint.cold_path()
      anchors = try @by_shape.get(@words_taken / words)
      @shape = @words_taken / words
      @cells = cells_by_word<w, h>[@words_taken % words]
      @rest = anchors.words[@words_taken % words]
      @words_taken += 1
    }

    cell = @cells[@rest.trailing_zeros()]
    @rest &= @rest - 1
    Wall { shape: @shape, x: cell[0], y: cell[1] }
  }
}
