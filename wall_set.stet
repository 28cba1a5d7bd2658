// A set of walls, as one bitboard of anchors for each shape.
import ./bits { Bits }
import ./layout { bit_at, cell_at }
import ./setup { Wall }

pub type WallSet<w, h> { internal by_shape: List<Bits<w, h>> }

pub WallSet is Equal

pub fn WallSet.new() -> WallSet<w, h> { WallSet { by_shape: [] } }

pub fn WallSet.count(self) -> Int { @by_shape.sum(anchors => anchors.count()) }

pub fn WallSet.has(self, wall: Wall) -> Bool {
  anchors = @by_shape.get(wall.shape) else return false
  bit_at<w, h>(wall.x, wall.y) is some(anchor) and anchors.has(anchor)
}

// The walls by shape, then by y and then by x, for use in a `for`. It doesn't allocate.
pub fn WallSet.walls(self) -> WallIterator<w, h> {
  require w > 0, h > 0

  WallIterator { by_shape: @by_shape }
}

pub type WallIterator<w, h> {
  by_shape: [Bits<w, h>],
  // Words are counted through all of the shapes. `rest` is what's left of the last one taken.
  words_taken: Size = 0,
  rest: u64 = 0,
} where w > 0 and h > 0

pub WallIterator<w, h> is Iterator {
  fn next(edit self) -> Wall? {
    words = (w * h + 63) / 64
    while @rest == 0 {
      anchors = try @by_shape.get(@words_taken / words)
      @rest = anchors.words[@words_taken % words]
      @words_taken += 1
    }

    word = @words_taken - 1
    cell = cell_at<w>(64 * (word % words) + @rest.trailing_zeros())
    @rest &= @rest - 1
    Wall { shape: word / words, x: cell.x, y: cell.y }
  }
}
