// A set of walls, with a bit for each wall index.
part proofs/wall_set

import ./bits { number_count, stride }
import ./geometry
import ./layout { has_wall, number_at, stencil_of, wall_index }
import ./rings { AnyInt }
import ./setup { Wall }
import ./stencil { Anchors }

pub type WallSet<w, h> { internal words: List<u64> }

// Two sets with the same walls can differ in size, since a race's has words for each of its shapes.
pub WallSet<w, h> is Equal {
  fn equals(self, other: WallSet<w, h>) -> Bool {
    claim result == every i: AnyInt { @has_index(i.n) == other.has_index(i.n) }

    for i in 0..max(@words.size, other.words.size) {
      (ours, theirs) = (@words.get(i) else 0, other.words.get(i) else 0)
      if ours != theirs {
        spec index = 64 * i + differing_bit(ours, theirs)
        prove @has_index(index) != other.has_index(index)
        return false
      }
    }

    true
  }
}

internal spec fn has_index_in(words: [u64], index: Int) -> Bool {
  opaque

  claim if result { 0 <= index < 64 * words.size }

  0 <= index < 64 * words.size and has_bit(words[index / 64], index % 64)
}

internal spec fn WallSet.has_index(self, index: Int) -> Bool { has_index_in(@words, index) }

internal spec fn index_of<w, h>(wall: Wall) -> Int {
  number_count<w, h>() * wall.shape + stride<w>() * wall.y + wall.x
}

pub spec fn WallSet.holds(self, wall: Wall) -> Bool {
  0 <= wall.x < w and 0 <= wall.y < h and @has_index(index_of<w, h>(wall))
}

// Whether it has all of the words for each shape.
internal spec fn WallSet.is_whole(self) -> Bool { (64 * @words.size) % number_count<w, h>() == 0 }

// Whether each of its bits is for a wall that's on the board.
pub spec fn WallSet.is_tidy(self) -> Bool {
  @is_whole() and every i: AnyInt {
    if @has_index(i.n) {
      geometry.x_of<w, h>(i.n) < w and geometry.y_of<w, h>(i.n) < h
    }
  }
}

pub fn WallSet.new() -> WallSet<w, h> { WallSet { words: [] } }

pub fn WallSet.count(self) -> Int { @words.sum(word => word.count_ones()) }

pub inline fn WallSet.has(self, wall: Wall) -> Bool {
  claim if @is_whole() { result == @holds(wall) }

  @index_of(wall) is not none
}

// The wall's index, or none if it isn't in the set.
internal inline fn WallSet.index_of(self, wall: Wall) -> Int? {
  claim if @is_whole() { (result is not none) == @holds(wall) }
  claim if result is some(index) { index == index_of<w, h>(wall) }

  anchor = try number_at<w, h>(wall.x, wall.y)
  if not 0 <= wall.shape < @words.size / words_per_shape<w, h>() { return none }
  index = wall_index<w, h>(wall.shape, anchor)
  if (@words[index >> 6] >> (index & 63)) & 1 == 1 { index } else { none }
}

// How many wall indexes the set has room for.
internal inline fn WallSet.index_count(self) -> Int { 64 * @words.size }

inline fn words_per_shape<w, h>() -> Int { number_count<w, h>() / 64 }

// Makes the set the right size for this many shapes, and leaves its bits for the caller to set.
internal inline fn WallSet.resize(edit self, shape_count: Size) {
  size = shape_count * words_per_shape<w, h>()
  if @words.size != size { @words = List.filled(size, 0) }
}

// Sets the walls of a stencil's two shapes, or of its only one.
internal inline fn WallSet.set_pair(edit self, stencil: Size, anchors: Anchors<w, h>) {
  claim @words.size == old @words.size
  claim if @is_whole() {
    every i: AnyInt {
      @has_index(i.n)
        == if stencil_of<w, h>(i.n) == stencil {
          i.n < 64 * @words.size and has_wall(anchors, stencil, i.n)
        } else {
          (old self).has_index(i.n)
        }
    }
  }

  size = words_per_shape<w, h>()
  spec before = @words
  edit words = @words[2 * stencil * size..]
  for i in 0..anchors.words.size {
    invariant if before.size % size == 0 {
      every k in 0..words.size {
        words[k]
          == if k < 2 * size and k % size < 2 * i {
            merged_word(anchors, k)
          } else {
            before[2 * stencil * size + k]
          }
      }
    }

    merged = interleaved(anchors.words[i])
    words[2 * i] = merged[0]
    words[2 * i + 1] = merged[1]
    if words.size >= 2 * size {
      words[size + 2 * i] = merged[2]
      words[size + 2 * i + 1] = merged[3]
    }
  }

  prove every i: AnyInt {
    if @is_whole() {
      @has_index(i.n)
        == if stencil_of<w, h>(i.n) == stencil {
          i.n < 64 * @words.size and has_wall(anchors, stencil, i.n)
        } else {
          has_index_in(before, i.n)
        }
    }
  } by {
    pair_is_set(before, @words, stencil, anchors, i.n)
  }
}

// Takes bits from lanes 0 and 1 in turn, to fill those two lanes, and does the same for 2 and 3.
inline fn interleaved(colors: [u64; 4]) -> [u64; 4] {
  claim every lane in 0..4 {
    every k in 0..64 {
      has_bit(result[lane], k) == has_bit(colors[lane / 2 * 2 + k % 2], 32 * (lane % 2) + k / 2)
    }
  }

  var words = [u64(0); 4]
  for lane in 0..4 {
    own = colors[lane]
    other = colors[lane ^ 1]
    words[lane] = if lane % 2 == 0 {
      (own & 0xffff_ffff) | (other <<% 32)
    } else {
      (other >> 32) | (own & 0xffff_ffff_0000_0000)
    }
  }

  words = swapped(words, 0x0000_0000_ffff_0000, 16)
  words = swapped(words, 0x0000_ff00_0000_ff00, 8)
  words = swapped(words, 0x00f0_00f0_00f0_00f0, 4)
  words = swapped(words, 0x0c0c_0c0c_0c0c_0c0c, 2)
  swapped(words, 0x2222_2222_2222_2222, 1)
}

// Swaps each bit of the mask with the one that's `distance` above it.
inline fn swapped(words: [u64; 4], mask: u64, distance: Int) -> [u64; 4] {
  var result = [u64(0); 4]
  for lane in 0..4 {
    differing = (words[lane] ^ (words[lane] >> distance)) & mask
    result[lane] = words[lane] ^ differing ^ (differing <<% distance)
  }

  result
}

// The walls by shape, then by y and then by x, for use in a `for`. It doesn't allocate.
pub fn WallSet.walls(self) -> WallIterator<w, h> {
  require w > 0, h > 0
  claim every i: AnyInt { result.has_left(i.n) == @has_index(i.n) }
  claim result.left_count() == @count()

  WallIterator { words: @words, cells: cells_by_word<w, h>[0] }
}

pub type WallIterator<w, h> {
  words: [u64],
  words_taken: Size = 0,
  // These describe the last word that was taken: its shape, its bits' cells and what's left of it.
  shape: Size = 0,
  cells: read WordCells,
  rest: u64 = 0,
} where w > 0 and h > 0
  claim @words_taken <= @words.size
  claim @rest == 0
    or (@words_taken > 0
      and @shape == (@words_taken - 1) / words_per_shape<w, h>()
      and are_cells_of<w>(@cells, (@words_taken - 1) % words_per_shape<w, h>()))

// Whether the wall that has this index is still to come.
internal spec fn WallIterator.has_left(self, index: Int) -> Bool {
  if index >= 64 * @words_taken {
    has_index_in(@words, index)
  } else {
    has_bit(@rest, index - 64 * (@words_taken - 1))
  }
}

internal spec fn WallIterator.left_count(self) -> Int {
  @rest.count_ones() + @words[@words_taken..].sum(word => word.count_ones())
}

// Whether the wall is what its index stands for. Another could have that index by being off the
// grid.
internal spec fn is_on_grid<w, h>(wall: Wall) -> Bool {
  0 <= wall.x < stride<w>() and 0 <= wall.y and stride<w>() * wall.y + wall.x < number_count<w, h>()
}

// Whether the iterator has just given the first wall that it had left, and has all the others
// still.
internal spec fn WallIterator.has_given(self, before: WallIterator<w, h>, wall: Wall) -> Bool {
  index = index_of<w, h>(wall)
  is_on_grid<w, h>(wall)
    and before.has_left(index)
    and (every i: AnyInt {
      if before.has_left(i.n) { i.n >= index }
    })
    and every i: AnyInt { @has_left(i.n) == (before.has_left(i.n) and i.n != index) }
}

// The x and y of each bit in a word. Looking them up is quicker than dividing.
type WordCells = [[u32; 2]; 64]

spec fn are_cells_of<w>(cells: WordCells, word: Int) -> Bool {
  opaque

  every bit in 0..64 {
    cells[bit][0] == (64 * word + bit) % stride<w>()
      and cells[bit][1] == (64 * word + bit) / stride<w>()
  }
}

const cells_by_word<w, h>: List<WordCells> = cell_table<w, h>()

fn cell_table<w, h>() -> List<WordCells> {
  claim result.size == words_per_shape<w, h>()
    and every word in 0..result.size { are_cells_of<w>(result[word], word) }

  List.filled_by(words_per_shape<w, h>(), word => cells_of<w>(word))
}

fn cells_of<w>(word: Size) -> WordCells {
  claim are_cells_of<w>(result, word)

  var cells = [[u32(0); 2]; 64]
  for bit in 0..64 {
    cells[bit] = [u32((64 * word + bit) % stride<w>()), u32((64 * word + bit) / stride<w>())]
  }

  cells
}

pub WallIterator<w, h> is Iterator {
  inline fn next(edit self) -> Wall? {
    claim if result is some(wall) {
      @has_given(old self, wall)
    } else {
      every i: AnyInt { not (old self).has_left(i.n) }
    }

    claim (old self).left_count() == if result is none { 0 } else { @left_count() + 1 }

    // Returning early gives the caller's loop one taken branch for each wall, and not two.
    if @rest != 0 { return @take_wall() }
    while @rest == 0 {
      invariant @words == old @words
        and every i: AnyInt { @has_left(i.n) == (old self).has_left(i.n) }
      invariant @left_count() == (old self).left_count()

      @rest = try @words.get(@words_taken)
      @shape = @words_taken / words_per_shape<w, h>()
      proof table_is_right<w, h>(@words_taken % words_per_shape<w, h>())
      @cells = cells_by_word<w, h>[@words_taken % words_per_shape<w, h>()]
      @words_taken += 1
    }

    @take_wall()
  }
}

inline fn WallIterator.take_wall(edit self) -> Wall {
  proved require @rest != 0
  claim @has_given(old self, result) and @left_count() == (old self).left_count() - 1

  cell = @cells[@rest.trailing_zeros()]
  @rest &= @rest - 1
  Wall { shape: @shape, x: cell[0], y: cell[1] }
}
